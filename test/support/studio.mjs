// Records what the built page sends to the speakers.
import { readFile } from "node:fs/promises"
import { linkTo, openTab } from "./chromium.mjs"
import { Sound, sampleRate } from "./ear.mjs"

const recorder = await readFile(new URL("recorder.js", import.meta.url), "utf8")

// Opens a link to the sheet, and records that many seconds. `steps` is sent to the page as text, so
// it can't use the variables around it. recorder.js has the steps that it can take.
export async function record(sheet, seconds, steps) {
  const tab = await openTab({ script: recorder })
  try {
    await tab.visit(linkTo(sheet))
    const { sides, work } = await tab.evaluate(`record(${seconds}, ${sampleRate}, ${steps})`)
    return Object.assign(new Sound(...sides.map(samplesOf)), { work })
  } finally {
    await tab.close()
  }
}

const samplesOf = base64 => new Float32Array(new Uint8Array(Buffer.from(base64, "base64")).buffer)
