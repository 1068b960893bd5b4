#!/usr/bin/env node
// Listens to the built page as it plays in real time, so it needs a machine that isn't busy:
//     stet build && SITE=site/tmp/site slow/live_sound.mjs
import assert from "node:assert/strict"
import { after, test } from "node:test"
import { setTimeout as sleep } from "node:timers/promises"
import { close, home, linkTo, openTab } from "../test/support/chromium.mjs"
import { Sound, sampleRate } from "../test/support/ear.mjs"

after(close)

// This runs in the page. `listen` gives both clocks, the lit note and the latest sound.
const script = `{
  let tap
  window.AudioContext = class extends AudioContext {
    constructor() {
      super({ sampleRate: ${sampleRate} })
      tap = new AnalyserNode(this, { fftSize: 2048 })
      tap.connect(super.destination)
    }
    get destination() { return tap }
  }
  window.listen = () => {
    const samples = new Float32Array(tap.fftSize)
    tap.getFloatTimeDomainData(samples)
    const lit = [...document.querySelectorAll(".note")].findIndex(it => it.matches(".sounding"))
    const [wall, audio] = [performance.now() / 1000, tap.context.currentTime]
    return { wall, audio, lit, samples: [...samples] }
  }
}`

async function open(url) {
  const tab = await openTab({ script })
  await tab.visit(url)
  while (await tab.evaluate(`location.hash || !document.querySelector(".note")`)) await sleep(100)
  return tab
}

const press = (tab, key, autoRepeat) =>
  tab.send("Input.dispatchKeyEvent", { type: "keyDown", key, text: key, autoRepeat })

// A keyboard doesn't wait for the page, so neither does this.
async function hold(tab, key, perSecond) {
  const began = performance.now()
  for (let count = 0; count < 2 * perSecond; count++) {
    press(tab, key, count > 0)
    await sleep(began + ((count + 1) * 1000) / perSecond - performance.now())
  }
}

function frequencies(text) {
  let octave = 4
  return [...text.matchAll(/([A-G])(#?)(\d?)/g)].map(([, letter, sharp, written]) => {
    octave = Number(written || octave)
    return 440 * 2 ** (octave - 4 + ("C D EF G A B".indexOf(letter) + sharp.length - 9) / 12)
  })
}

// From half a second on, the audio clock keeps up with the wall's, and the lit note is heard. A note
// that has only just lit may not be in the samples yet, and a long one fades to about 0.02.
async function assertKeepsTime(tab, text, before) {
  const letGo = performance.now()
  await sleep(400)
  await tab.evaluate("0")
  assert.ok(performance.now() - letGo < 500, "the page is still busy with the keys")
  const heard = []
  while (performance.now() - letGo < 3000) {
    heard.push(await tab.evaluate("listen()"))
    await sleep(40)
  }

  const lag = Math.max(...heard.map(now => now.wall - before.wall - (now.audio - before.audio)))
  assert.ok(lag < 0.1, `the sound fell ${lag} seconds behind`)
  const hertz = frequencies(text)
  const settled = heard.filter((now, index) => now.lit >= 0 && now.lit === heard[index - 1]?.lit)
  assert.ok(settled.length > 10, "the notes aren't lighting")
  for (const { lit, samples } of settled) {
    assert.ok(new Sound(samples, samples).strength(hertz[lit]) > 0.01, `note ${lit} is silent`)
  }
}

const first = await open(home)
const minuet = await first.evaluate(`document.querySelector("#notes").value`)
await first.close()

// The last has the most notes, and starts with the fastest.
const tunes = [
  ["the minuet twice over", { text: `${minuet}\n`.repeat(2), tempo: 132, shortest: 5 }],
  ["the minuet three times over", { text: `${minuet}\n`.repeat(3), tempo: 132, shortest: 5 }],
  ["400 notes", { text: "C4/32t E G ".repeat(20) + "C5/4 E G D ".repeat(85), tempo: 240 }],
]

for (const [name, sheet] of tunes) {
  for (const [key, perSecond] of [[".", 30], [",", 30], [".", 4]]) {
    test(`${name} keeps time after "${key}" comes ${perSecond} times a second`, async () => {
      const tab = await open(linkTo(sheet))
      try {
        await press(tab, "p")
        await sleep(1000)
        const before = await tab.evaluate("listen()")
        await hold(tab, key, perSecond)
        await assertKeepsTime(tab, sheet.text, before)
      } finally {
        await tab.close()
      }
    })
  }
}
