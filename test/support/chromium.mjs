// Serves the built page, and opens it in Chromium.
import { spawn } from "node:child_process"
import { once } from "node:events"
import { mkdtemp, readFile, rm } from "node:fs/promises"
import { createServer } from "node:http"
import { tmpdir } from "node:os"
import { join } from "node:path"

const server = createServer(async (request, response) => {
  const file = join(process.env.SITE, request.url === "/" ? "index.html" : request.url)
  const body = await readFile(file).catch(() => null)
  const type = file.endsWith(".js") ? "text/javascript" : "text/html"
  response.writeHead(body ? 200 : 404, { "content-type": type }).end(body)
})
await once(server.listen(0, "127.0.0.1"), "listening")

// This goes by the same variables as `stet test` does.
const profile = await mkdtemp(join(tmpdir(), "arches-"))
const chromium = spawn(
  process.env.CHROME_PATH ?? process.env.CHROME ?? "chromium",
  [
    "--headless",
    "--remote-debugging-pipe",
    "--disable-background-networking",
    `--user-data-dir=${profile}`,
    ...(process.env.STET_NO_BROWSER_SANDBOX === "1" ? ["--no-sandbox"] : []),
  ],
  { stdio: ["ignore", "ignore", "ignore", "pipe", "pipe"] },
)
const exit = once(chromium, "exit")

// In the DevTools protocol, each message is JSON that ends with a zero byte.
const [, , , commands, replies] = chromium.stdio
let lastId = 0
let unfinished = ""
replies.setEncoding("utf8").on("data", chunk => {
  const [rest, ...others] = chunk.split("\0")
  const messages = [unfinished + rest, ...others]
  unfinished = messages.pop()
  for (const reply of messages.map(text => JSON.parse(text))) replies.emit(`#${reply.id}`, reply)
})

export async function send(method, params, sessionId) {
  const id = ++lastId
  commands.write(`${JSON.stringify({ id, method, params, sessionId })}\0`)
  const [reply] = await Promise.race([once(replies, `#${id}`), exit])
  if (!reply?.result || reply.result.exceptionDetails) {
    throw new Error(`${method} failed: ${JSON.stringify(reply)}`)
  }
  return reply.result
}

export const home = `http://127.0.0.1:${server.address().port}/`
export const linkTo = sheet => `${home}#${Buffer.from(JSON.stringify(sheet)).toString("base64url")}`

// Opens a blank tab. `script` runs in each page that it visits, before the page's own.
export async function openTab({ script = "", browserContextId } = {}) {
  const { targetId } = await send("Target.createTarget", { url: "about:blank", browserContextId })
  const { sessionId } = await send("Target.attachToTarget", { targetId, flatten: true })
  await send("Page.enable", {}, sessionId)
  await send("Page.addScriptToEvaluateOnNewDocument", { source: script }, sessionId)
  return {
    send: (method, params) => send(method, params, sessionId),
    visit: url => send("Page.navigate", { url }, sessionId),
    close: () => send("Target.closeTarget", { targetId }),
    async evaluate(expression) {
      const call = { expression, awaitPromise: true, returnByValue: true }
      return (await send("Runtime.evaluate", call, sessionId)).result.value
    },
  }
}

export async function close() {
  server.close()
  chromium.kill()
  await exit
  await rm(profile, { recursive: true, maxRetries: 10 })
}
