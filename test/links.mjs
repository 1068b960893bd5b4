#!/usr/bin/env node
// Opens links to the built page in several tabs at once. A Stet test can't, since its tabs take turns.
import assert from "node:assert/strict"
import { after, test } from "node:test"
import { setTimeout as sleep } from "node:timers/promises"
import { close, home, linkTo, openTab, send } from "./support/chromium.mjs"

after(close)

const mine = { title: "Mine", text: "E E G", tempo: 80, shortest: 4 }
const linked = [
  { title: "One", text: "C D E", tempo: 61, shortest: 3, scale: "g" },
  { title: "Two", text: "G A B", tempo: 62, shortest: 5 },
  { title: "Three", text: "A B C", tempo: 63, shortest: 6, scale: "a_harmonic" },
  { title: "Four", text: "D E F", tempo: 64, shortest: 7 },
  { title: "Five", text: "F G A", tempo: 65, shortest: 8, scale: "d" },
]

const byTitle = sheets => sheets.toSorted((a, b) => a.title.localeCompare(b.title))

// The tabs settle in their own time, so this only fails if they haven't in twenty seconds.
async function eventually(check) {
  for (let tries = 1; tries < 200; tries++) {
    try {
      return await check()
    } catch {
      await sleep(100)
    }
  }
  await check()
}

async function assertKept(tabs, sheets) {
  for (const tab of tabs) {
    const { open, others } = JSON.parse(await tab.evaluate("localStorage.shelf"))
    assert.deepEqual(byTitle([open, ...others]), byTitle([mine, ...sheets]))
    assert.notEqual(open.title, "Mine")
    assert.equal(await tab.evaluate("document.querySelector('#notes').value"), open.text)
  }
}

for (const count of [2, 5]) {
  test(`${count} links that are opened together are all kept, and every tab shows one`, async () => {
    for (let round = 0; round < 3; round++) {
      const browser = await send("Target.createBrowserContext")
      const earlier = await openTab(browser)
      await earlier.visit(home)
      await earlier.evaluate(`localStorage.shelf = '${JSON.stringify({ open: mine, others: [] })}'`)
      await earlier.close()

      const sheets = linked.slice(0, count)
      const tabs = await Promise.all(sheets.map(() => openTab(browser)))
      await Promise.all(tabs.map((tab, index) => tab.visit(linkTo(sheets[index]))))
      await eventually(() => assertKept(tabs, sheets))
      await Promise.all(tabs.map(tab => tab.visit(home)))
      await eventually(() => assertKept(tabs, sheets))
      await send("Target.disposeBrowserContext", browser)
    }
  })
}
