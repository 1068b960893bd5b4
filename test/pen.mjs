#!/usr/bin/env node
// Points at the built page with a pen, which a Stet test doesn't have.
import assert from "node:assert/strict"
import { after, test } from "node:test"
import { setTimeout as sleep } from "node:timers/promises"
import { close, linkTo, openTab } from "./support/chromium.mjs"

after(close)

const headline = "12 notes, 1 echo. Form: a a b"
const partB = "Notes 9–12: part b, the original"
const b = `[aria-label="${partB}"]`

async function pen(tab, type, selector) {
  const { x, y, width, height } = await tab.evaluate(
    `document.querySelector('${selector}').getBoundingClientRect().toJSON()`,
  )
  await tab.send("Input.dispatchMouseEvent", {
    type,
    pointerType: "pen",
    x: x + width / 2,
    y: y + height / 2,
    ...(type === "mouseMoved" ? {} : { button: "left", clickCount: 1 }),
  })
}

const holdOver = (tab, selector) => pen(tab, "mouseMoved", selector)

async function tap(tab, selector) {
  for (const type of ["mouseMoved", "mousePressed", "mouseReleased"]) await pen(tab, type, selector)
}

const readCaption = `document.querySelector(".caption strong")?.textContent`

// The page has drawn its answer to an event by the second frame after it.
async function caption(tab) {
  await tab.evaluate("new Promise(done => requestAnimationFrame(() => requestAnimationFrame(done)))")
  return tab.evaluate(readCaption)
}

test("a pen hovers as a mouse does, and taps as a finger does", { timeout: 60_000 }, async () => {
  const tab = await openTab()
  const screen = { width: 1280, height: 900, deviceScaleFactor: 1, mobile: false }
  await tab.send("Emulation.setDeviceMetricsOverride", screen)
  await tab.visit(linkTo({ text: "C4/4 E D G ; C E D G ; A B A F" }))
  while ((await tab.evaluate(readCaption)) !== headline) await sleep(100)

  await holdOver(tab, b)
  assert.equal(await caption(tab), partB)
  await holdOver(tab, "h1")
  assert.equal(await caption(tab), headline)
  await tap(tab, b)
  await holdOver(tab, "h1")
  assert.equal(await caption(tab), partB)
  await tap(tab, "h1")
  assert.equal(await caption(tab), headline)
})
