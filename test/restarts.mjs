#!/usr/bin/env node
// Starts the built page's sound over and over, as a held key does. This counts the browser's work,
// which is the same on any machine, and slow/live_sound.mjs listens in real time.
import assert from "node:assert/strict"
import { after, test } from "node:test"
import { close } from "./support/chromium.mjs"
import { record } from "./support/studio.mjs"

after(close)

const mostNotes = 400
const longest = { text: "C4/8 E D G ".repeat(mostNotes / 4), tempo: 240, shortest: 16 }

for (const [way, step] of [
  ["period", `page.press(".")`],
  ["comma", `page.press(",")`],
  ["P", `page.press("p")`],
  ["an arch", `page.click(".arch")`],
]) {
  test(`thirty presses of ${way} in a second are no more work than a few playings`, async () => {
    const { work } = await record(longest, 2, `async page => {
      await page.press("p")
      await page.wait(0.1)
      for (let count = 0; count < 30; count++) {
        await ${step}
        await page.wait(0.03)
      }
      await page.wait(0.6)
    }`)
    assert.ok(mostNotes < work.made && work.made < 4 * mostNotes, `${work.made} tones were made`)
    assert.ok(work.mostConnected < 2 * mostNotes, `${work.mostConnected} were connected at once`)
  })
}

// Period is pressed three times at once, which reaches the first A.
const spaced = { text: "C4/8 C C" + " A/8 R/4.".repeat(6), tempo: 120 }
const hurry = `for (const key of "p...") await page.press(key)`

for (const [how, steps] of [
  ["the page is too busy to do more after half a second", `${hurry}; await page.wait(0.5)`],
  ["the tab is hidden at once", `${hurry}; await page.hide()`],
  ["the tab was already hidden", `await page.hide(); ${hurry}`],
]) {
  test(`the tune goes on in time from the note that was reached, though ${how}`, async () => {
    const heard = (await record(spaced, 6, `async page => { ${steps} }`)).strikes(440)
    assert.deepEqual(heard.map(time => Math.round(10 * (time - 0.08)) / 10 + 0), [0, 1, 2, 3, 4, 5])
  })
}

test("a pause straight after quick moves strikes nothing more, and keeps the place", async () => {
  const sound = await record({ text: "C/8 E G B ".repeat(25) }, 28, `async page => {
    for (const key of "p...p") {
      await page.press(key)
      await page.wait(0.01)
    }
    await page.wait(2.42)
    await page.press("p")
    await page.wait(0.1)
  }`)

  // The reverberation lasts for over a second.
  assert.ok(sound.between(0.2, 2.5).peak < 0.01 && sound.between(1.3, 2.5).peak < 0.001)

  // The 97 notes that are left are B, C, E and G in turn, at four a second from the last P.
  for (const [place, hertz] of [493.88, 261.63, 329.63, 392].entries()) {
    const heard = sound.strikes(hertz).map(time => Math.round(4 * (time - 2.5 - 0.08)) + 0)
    assert.deepEqual(heard, [...Array(97).keys()].filter(index => index % 4 === place))
  }
})
