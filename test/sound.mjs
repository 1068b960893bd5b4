#!/usr/bin/env node
// Listens to the built page. A Stet test can't, since its own lines run outside the browser.
import assert from "node:assert/strict"
import { after, test } from "node:test"
import { close } from "./support/chromium.mjs"
import { record } from "./support/studio.mjs"

after(close)

// The sound begins this many seconds after a click.
const lead = 0.08
const silence = 0.001

const play = page => page.click("button", "Play")
const playLongestArch = page => page.click(".arch")

function assertNear(actual, wanted, margin) {
  assert.ok(Math.abs(actual - wanted) <= margin, `${actual} isn't within ${margin} of ${wanted}`)
}

function assertStrikes(sound, hertz, times) {
  const heard = sound.strikes(hertz)
  assert.equal(heard.length, times.length, `${hertz} Hz is struck at [${heard}]`)
  heard.forEach((time, index) => assertNear(time - lead, times[index], 0.03))
}

test("each note sounds at its pitch and its time, in the middle", async () => {
  const sound = await record({ text: "A4/4 A5", tempo: 60 }, 4, play)
  assert.equal(sound.between(0.2, 0.9).pitch, 440)
  assert.equal(sound.between(1.2, 1.9).pitch, 880)
  assertStrikes(sound, 440, [0])

  // The first of these is the lower note's overtone.
  assertStrikes(sound, 880, [0, 1])
  const [left, right] = sound.between(lead, lead + 0.05).sides(440)
  assertNear(left / right, 1, 0.1)
  assertNear(sound.between(3, 4).peak, 0, silence)
})

test("notes are in tune from one end of the piano to the other", async () => {
  const sound = await record({ text: "A0/4 Eb2 C4 F#5 B6 C8", tempo: 60 }, 6, play)
  const heard = [0, 1, 2, 3, 4, 5].map(second => sound.between(second + 0.3, second + 0.9).pitch)
  assert.deepEqual(heard, [28, 78, 262, 740, 1976, 4186])
})

test("after a pause the sound dies away, and the next note never comes", async () => {
  const sound = await record({ text: "A4/4 A5", tempo: 60 }, 3, async page => {
    await page.click("button", "Play")
    await page.wait(0.5)
    await page.click("button", "Pause")
  })
  assertStrikes(sound, 880, [0])
  assert.ok(sound.between(0.7, 1).peak < sound.between(0.4, 0.5).peak / 5)
  assertNear(sound.between(1.3, 3).peak, 0, silence)
})

test("an arch's first end is on the left, and its second on the right", async () => {
  const sound = await record({ text: "C4/4 E D G | C5 E D G |", tempo: 60 }, 4, playLongestArch)
  for (const [second, hertz] of [261.63, 329.63, 293.66, 392].entries()) {
    const beat = sound.between(second + 0.1, second + 0.6)
    const [lower, higher] = [beat.sides(hertz), beat.sides(2 * hertz)]
    assert.ok(lower[0] > 2 * lower[1], `the lower end's sides are ${lower}`)

    // The lower end's overtone is on the same frequency, and on the left.
    assert.ok(higher[1] > 1.2 * higher[0], `the higher end's sides are ${higher}`)
  }
})

test("a held note is heard again after a pause, until the next", async () => {
  const sound = await record({ text: "C/1 D", tempo: 60 }, 11, async page => {
    await page.click("button", "Play")
    await page.wait(1.08)
    await page.click("button", "Pause")
    await page.wait(0.91)
    await page.click("button", "Play")
  })
  assertStrikes(sound, 261.63, [0, 2])
  assertStrikes(sound, 293.66, [5])
  assert.ok(sound.between(4.5, 4.8).strength(261.63) > 0.02)
  assert.ok(sound.between(8.5, 8.8).strength(293.66) > 0.02)
  assertNear(sound.between(10, 11).peak, 0, silence)
})

test("a new tempo takes the place of the old, and strikes the held note again", async () => {
  const sound = await record({ text: "C/1 D", tempo: 60 }, 7, async page => {
    await page.click("button", "Play")
    await page.wait(0.92)
    await page.setTempo(120)
    await page.wait(0.2)
  })
  assertStrikes(sound, 261.63, [0, 1.08])
  assertStrikes(sound, 293.66, [2.58])
  assert.ok(sound.between(4.2, 4.5).strength(293.66) > 0.02)
  assertNear(sound.between(5.5, 7).peak, 0, silence)
})

test("each example keeps its loudness, and so does its longest arch", async () => {
  for (const [title, seconds, tuneDecibels, archDecibels] of [
    ["Minuet in G", 44, -18.9, -12.4],
    ["Bach’s Invention No. 1", 23, -18.3, -16.7],
    ["Looking-Glass Waltz", 21, -19.8, -17.2],
    ["Ode to Joy", 30, -19.5, -12.8],
    ["Frère Jacques", 16, -19.9, -17.1],
  ]) {
    const openAnd = steps => `async page => {
      await page.click("[aria-label=Tunes]")
      await page.click("[role=menuitem]", "${title}")
      await (${steps})(page)
    }`
    assertNear((await record({}, seconds, openAnd(play))).decibels, tuneDecibels, 3)
    assertNear((await record({}, 6, openAnd(playLongestArch))).decibels, archDecibels, 3)
  }
})
