#!/usr/bin/env node
// Checks that the built page's sound stays within full scale.
import assert from "node:assert/strict"
import { after, test } from "node:test"
import { close } from "./support/chromium.mjs"
import { record } from "./support/studio.mjs"

after(close)

// Past this share of full scale the limiter bends the sound, which is distortion too.
const cleanPeak = 0.9

const playLongestArch = page => page.click(".arch")

test("fast repeated notes stay within full scale, as both ends of an arch", async () => {
  for (const tempo of [120, 165, 220, 240]) {
    const { peak } = await record({ text: "A4/32 ".repeat(64), tempo }, 3, playLongestArch)
    assert.ok(0.2 < peak && peak < cleanPeak, `the peak at ${tempo} is ${peak}`)
  }
})

// Notes on one key add up most when each starts a whole number of waves after the one before.
function fastestTempoInPhase(hertz, notesPerQuarter) {
  for (let tempo = 240; tempo >= 40; tempo--) {
    const waves = (hertz * 60) / tempo / notesPerQuarter
    if (Math.abs(waves - Math.round(waves)) < 0.02) return tempo
  }
  throw new Error(`no tempo puts ${hertz} Hz in phase`)
}

// Each has the number of its smallest steps that make a quarter note.
const rhythms = [
  [["32t"], 12],
  [["32"], 8],
  [["16"], 4],
  [["8"], 2],
  [["4"], 1],
  [["4", "8t", "16t", "32t", "32t", "32t"], 12],
  [["4", "32t", "32t", "32t"], 12],
]

test("notes that pile up in phase leave room below full scale, on any key", async () => {
  const keys = { A0: 27.5, E2: 82.4069, C4: 261.6256, A4: 440, G6: 1567.9817, C8: 4186.009 }
  for (const [key, hertz] of Object.entries(keys)) {
    for (const [lengths, notesPerQuarter] of rhythms) {
      const text = lengths.map(length => `${key}/${length} `).join("").repeat(48 / lengths.length)
      const tempo = fastestTempoInPhase(hertz, notesPerQuarter)
      const { peak } = await record({ text, tempo }, 3, playLongestArch)
      assert.ok(0.2 < peak && peak < cleanPeak, `${key} in ${lengths} at ${tempo} peaks at ${peak}`)
    }
  }
})

test("even tones that are far too loud come out within full scale", async () => {
  const { peak } = await record({ text: "A4/32 ".repeat(64) }, 3, async page => {
    page.overdrive()
    await page.click(".arch")
  })
  assert.ok(0.9 < peak && peak < 1, `the peak is ${peak}`)
})
