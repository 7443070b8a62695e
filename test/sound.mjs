#!/usr/bin/env node
// Counts the tones that the built page starts. A plop is a sine, and a chime is four triangles.
import assert from "node:assert/strict"
import { withTab } from "./support/chromium.mjs"

function listen() {
  window.tones = []
  const start = OscillatorNode.prototype.start
  OscillatorNode.prototype.start = function (...values) {
    tones.push(this.type)
    start.apply(this, values)
  }
}

// What has been heard since this was last asked, once the bar has these words.
async function heardBy(tab, words) {
  await tab.shows(words)
  await tab.frames()
  const tones = await tab.run(() => tones.splice(0))
  const count = wave => tones.filter(it => it === wave).length
  return { plops: count("sine"), chimes: count("triangle") / 4, caws: count("sawtooth") / 4 }
}

const silence = { plops: 0, chimes: 0, caws: 0 }

await withTab(async tab => {
  await tab.spy(listen)
  await tab.resize(640, 400)
  await tab.setMotion(false)
  await tab.visit("/?flight=6")
  await tab.pick([1])
  for (const label of ["Drop", "Try again", "Drop", "Try again", "Drop"]) await tab.press(label)
  await tab.shows("No feathers left.")

  await tab.setMotion(true)
  for (const isOn of [true, false]) {
    await tab.visit("/?flight=6")
    await tab.press("Close")
    if (!isOn) await tab.press("Turn sound off")
    await tab.press("See an answer")
    const heard = await heardBy(tab, "This would have done it.")
    assert.deepEqual(heard, isOn ? { plops: 6, chimes: 1, caws: 0 } : silence)
  }
})
