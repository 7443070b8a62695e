#!/usr/bin/env node
// Counts the tones that the built page starts. A plop is a sine, and a chime is four triangles.
import assert from "node:assert/strict"
import { withTab } from "./support/chromium.mjs"

function listen() {
  window.tones = []
  const start = OscillatorNode.prototype.start
  OscillatorNode.prototype.start = function (...values) {
    tones.push(this.type)
    start.apply(this, values)
  }
}

// What has been heard since this was last asked, once the bar has these words.
async function heardBy(tab, words) {
  await tab.shows(words)
  await tab.frames()
  const tones = await tab.run(() => tones.splice(0))
  const count = wave => tones.filter(it => it === wave).length
  return { plops: count("sine"), chimes: count("triangle") / 4, caws: count("sawtooth") / 4 }
}

const silence = { plops: 0, chimes: 0, caws: 0 }

await withTab(async tab => {
  await tab.spy(listen)
  await tab.resize(640, 400)
  await tab.setMotion(false)
  await tab.visit("/?flight=6")
  await tab.pick([1])
  for (const label of ["Drop", "Try again", "Drop", "Try again", "Drop"]) await tab.press(label)
  await tab.shows("No feathers left.")

  await tab.setMotion(true)
  for (const isOn of [true, false]) {
    await tab.visit("/?flight=6")
    await tab.press("Close")
    if (!isOn) await tab.press("Turn sound off")
    await tab.press("See an answer")
    const heard = await heardBy(tab, "This would have done it.")
    assert.deepEqual(heard, isOn ? { plops: 6, chimes: 1, caws: 0 } : silence)
  }
})

// Each way to start a drop, after a first miss that was made with the sound off.
const starts = [
  ["/?jugs=1", ["Try again", "Drop"], "Still thirsty."],
  ["/?jugs=1", ["d", "d"], "Still thirsty."],
  ["/?jugs=1", ["Give up"], "This would have done it."],
  ["/?flight=6", ["End flight", "End it"], "This would have done it."],
]

await withTab(async tab => {
  await tab.spy(listen)
  await tab.resize(640, 400)
  await tab.setMotion(false)
  for (const [address, presses, words] of starts) {
    await tab.visit(address)
    await tab.press("Turn sound off")
    await tab.pick([1])
    await tab.press("Drop")
    assert.deepEqual(await heardBy(tab, "Still thirsty."), silence)
    await tab.press("Turn sound on")
    for (const it of presses) await (it.length === 1 ? tab.strike(it) : tab.press(it))
    const { plops, chimes, caws } = await heardBy(tab, words)
    assert.deepEqual([plops, chimes + caws], [1, 1], `after ${presses}`)
    await tab.forget()
  }

  // Sound that's turned on in mid-fall is heard too.
  await tab.setMotion(true)
  await tab.visit("/?jugs=1")
  await tab.press("Turn sound off")
  await tab.pick([2, 3, 4, 5, 9, 10, 11, 12, 13])
  await tab.press("Drop")
  await tab.click("Turn sound on")
  assert.equal((await heardBy(tab, "Just enough!")).chimes, 1)
})
