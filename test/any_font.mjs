#!/usr/bin/env node
// At each stage of play, all that the player has to judge or press is in view, whatever the font
// and the screen.
import assert from "node:assert/strict"
import { withTab } from "./support/chromium.mjs"
import { faultsInView, watchWriting } from "./support/in_view.mjs"

// The smallest, those on each side of a change of layout, and some common ones.
const screens = [
  [568, 320], [320, 568], [360, 640], [390, 844], [568, 376], [568, 499], [568, 500], [568, 568],
  [639, 640], [640, 641], [683, 650], [844, 390], [900, 500], [1366, 650],
]

// Buttons are larger on a touch screen.
const settings = [[12, "mouse"], [16, "touch"], [20, "mouse"], [24, "touch"], [24, "mouse"]]

const faults = []

async function look(tab, stage) {
  for (const [font, pointer] of settings) {
    await tab.setFont(font)
    await tab.setTouch(pointer === "touch")
    for (const [width, height] of screens) {
      await tab.resize(width, height)
      const found = await tab.run(faultsInView)
      faults.push(...found.map(it => `${stage}, font ${font}, ${pointer}, ${width}x${height}: ${it}`))
    }
  }
}

const all = count => Array.from({ length: count }, (_, i) => i + 1)

await withTab(async tab => {
  await tab.spy(watchWriting)
  await tab.setMotion(false)
  await tab.resize(1366, 650)
  await tab.visit("/?jugs=20270161")
  await tab.pick(all(14))
  await look(tab, "a day's pile")
  await tab.press("Drop")
  await look(tab, "pebbles that didn't fit")
  await tab.press("Scorecard")
  await look(tab, "the scorecard")
  await tab.press("Close")
  await tab.press("How to play")
  await look(tab, "the help")

  // This jug is nearly full, so a whole pile's spill makes the tallest of cylinders.
  await tab.run(() => {
    const won = Array(10).fill({ misses: [], ending: "won" })
    const flights = [[683, { won, current: { misses: [-1], ending: "open" } }]]
    localStorage.flights = JSON.stringify({ flights, last_played: 683 })
  })

  await tab.visit("/?flight=683")
  await tab.shows("Jug 11")
  await tab.pick(all(await tab.run(() => document.querySelectorAll(".pile button").length)))
  await tab.press("Drop")
  await tab.press("End flight")
  await look(tab, "ending a flight")
  await tab.press("Keep flying")
  await tab.press("Flight log")
  await look(tab, "the log")
  await tab.press("New flight")
  await look(tab, "leaving a flight")
  for (const label of ["Not now", "Close", "Try again", "Drop"]) await tab.press(label)
  await tab.shows("No feathers left.")
  await look(tab, "the last miss")
})

assert.equal(faults.length, 0, faults.join("\n"))
