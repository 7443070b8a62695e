#!/usr/bin/env node
// Plays the built page with the browser's font at "Very large".
import assert from "node:assert/strict"
import { withTab } from "./support/chromium.mjs"
import { faultsInView, watchWriting } from "./support/in_view.mjs"

function scrollOfWords() {
  const { scrollTop, scrollHeight, clientHeight } = document.getElementById("words")
  return { above: scrollTop, outOfView: scrollHeight - clientHeight }
}

await withTab(async tab => {
  await tab.spy(watchWriting)
  await tab.setFont(24)
  await tab.setMotion(false)
  for (const [width, height] of [[683, 650], [360, 640], [568, 320]]) {
    await tab.resize(width, height)
    await tab.visit("/?flight=6")
    await tab.frames()
    assert.equal(await tab.run(() => document.querySelectorAll(".pile button").length), 14)
    assert.deepEqual(await tab.run(faultsInView), [], `choosing at ${width}x${height}`)

    await tab.pick([3, 4, 7, 8, 9, 11, 12])
    await tab.press("Drop 7 pebbles")
    await tab.shows("The crow drank 15.")
    await tab.shows("Next jug")
    await tab.until(() => writing.some(it => it.name === "15 drunk"))
    assert.deepEqual(await tab.run(faultsInView), [], `after a win at ${width}x${height}`)

    // The words grow with the font. At the usual 16 pixels they're under 14 on these screens.
    const size = await tab.run(() => getComputedStyle(document.querySelector(".bar p")).fontSize)
    assert.ok(parseFloat(size) > 19, size)
    await tab.forget()
  }

  // New words are shown from their beginning, though the old ones were scrolled to their end.
  await tab.resize(568, 320)
  await tab.visit("/?flight=6")
  await tab.pick(Array.from({ length: 14 }, (_, i) => i + 1))
  await tab.run(() => document.getElementById("words").scrollBy(0, 1000))
  assert.ok((await tab.run(scrollOfWords)).above > 0)
  await tab.press("Drop 14 pebbles")
  await tab.shows("Too much stone. Over by 83.")
  await tab.frames()
  const { above, outOfView } = await tab.run(scrollOfWords)
  assert.ok(outOfView > 0)
  assert.equal(above, 0)
})
