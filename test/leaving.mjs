#!/usr/bin/env node
// The hand moves only when the player moves it, even after the page has missed something that they
// did. This is a script so that Back and Forward are real, and bring back the page as it was.
import assert from "node:assert/strict"
import { withBrowser } from "./browser.mjs"

const hand = tab => tab.run(page => page.document.querySelector(".puck").getAttribute("transform"))

async function go(tab, steps, ready) {
  await tab.run((page, count) => page.history.go(count), steps)
  await tab.waitFor(ready)
}

async function beginGame(openTab) {
  const tab = await openTab()
  await tab.visit("/elsewhere", "a")
  await tab.visit("/")
  await tab.press("Start")
  await tab.wiggle(4)
  await tab.press("Begin round 1")
  return tab
}

await withBrowser(async openTab => {
  const tab = await beginGame(openTab)
  await tab.wiggle(2)
  await tab.keyDown("ArrowLeft")
  await go(tab, -1, "a")
  await tab.keyUp("ArrowLeft")
  await go(tab, 1, "main")
  await tab.hold("0")
  await tab.press("Next round")
  await tab.advance(1000)
  assert.equal(await hand(tab), "translate(0.0 0.0)")
  assert.deepEqual(await tab.texts(".pad figcaption"), ["Keep wiggling…"])

  await tab.hold("ArrowLeft", 1000)
  assert.equal(await hand(tab), "translate(-70.0 0.0)")
  assert.deepEqual(await tab.texts(".pad figcaption"), ["You’re at the edge"])
})
