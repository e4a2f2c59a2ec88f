#!/usr/bin/env node
// The hand moves only when the player moves it, even after the page has missed something that they
// did. This is a script so that Back and Forward are real, and bring back the page as it was.
import assert from "node:assert/strict"
import { withBrowser } from "./browser.mjs"

const hand = tab => tab.run(page => page.document.querySelector(".puck").getAttribute("transform"))

async function go(tab, steps, ready) {
  await tab.run((page, count) => page.history.go(count), steps)
  await tab.waitFor(ready)
}

async function beginGame(openTab) {
  const tab = await openTab()
  await tab.resize(800, 600)
  await tab.visit("/elsewhere", "a")
  await tab.visit("/")
  await tab.press("Start")
  await tab.wiggle(4)
  await tab.press("Begin round 1")
  return tab
}

async function expectKeyNotToStick(tab) {
  await tab.wiggle(2)
  await tab.keyDown("ArrowLeft")
  await go(tab, -1, "a")
  await tab.keyUp("ArrowLeft")
  await go(tab, 1, "main")
  await tab.hold("0")
  await tab.press("Next round")
  await tab.advance(1000)
  assert.equal(await hand(tab), "translate(0.0 0.0)")
  assert.deepEqual(await tab.texts(".pad figcaption"), ["Keep wiggling…"])

  await tab.hold("ArrowLeft", 1000)
  assert.equal(await hand(tab), "translate(-70.0 0.0)")
  assert.deepEqual(await tab.texts(".pad figcaption"), ["You’re at the edge"])
}

const pointAt = (tab, x, y) => tab.send("Input.dispatchMouseEvent", { type: "mouseMoved", x, y })

// During each of these, a key can be let go or the mouse moved without the page being told.
const absences = {
  "Back and Forward": async tab => {
    await go(tab, -1, "a")
    await go(tab, 1, "main")
  },
  "another address, and Back": async tab => {
    await tab.visit("/elsewhere", "a")
    await go(tab, -1, "main")
  },
  "another window": tab => tab.run(page => page.dispatchEvent(new Event("blur"))),
  "a locked screen": tab =>
    tab.run(page => page.document.dispatchEvent(new Event("visibilitychange", { bubbles: true }))),
  "the browser's menu": tab =>
    tab.run(page => page.document.body.dispatchEvent(new Event("contextmenu", { bubbles: true }))),
  "a Mac's Command key": tab => tab.hold("Meta"),
}

// Whatever was going on, the hand stays in the middle of the next round, and then moves as usual.
async function faultsAfter(tab, leaveAndReturn, key) {
  await pointAt(tab, 100, 100)
  await tab.keyDown(key)
  await leaveAndReturn(tab)
  await tab.hold("0")
  await tab.press("Try it again")
  const faults = []
  await tab.advance(500)
  if (await hand(tab) !== "translate(0.0 0.0)") faults.push(`${key} stuck`)
  await tab.keyUp(key)

  await tab.hold("0")
  await tab.press("Try it again")
  await pointAt(tab, 400, 100)
  await tab.advance(500)
  if (await hand(tab) !== "translate(0.0 0.0)") return [...faults, "the hand jumped to the mouse"]
  await pointAt(tab, 400, 200)
  await tab.advance(500)
  if (await hand(tab) !== "translate(0.0 49.0)") faults.push("the hand didn't follow the mouse")
  return faults
}

await withBrowser(async openTab => {
  const faults = [], tab = await beginGame(openTab)
  for (const [name, leaveAndReturn] of Object.entries(absences)) {
    for (const key of ["ArrowLeft", "ArrowRight", "ArrowUp", "ArrowDown"]) {
      const found = await faultsAfter(tab, leaveAndReturn, key)
      faults.push(...found.map(fault => `${name}: ${fault}`))
    }
  }

  for (const fault of faults) console.error(fault)
  assert.equal(faults.length, 0, `There are ${faults.length} faults.`)
  await expectKeyNotToStick(await beginGame(openTab))
})
