#!/usr/bin/env node
// If the browser refuses to copy the result, the page says so for four seconds. This is a script
// because a page test's clipboard never refuses.
import assert from "node:assert/strict"
import { withBrowser } from "./browser.mjs"

function refuseToCopy(page) {
  page.navigator.clipboard.writeText = () => Promise.reject(new DOMException("", "NotAllowedError"))
}

// Runs the page's timers for just this long, however slow the machine is.
async function wait(tab, ms) {
  const now = () => tab.run(page => page.performance.now())
  const end = await now() + ms - 1
  await tab.send("Emulation.setVirtualTimePolicy", { policy: "advance", budget: ms })
  while (await now() < end) await new Promise(resolve => setTimeout(resolve, 20))
}

await withBrowser(async openTab => {
  const tab = await openTab()
  const notice = () => tab.texts(".limits [role=status]")
  await tab.keep([[[1, true], [3, true], [5, true], [7, false], [6, false], [5, true]]])
  await tab.visit("/")
  await tab.press("Your record")
  await tab.run(refuseToCopy)
  await tab.send("Emulation.setVirtualTimePolicy", { policy: "pause" })

  // This is "Copy result". tab.press would wait for a frame, which can't end while time is paused.
  await tab.run(page => page.document.querySelector(".limits button:last-of-type").click())
  await wait(tab, 3500)
  assert.deepEqual(await notice(), ["This browser wouldn’t copy it."])
  await wait(tab, 1000)
  assert.deepEqual(await notice(), [""])
})
