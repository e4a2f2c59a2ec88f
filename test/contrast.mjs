#!/usr/bin/env node
// With forced colors, dark or light, all that the page draws stands out from what's behind it.
import assert from "node:assert/strict"
import { withBrowser } from "./browser.mjs"

// Runs in the browser. Gives the greatest contrast between two pictures at any one pixel, from 1 to
// 21, and how many pixels differ.
async function compare(page, pictures) {
  const [one, other] = await Promise.all(pictures.map(async picture => {
    const bytes = Uint8Array.from(atob(picture), letter => letter.charCodeAt(0))
    const image = await createImageBitmap(new Blob([bytes]))
    const canvas = new OffscreenCanvas(image.width, image.height).getContext("2d")
    canvas.drawImage(image, 0, 0)
    return canvas.getImageData(0, 0, image.width, image.height).data
  }))

  const linear = byte => byte <= 10 ? byte / 3294.6 : ((byte / 255 + 0.055) / 1.055) ** 2.4
  const light = (pixels, at) => 0.05 + 0.2126 * linear(pixels[at])
    + 0.7152 * linear(pixels[at + 1]) + 0.0722 * linear(pixels[at + 2])
  let contrast = 1, area = 0
  for (let at = 0; at < one.length; at += 4) {
    if ([0, 1, 2].every(channel => one[at + channel] === other[at + channel])) continue
    const ratio = light(one, at) / light(other, at)
    contrast = Math.max(contrast, ratio, 1 / ratio)
    area++
  }

  return { contrast, area }
}

async function picture(tab) {
  return (await tab.send("Page.captureScreenshot", { optimizeForSpeed: true })).data
}

function setVisibility(page, selector, visibility) {
  for (const part of page.document.querySelectorAll(selector)) part.style.visibility = visibility
}

// How the screen changes when these elements are hidden.
async function ink(tab, selector, screen) {
  screen ??= await picture(tab)
  await tab.run(setVisibility, selector, "hidden")
  const without = await picture(tab)
  await tab.run(setVisibility, selector, "")
  return tab.run(compare, [screen, without])
}

async function setColors(tab, scheme) {
  const forced = [
    { name: "forced-colors", value: "active" },
    { name: "prefers-color-scheme", value: scheme },
  ]

  await tab.send("Emulation.setEmulatedMedia", { features: scheme ? forced : [] })
  await tab.advance(0)
}

// Runs in the browser. Sorts all that's on the screen into kinds, and gives a selector for each. A
// box and a dial are pictures, which count as a whole. Plain text is left to the browser's colors.
function kindsOfPart(page) {
  const pictures = ".machine, .dial svg", kinds = new Set()
  const name = element => [element.tagName, ...element.classList].join(".")
  for (const element of page.document.querySelectorAll("main *")) {
    const isPart = element.closest(pictures) ? element.matches(pictures) : !element.children.length
    const isPlainText = element instanceof page.HTMLElement && element.textContent !== ""
    if (!isPart || isPlainText) continue
    element.dataset.kind = `${name(element.parentNode)} > ${name(element)}`
    kinds.add(`[data-kind="${element.dataset.kind}"]`)
  }

  return [...kinds]
}

const faults = [], seen = new Set()

// Every part has to have a contrast of 3, or else nearly as much as it usually has. `named` gives
// the least for some of them, whatever is usual.
async function expectToShow(tab, named = {}) {
  const least = { ...named }
  await setColors(tab, null)
  const usual = await picture(tab)
  for (const kind of await tab.run(kindsOfPart)) {
    if (seen.has(kind)) continue
    seen.add(kind)
    least[kind] = Math.min(3, 0.9 * (await ink(tab, kind, usual)).contrast)
  }

  for (const scheme of ["dark", "light"]) {
    await setColors(tab, scheme)
    const screen = await picture(tab)
    for (const selector in least) {
      const { contrast } = await ink(tab, selector, screen)
      if (contrast < least[selector]) {
        faults.push(`${scheme}: ${selector} has a contrast of ${contrast.toFixed(2)}`)
      }
    }
  }
}

await withBrowser(async openTab => {
  const tab = await openTab()
  await tab.resize(1000, 720)

  // These are yyynny and then yynnyn.
  await tab.keep([
    [[1, true], [3, true], [5, true], [7, false], [6, false], [5, true]],
    [[5, true], [6, true], [8, false], [7, false], [6, true], [7, false]],
  ])

  await tab.visit("/")
  await tab.press("Your record")
  await expectToShow(tab, {
    ".delay-label": 4.5, ".interference-label": 4.5, ".axis-name": 4.5, ".self": 4.5,
    ".stranger": 3, ".band": 1.4, ".plot text": 4.5, ".plot .ladder-delay": 3,
    ".plot .ladder-interference": 3, ".plot .ladder-both": 3,
  })

  await tab.press("Guest game")
  await tab.wiggle(4)
  await tab.press("Begin round 1")
  await tab.wiggle(3)
  while (!(await tab.texts(".lamps .hit")).length || !(await tab.texts(".lamps .miss")).length) {
    await tab.hold("1")
    await tab.press("Next round")
    await tab.wiggle(3)
  }

  await expectToShow(tab, { ".fuse": 3, "i.hit": 3, "i.miss": 3, ".lamps :last-child": 3 })

  // The lamps differ by their shapes, of which a hit's is the fullest.
  const lamps = ["i:nth-child(1 of .hit)", "i:nth-child(1 of .miss)", ".lamps :last-child"]
  const areas = []
  for (const lamp of lamps) areas.push((await ink(tab, lamp)).area)
  if (Math.max(areas[1], areas[2]) > 0.8 * areas[0]) faults.push(`the lamps fill ${areas} pixels`)

  // The bar is 1,000 by 5 at first, and loses a tenth of that each second.
  const before = await ink(tab, ".fuse")
  await tab.advance(2000)
  const burned = before.area - (await ink(tab, ".fuse")).area
  if (Math.abs(burned - 1000) > 10) faults.push(`the bar lost ${burned} pixels in two seconds`)

  await tab.hold("1")
  await expectToShow(tab)
})

for (const fault of faults) console.error(fault)
assert.equal(faults.length, 0, `There are ${faults.length} faults.`)
