#!/usr/bin/env node
// In any window that's large enough, and with any default font up to 24 pixels, nothing at the
// shelf is cut off or covered, and no word is smaller with a larger font than with a 16-pixel one.
// WINDOWS says how many sizes to draw for each stage of each game.
import assert from "node:assert/strict"
import { withBrowser } from "./browser.mjs"

const drawnCount = Number(process.env.WINDOWS ?? 10)

const isLargeEnough = ([width, height]) =>
  (width >= 568 && height >= 270) || (width >= 320 && height >= 560)

const range = (low, high) => Array.from({ length: high - low + 1 }, (_, i) => low + i)

let seed = 1
function draw(choices) {
  seed = (seed * 48271) % 2147483647
  return choices[seed % choices.length]
}

// A layout is tightest just to one side of a breakpoint, so half of the lengths are there.
function drawWindow(breakpoints) {
  const length = () => draw(draw([breakpoints, breakpoints, range(270, 999), range(500, 1999)]))
  const [width, height] = [length(), length()]
  const size = draw([[width, height], [width, height], [Math.round(0.8 * height), height]])
  return isLargeEnough(size) ? size : drawWindow(breakpoints)
}

function breakpointsOf(page) {
  const styles = [...page.document.querySelectorAll("style")].map(style => style.textContent).join()
  const lengths = [...styles.matchAll(/\((?:min|max)-(?:width|height): ?(\d+)px\)/g)]
  const sides = lengths.flatMap(([, length]) => [-1, 0, 1].map(step => Number(length) + step))
  return [...new Set([270, 320, 560, 568, ...sides])]
}

// Runs in the browser. Says what's wrong in a window of this size, and how large its words are.
function inspect(page, [width, height]) {
  Object.assign(page.frameElement, { width, height })
  const all = selector => [...page.document.querySelectorAll(selector)]
  const name = element => element.textContent || element.getAttribute("class") || element.tagName
  const boxes = new Map(), slack = 0.5, faults = []
  const box = element => {
    if (!boxes.has(element)) boxes.set(element, element.getBoundingClientRect().toJSON())
    return boxes.get(element)
  }

  const { scrollWidth, scrollHeight } = page.document.documentElement
  if (scrollWidth > width || scrollHeight > height) {
    faults.push(`the page is ${scrollWidth} by ${scrollHeight}`)
  }

  const words =
    "h1, h2, p, button:not(.pick), figcaption, .tally > *, .key, .tag, .trace > *, .guest"
  const parts = all(`${words}, .machine, .name, .pad svg, .dial svg`)
  for (const part of [...parts, ...all(".arm")]) {
    const inner = box(part), outer = box(part.closest(".wall, .bench"))
    const margins = [
      inner.left - outer.left, outer.right - inner.right,
      inner.top - outer.top, outer.bottom - inner.bottom,
    ]
    if (Math.min(...margins) < -slack) faults.push(`"${name(part)}" is cut off`)
  }

  for (const part of all(words)) {
    if (part.scrollWidth > part.clientWidth) faults.push(`"${name(part)}" spills out`)
  }

  // A box's name is on its own drawing, and its number stands just in front of that.
  const isOn = (part, drawing) => drawing.matches(".machine") && drawing.parentNode.contains(part)
  for (const [i, one] of parts.entries()) {
    for (const other of parts.slice(i + 1)) {
      const [a, b] = [box(one), box(other)]
      const across = Math.min(a.right, b.right) - Math.max(a.left, b.left)
      const down = Math.min(a.bottom, b.bottom) - Math.max(a.top, b.top)
      if (across > slack && down > slack && !isOn(other, one)) {
        faults.push(`"${name(one)}" and "${name(other)}" overlap`)
      }
    }
  }

  // A finger that's any smaller would be hard to follow.
  const drawing = box(all(".machine")[0])
  if (Math.min(drawing.width, drawing.height * 240 / 322) < 50) faults.push("the boxes are tiny")

  // The names on the boxes are scaled with their drawings.
  const lettering = all(`${words}, .name, .dial b, .shortcut`).map(part => {
    const scale = part.matches(".name") ? part.getScreenCTM().a : 1
    return { name: name(part), pixels: scale * parseFloat(page.getComputedStyle(part).fontSize) }
  })

  return { faults, lettering }
}

async function inspectAll(tab, sizes, font) {
  await tab.setDefaultFont(font)
  return tab.run(`(page, sizes) => sizes.map(size => (${inspect})(page, size))`, sizes)
}

async function faultsIn(tab, sizes, fonts) {
  const usual = await inspectAll(tab, sizes, 16), faults = []
  for (const font of [16, ...fonts]) {
    const reports = font === 16 ? usual : await inspectAll(tab, sizes, font)
    for (const [i, report] of reports.entries()) {
      const shrunk = report.lettering
        .filter((word, at) => font > 16 && word.pixels < usual[i].lettering[at].pixels - 0.05)
        .map(word => `"${word.name}" is smaller than with a 16-pixel font`)
      const where = `${sizes[i].join(" by ")}, with a ${font}-pixel font`
      faults.push(...[...report.faults, ...shrunk].map(fault => `${where}: ${fault}`))
    }
  }

  return faults
}

// Takes a game through each stage at the shelf, with the longest words that each one has.
async function play(tab, { isGuest }, check) {
  await tab.keep([[[1, true], [3, true], [5, true], [7, true], [9, true], [10, false]]])
  await tab.visit("/framed")
  await tab.advance(500)
  await check("One of these boxes is obeying you")
  await tab.press(isGuest ? "Guest game" : "Start")
  await tab.hold("ArrowUp", 500)
  await check("Show them how you move")
  await tab.wiggle(4)
  await check("They’ve got your moves")
  await tab.press("Begin round 1")
  await tab.hold("1")
  await check("Too little to go on")
  await tab.press("Try it again")

  // Every third round has both a delay and interference to tell of. A guest's header has the least
  // room, so their game goes on to a round with two digits.
  const longest = isGuest ? 12 : 3
  for (let round = 1; ; round++) {
    await tab.wiggle(isGuest ? 3 : 4)
    if (round === longest) {
      await check("Which one is you?")
      await tab.wiggle(8)
      await check("Time’s up. Which one was you?")
    }

    await tab.hold("2")
    if (round >= longest && round % 3 === 0 && (await tab.texts(".tag")).length === 2) break
    await tab.press("Next round")
  }

  await check("No, that was an old you")
}

// Runs in the browser, and gives the size of the first match for each selector.
function fontSizes(page, selectors) {
  const style = selector => page.getComputedStyle(page.document.querySelector(selector))
  return selectors.map(selector => parseFloat(style(selector).fontSize))
}

async function expectLargeWordsWithRoom(tab) {
  await tab.visit("/")
  await tab.resize(1280, 800)
  const selectors = ["h1", "h2", "p", ".primary", ".key", ".pad figcaption", ".dial b"]
  await tab.setDefaultFont(20)
  assert.deepEqual(await tab.run(fontSizes, selectors), [38.4, 32, 20.4, 21, 20, 17, 25.5])
  await tab.setDefaultFont(24)
  assert.deepEqual(await tab.run(fontSizes, selectors), [38.4, 32.4, 24.48, 25.2, 24, 20.4, 30.6])
}

const phones = [[568, 270], [844, 340], [320, 560], [390, 760]]

await withBrowser(async openTab => {
  await expectLargeWordsWithRoom(await openTab({ hasTouch: true }))

  const faults = []
  for (const [hasTouch, isGuest] of [[true, true], [true, false], [false, true], [false, false]]) {
    const tab = await openTab({ hasTouch })
    await tab.resize(1, 1)  // The frame is still laid out, but no time goes on painting it.
    await play(tab, { isGuest }, async heading => {
      assert.deepEqual(await tab.texts("h2"), [heading])
      const breakpoints = await tab.run(breakpointsOf)
      const drawn = Array.from({ length: drawnCount }, () => drawWindow(breakpoints))
      const found = [
        ...await faultsIn(tab, phones, [20, 24]),
        ...await faultsIn(tab, drawn, [draw(range(9, 15)), draw(range(17, 23)), 24]),
      ]

      const stage = `"${heading}", by ${hasTouch ? "touch" : "mouse"}`
      faults.push(...found.map(fault => `${stage}, ${fault}`))
    })
  }

  for (const fault of faults) console.error(fault)
  assert.equal(faults.length, 0, `There are ${faults.length} faults.`)
})
