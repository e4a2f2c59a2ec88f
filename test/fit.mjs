#!/usr/bin/env node
// The one check that the shelf and the bench fit the window. They have to, since a drag can't
// scroll them. `inspect` says what it is to fit, `play` lists the stages, and each stage is tried
// in `namedWindows` and in others that are drawn at random. WINDOWS says how many of those to draw
// for each stage of each game.
import assert from "node:assert/strict"
import { withBrowser } from "./browser.mjs"

// A size that has to fit, or that once didn't, belongs here. Each is tried with default fonts of
// 16, 20 and 24 pixels.
const namedWindows = [
  // Phones, upright and then sideways. The first of each is the smallest that's promised.
  [320, 560], [360, 640], [375, 660], [390, 740], [390, 760],
  [568, 270], [568, 320], [600, 340], [667, 340], [844, 340], [844, 390],
  // Upright windows that are wide for their height.
  [412, 664], [480, 660], [540, 680], [540, 720], [640, 800],
  // Windows of middling size, where the first screen's three buttons are short of room.
  [600, 570], [650, 900], [820, 580], [1024, 600], [1110, 600],
  // A tablet and a laptop.
  [768, 1024], [1366, 620],
]

const drawnCount = Number(process.env.WINDOWS ?? 10)

const isLargeEnough = ([width, height]) =>
  (width >= 568 && height >= 270) || (width >= 320 && height >= 560)

const range = (low, high) => Array.from({ length: high - low + 1 }, (_, i) => low + i)

// Gives a function that draws one of its choices, the same way on every run.
const drawerFrom = seed => choices => {
  seed = (seed * 48271) % 2147483647
  return choices[seed % choices.length]
}

// A layout is tightest just to one side of a breakpoint, so half of the lengths are there.
function drawWindow(draw, breakpoints) {
  const length = () => draw(draw([breakpoints, breakpoints, range(270, 999), range(500, 1999)]))
  const [width, height] = [length(), length()]
  const size = draw([[width, height], [width, height], [Math.round(0.8 * height), height]])
  return isLargeEnough(size) ? size : drawWindow(draw, breakpoints)
}

function breakpointsOf(page) {
  const styles = [...page.document.querySelectorAll("style")].map(style => style.textContent).join()
  const lengths = [...styles.matchAll(/\((?:min|max)-(?:width|height): ?(\d+)px\)/g)]
  const sides = lengths.flatMap(([, length]) => [-1, 0, 1].map(step => Number(length) + step))
  return [...new Set([270, 320, 560, 568, ...sides])]
}

// Runs in the browser. Says what's wrong in a window of this size, how large its words are, and
// where the first box stands.
function inspect(page, [width, height]) {
  Object.assign(page.frameElement, { width, height })
  const all = selector => [...page.document.querySelectorAll(selector)]
  const name = element => element.textContent || element.getAttribute("class") || element.tagName
  const boxes = new Map(), faults = []
  const box = element => {
    if (!boxes.has(element)) boxes.set(element, element.getBoundingClientRect().toJSON())
    return boxes.get(element)
  }

  // A drawing has an empty margin, so its edge may be this many pixels out. A word's may not.
  const slackFor = (...parts) => parts.some(part => part.matches("svg, .arm")) ? 0.5 : 0
  const overlap = (one, other) => {
    const [a, b] = [box(one), box(other)]
    const across = Math.min(a.right, b.right) - Math.max(a.left, b.left)
    const down = Math.min(a.bottom, b.bottom) - Math.max(a.top, b.top)
    return Math.min(across, down) > slackFor(one, other)
  }

  const { scrollWidth, scrollHeight } = page.document.documentElement
  if (scrollWidth > width || scrollHeight > height || box(all("main")[0]).height !== height) {
    faults.push(`the page is ${scrollWidth} by ${scrollHeight}`)
  }

  // Everything at the shelf that's there to be read or pressed, and then its drawings too.
  const words =
    "h1, h2, p, button:not(.pick), figcaption, .tally > *, .key, .tag, .trace > *, .guest"
  const parts = all(`${words}, .machine, .name, .pad svg, .dial svg`)
  for (const part of [...parts, ...all(".arm")]) {
    const inner = box(part), outer = box(part.closest(".wall, .bench"))
    const margins = [
      inner.left - outer.left, outer.right - inner.right,
      inner.top - outer.top, outer.bottom - inner.bottom,
    ]
    if (Math.min(...margins) < -slackFor(part)) faults.push(`"${name(part)}" is cut off`)
  }

  for (const part of all(`${words}, .pick`)) {
    if (part.scrollWidth > part.clientWidth) faults.push(`"${name(part)}" spills out`)
  }

  // A box's name is on its own drawing, and its number stands just in front of that.
  const isOn = (part, drawing) => drawing.matches(".machine") && drawing.parentNode.contains(part)
  for (const [i, one] of parts.entries()) {
    for (const other of parts.slice(i + 1)) {
      if (overlap(one, other) && !isOn(other, one)) {
        faults.push(`"${name(one)}" and "${name(other)}" overlap`)
      }
    }
  }

  // A lone button, such as "No idea", keeps out of even the empty corners of the instruments.
  for (const button of all(".message > button")) {
    if (all("figure").some(figure => overlap(button, figure))) {
      faults.push(`"${name(button)}" is on an instrument`)
    }
  }

  // A finger that's any smaller would be hard to follow.
  const drawing = box(all(".machine")[0])
  if (Math.min(drawing.width, drawing.height * 240 / 322) < 50) faults.push("the boxes are tiny")

  // The names on the boxes are scaled with their drawings.
  const lettering = all(`${words}, .name, .dial b, .shortcut`).map(part => {
    const scale = part.matches(".name") ? part.getScreenCTM().a : 1
    return { name: name(part), pixels: scale * parseFloat(page.getComputedStyle(part).fontSize) }
  })

  return { faults, lettering, place: box(all(".place")[0]) }
}

async function inspectAll(tab, sizes, font) {
  await tab.setDefaultFont(font)
  return tab.run(`(page, sizes) => sizes.map(size => (${inspect})(page, size))`, sizes)
}

// Tries these fonts and a 16-pixel one. No word may be smaller with a larger font than with that.
async function faultsIn(tab, sizes, fonts) {
  const usual = await inspectAll(tab, sizes, 16), faults = []
  for (const font of [16, ...fonts]) {
    const reports = font === 16 ? usual : await inspectAll(tab, sizes, font)
    for (const [i, report] of reports.entries()) {
      const shrunk = report.lettering
        .filter((word, at) => font > 16 && word.pixels < usual[i].lettering[at].pixels - 0.05)
        .map(word => `"${word.name}" is smaller than with a 16-pixel font`)
      const where = `${sizes[i].join(" by ")}, with a ${font}-pixel font`
      faults.push(...[...report.faults, ...shrunk].map(fault => `${where}: ${fault}`))
    }
  }

  return faults
}

// Whether the boxes that a verdict has tagged are two neighbors, whose tags have the least room.
function areTagsAbreast(page) {
  return page.document.querySelector(".place:has(.tag) + .place:has(.tag)") !== null
}

// Takes a game through each stage at the shelf, with the longest words that each one has. `check`
// is given some words that the bench has to show there.
async function play(tab, { isGuest }, check) {
  await tab.visit("/framed")
  await tab.advance(500)
  await check("One of these boxes is obeying you")
  await tab.keep([[[1, true], [3, true], [5, true], [7, true], [9, true], [10, false]]])
  await tab.visit("/framed")
  await tab.advance(500)
  await check("Guest game")
  await tab.press(isGuest ? "Guest game" : "Start")
  await check("Keep wiggling…")
  await tab.hold("ArrowUp", 500)
  await check("You’re at the edge")
  await tab.wiggle(4)
  await check("They’ve got your moves")
  await tab.press("Begin round 1")
  await check(isGuest ? "If you stop" : "yours will bluff")
  await tab.hold("1")
  await check("Too little to go on")
  await tab.press("Try it again")

  // Every third round has both a delay and interference to tell of. A guest's header has the least
  // room, so their game goes on to a round with two digits.
  const longest = isGuest ? 12 : 3
  for (let round = 1; ; round++) {
    await tab.wiggle(isGuest ? 3 : 4)
    if (round === longest) {
      await check("That’s enough to go on")
      await tab.wiggle(8)
      await check("Time’s up. Which one was you?")
    }

    await tab.hold("2")
    if (round >= longest && round % 3 === 0 && await tab.run(areTagsAbreast)) break
    await tab.press("Next round")
  }

  await check("No, that was an old you")
  for (let round = 1; round <= 3; round++) {
    await tab.press("Next round")
    await tab.wiggle(4)
    await tab.hold("0")
  }

  await check("Fair enough")
}

async function placesIn(tab) {
  return (await inspectAll(tab, namedWindows, 16)).map(report => JSON.stringify(report.place))
}

async function faultsInGame(openTab, { hasTouch, isGuest, seed }) {
  const tab = await openTab({ hasTouch }), draw = drawerFrom(seed), faults = []
  const player = `${isGuest ? "a guest" : "the owner"} with ${hasTouch ? "touch" : "a mouse"}`
  let firstPlaces
  await tab.resize(1, 1)  // The frame is still laid out, but no time goes on painting it.
  await play(tab, { isGuest }, async words => {
    assert.ok((await tab.texts(".bench"))[0].includes(words), `The bench doesn't say "${words}".`)
    const breakpoints = await tab.run(breakpointsOf)
    const drawn = Array.from({ length: drawnCount }, () => drawWindow(draw, breakpoints))
    const found = [
      ...await faultsIn(tab, namedWindows, [20, 24]),
      ...await faultsIn(tab, drawn, [draw(range(9, 15)), draw(range(17, 23)), 24]),
    ]

    // The shelf stays put once the warm-up is over. A guest's header can take another line when the
    // tally joins it, so theirs is held to this from round 1.
    if (firstPlaces || words === (isGuest ? "If you stop" : "They’ve got your moves")) {
      const places = await placesIn(tab)
      firstPlaces ??= places
      const moved = namedWindows.filter((_, i) => places[i] !== firstPlaces[i])
      found.push(...moved.map(size => `${size.join(" by ")}: the shelf has moved`))
    }

    faults.push(...found.map(fault => `"${words}", for ${player}, ${fault}`))
  })

  return faults
}

// Runs in the browser, and gives the size of the first match for each selector.
function fontSizes(page, selectors) {
  const style = selector => page.getComputedStyle(page.document.querySelector(selector))
  return selectors.map(selector => parseFloat(style(selector).fontSize))
}

async function expectLargeWordsWithRoom(tab) {
  await tab.visit("/")
  await tab.resize(1280, 800)
  const selectors = ["h1", "h2", "p", ".primary", ".key", ".pad figcaption", ".dial b"]
  await tab.setDefaultFont(20)
  assert.deepEqual(await tab.run(fontSizes, selectors), [38.4, 32, 20.4, 21, 20, 17, 25.5])
  await tab.setDefaultFont(24)
  assert.deepEqual(await tab.run(fontSizes, selectors), [38.4, 32.4, 24.48, 25.2, 24, 20.4, 30.6])
}

await withBrowser(async openTab => {
  await expectLargeWordsWithRoom(await openTab({ hasTouch: true }))

  const games = [
    { hasTouch: true, isGuest: true, seed: 1 },
    { hasTouch: true, isGuest: false, seed: 2 },
    { hasTouch: false, isGuest: true, seed: 3 },
    { hasTouch: false, isGuest: false, seed: 4 },
  ]

  const faults = (await Promise.all(games.map(game => faultsInGame(openTab, game)))).flat()
  for (const fault of faults) console.error(fault)
  assert.equal(faults.length, 0, `There are ${faults.length} faults.`)
})
