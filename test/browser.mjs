// Drives the built site in Chromium, for the settings that a page test has no step for.
import { spawn } from "node:child_process"
import { once } from "node:events"
import { existsSync, mkdtempSync, readFileSync, rmSync } from "node:fs"
import { createServer } from "node:http"
import { tmpdir } from "node:os"
import { extname, join } from "node:path"

const types = { ".html": "text/html", ".js": "text/javascript", ".svg": "image/svg+xml" }

const flags = [
  "--headless",
  "--remote-debugging-pipe",
  // It loads only this site, and can't start its sandbox in a container.
  "--no-sandbox",
  // It would otherwise tell the page that there's no mouse.
  "--blink-settings=primaryPointerType=4,primaryHoverType=2",
  // It would otherwise smooth a shape's edges differently when its neighbor is redrawn.
  "--disable-partial-raster",
]

const otherPages = {
  "/elsewhere": `<!doctype html><a href="/">Play</a>`,
  // A frame is much quicker to resize than a window, and is laid out just as one is.
  "/framed": `<!doctype html><body style="margin: 0"><iframe src="/" style="border: 0"></iframe>`,
}

function serve(request, response) {
  const file = join(process.env.SITE, request.url === "/" ? "index.html" : request.url)
  const body = otherPages[request.url] ?? (existsSync(file) ? readFileSync(file) : null)
  response.writeHead(body ? 200 : 404, { "content-type": types[extname(file)] ?? "text/html" })
  response.end(body)
}

// Runs in each page before its own code. Every run is dealt the same game, and its frames come only
// when `advance` asks for them.
function takeOverTimeAndChance() {
  let seed = 1, now = 0, waiting = []
  crypto.getRandomValues = numbers => {
    for (const i in numbers) numbers[i] = seed = (seed * 48271) % 2147483647
    return numbers
  }

  window.requestAnimationFrame = callback => waiting.push(callback)
  window.advance = async ms => {
    for (const end = now + ms; now < end; ) {
      now += 100
      for (const callback of waiting.splice(0)) callback(now)
      await scheduler.yield()
    }

    for (const animation of document.getAnimations()) animation.finish()
  }
}

// Calls `use` with a function that opens a tab, and then closes everything.
export async function withBrowser(use) {
  const server = createServer(serve).listen(0, "127.0.0.1")
  await once(server, "listening")
  const profile = mkdtempSync(join(tmpdir(), "profile-"))

  const chromium = spawn(
    process.env.CHROME_PATH ?? process.env.CHROME ?? "chromium",
    [...flags, `--user-data-dir=${profile}`],
    { stdio: ["ignore", "ignore", "ignore", "pipe", "pipe"], timeout: 30 * 60_000 },
  )

  const exited = once(chromium, "exit"), send = connect(chromium)
  try {
    await use(settings => openTab(send, `http://127.0.0.1:${server.address().port}`, settings))
  } finally {
    send("Browser.close").catch(() => {})
    await exited
    server.close()
    rmSync(profile, { recursive: true, force: true, maxRetries: 5 })
  }
}

// Speaks the DevTools protocol, in which each message is JSON and ends with a zero byte.
function connect(chromium) {
  const [, , , requests, replies] = chromium.stdio, calls = []
  let unread = ""
  replies.setEncoding("utf8").on("data", text => {
    const messages = (unread + text).split("\0")
    unread = messages.pop()
    for (const { id, result, error } of messages.map(message => JSON.parse(message))) {
      if (error) calls[id].reject(new Error(error.message))
      else calls[id]?.resolve(result)
    }
  })

  chromium.on("exit", () => calls.forEach(call => call.reject(new Error("Chromium has stopped"))))
  return (method, params = {}, sessionId) => new Promise((resolve, reject) => {
    const id = calls.push({ resolve, reject }) - 1
    requests.write(JSON.stringify({ id, method, params, sessionId }) + "\0")
  })
}

// Each tab has storage of its own.
async function openTab(sendToBrowser, origin, { hasTouch = false } = {}) {
  const { browserContextId } = await sendToBrowser("Target.createBrowserContext")
  const blank = { url: "about:blank", browserContextId }
  const target = await sendToBrowser("Target.createTarget", blank)
  const { sessionId } = await sendToBrowser("Target.attachToTarget", { ...target, flatten: true })
  const tab = new Tab((method, params) => sendToBrowser(method, params, sessionId), origin)
  await tab.send("Page.enable")
  const source = `(${takeOverTimeAndChance})()`
  await tab.send("Page.addScriptToEvaluateOnNewDocument", { source })
  await tab.send("Emulation.setTouchEmulationEnabled", { enabled: hasTouch })
  return tab
}

class Tab {
  constructor(send, origin) { Object.assign(this, { send, origin }) }

  // Calls `code` in the browser, with the game's window and then these arguments.
  async run(code, ...args) {
    const { result, exceptionDetails } = await this.send("Runtime.evaluate", {
      expression: `(${code})(frames[0] ?? window, ...${JSON.stringify(args)})`,
      awaitPromise: true,
      returnByValue: true,
    })

    if (exceptionDetails) throw new Error(exceptionDetails.exception.description)
    return result.value
  }

  resize(width, height) {
    const metrics = { width, height, deviceScaleFactor: 1, mobile: false }
    return this.send("Emulation.setDeviceMetricsOverride", metrics)
  }

  setDefaultFont(pixels) {
    return this.send("Page.setFontSizes", { fontSizes: { standard: pixels } })
  }

  // A question fails if it's asked just as one page gives way to the next.
  async waitFor(selector) {
    const isThere = (page, target) => page.document.querySelector(target) !== null
    for (let tries = 0; tries < 3000; tries++) {
      if (await this.run(isThere, selector).catch(() => false)) return
      await new Promise(resolve => setTimeout(resolve, 20))
    }

    throw new Error(`The page has no ${selector}.`)
  }

  async visit(path, ready = "main") {
    await this.send("Page.navigate", { url: this.origin + path })
    await this.waitFor(ready)
  }

  // Leaves a record of these games. Each is a list of one ladder's [rung, isRight], for all three.
  async keep(games) {
    const trialsOf = answers => answers.flatMap(([rung, is_right]) =>
      ["delay", "interference", "both"].map(ladder => ({ level: { ladder, rung }, is_right })))
    const kept = games.map((answers, id) => ({ id, trials: trialsOf(answers) }))
    await this.visit("/icon.svg", "svg")
    await this.run(
      (page, record) => page.localStorage.setItem("did-you-do-that-record", record),
      JSON.stringify({ games: kept, next_id: kept.length }),
    )
  }

  texts(selector) {
    return this.run(
      (page, target) => [...page.document.querySelectorAll(target)].map(one => one.textContent),
      selector,
    )
  }

  advance(ms) { return this.run((page, time) => page.advance(time), ms) }
  keyDown(key) { return this.send("Input.dispatchKeyEvent", { type: "keyDown", key }) }
  keyUp(key) { return this.send("Input.dispatchKeyEvent", { type: "keyUp", key }) }

  async hold(key, ms = 100) {
    await this.keyDown(key)
    await this.advance(ms)
    await this.keyUp(key)
  }

  async press(label) {
    await this.run((page, text) => {
      const button = [...page.document.querySelectorAll("button")].find(b => b.textContent === text)
      button.focus()
      button.click()
    }, label)
    await this.advance(100)
  }

  async wiggle(seconds) {
    const keys = ["ArrowLeft", "ArrowUp", "ArrowRight", "ArrowDown"]
    for (let i = 0; i < 5 * seconds; i++) await this.hold(keys[i % 4], 200)
  }
}
