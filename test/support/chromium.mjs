// Drives the built site in a whole Chromium, for what a page test's browser can't do: restore a page
// from the back/forward cache, time a finger's press, and reset its graphics.
import assert from "node:assert/strict"
import { spawn } from "node:child_process"
import { once } from "node:events"
import { mkdtemp, readFile, rm } from "node:fs/promises"
import { createServer } from "node:http"
import { tmpdir } from "node:os"
import { extname, join } from "node:path"
import { setTimeout as sleep } from "node:timers/promises"

export { sleep }

// The game ignores presses for 600 ms after some others, by the real clock.
export const outlastDoubleClick = () => sleep(900)

export async function until(what, condition) {
  for (const deadline = Date.now() + 60_000; Date.now() < deadline; await sleep(25)) {
    const found = await condition()
    if (found) return found
  }

  assert.fail(`gave up waiting for ${what}`)
}

// Gives `steps` a tab in a new browser with nothing saved, on a plain static server.
export async function inChromium(steps, flags = []) {
  const types = { ".html": "text/html", ".js": "text/javascript", ".svg": "image/svg+xml" }
  const server = createServer(async (request, response) => {
    const path = new URL(request.url, "http://localhost").pathname.replace(/\/$/, "/index.html")
    const body = await readFile(join(process.env.SITE, path)).catch(() => null)
    response.writeHead(body ? 200 : 404, { "content-type": types[extname(path)] ?? "text/plain" })
    response.end(body ?? "Not found")
  })

  await once(server.listen(0, "127.0.0.1"), "listening")
  const folder = await mkdtemp(join(tmpdir(), "parasol-"))
  const chromium = spawn(
    process.env.CHROME_PATH ?? process.env.CHROME ?? "chromium",
    ["--headless", "--no-sandbox", "--remote-debugging-pipe", `--user-data-dir=${folder}`, ...flags],
    { stdio: ["ignore", "ignore", "ignore", "pipe", "pipe"] },
  )

  const exited = once(chromium, "exit")
  const watchdog = setTimeout(() => chromium.kill(), 300_000)
  const browser = { send: connect(chromium), folder, site: `http://127.0.0.1:${server.address().port}` }
  try {
    await steps(await Tab.open(browser))
  } finally {
    browser.send("Browser.close").catch(() => {})
    await exited
    clearTimeout(watchdog)
    server.close()
    await rm(folder, { recursive: true, force: true, maxRetries: 10 })
  }
}

// DevTools' messages are JSON, and each ends in a zero byte.
function connect(chromium) {
  const waiting = new Map()
  let lastId = 0, unread = ""
  chromium.stdio[4].setEncoding("utf8").on("data", text => {
    const messages = (unread + text).split("\0")
    unread = messages.pop()
    for (const message of messages.map(each => JSON.parse(each))) waiting.get(message.id)?.(message)
  })

  return (method, params = {}, sessionId) => new Promise((resolve, reject) => {
    waiting.set(++lastId, ({ result, error }) =>
      error ? reject(new Error(`${method}: ${error.message}`)) : resolve(result))
    chromium.stdio[3].write(JSON.stringify({ id: lastId, method, params, sessionId }) + "\0")
  })
}

// This runs in each page. Its frames are real, but their clock moves only when a test says so, which
// lets a press fall on an exact drop however slow the machine is.
function instrument() {
  const requestFrame = requestAnimationFrame.bind(window)
  let now = 0
  window.requestAnimationFrame = callback => requestFrame(() => callback(now))
  window.passTime = async milliseconds => {
    await new Promise(requestFrame)
    for (const end = now + milliseconds; now < end; await new Promise(requestFrame)) {
      await new Promise(resolve => setTimeout(resolve))
      now = Math.min(now + 250, end)
    }

    await new Promise(requestFrame)
  }

  addEventListener("pageshow", event => window.shown = event.persisted ? "restored" : "loaded")
}

class Tab {
  static async open(browser) {
    const { targetId } = await browser.send("Target.createTarget", { url: "about:blank" })
    const { sessionId } = await browser.send("Target.attachToTarget", { targetId, flatten: true })
    const send = (method, params) => browser.send(method, params, sessionId)
    await send("Page.enable")
    await send("Page.addScriptToEvaluateOnNewDocument", { source: `(${instrument})()` })
    const tab = Object.assign(new Tab(), { browser, send })
    await tab.resize(640, 480)
    return tab
  }

  resize(width, height) {
    return this.send("Emulation.setDeviceMetricsOverride", { width, height, deviceScaleFactor: 1, mobile: false })
  }

  // Calls a function in the page.
  async run(code, ...values) {
    const expression = `(${code})(...${JSON.stringify(values)})`
    const { result, exceptionDetails } =
      await this.send("Runtime.evaluate", { expression, awaitPromise: true, returnByValue: true })
    assert.ok(!exceptionDetails, result.description)
    return result.value
  }

  passTime(milliseconds) { return this.run(time => passTime(time), milliseconds) }

  // Says whether the page that the command led to was "loaded" or "restored".
  async navigate(method, params) {
    await this.run(() => delete window.shown)
    await this.send(method, params)
    const shown = await until("a page", () => this.run(() => window.shown).catch(() => null))
    await this.passTime(0)
    return shown
  }

  visit(address) { return this.navigate("Page.navigate", { url: this.browser.site + address }) }

  reload() { return this.navigate("Page.reload") }

  async restore(step) {
    const { currentIndex, entries } = await this.send("Page.getNavigationHistory")
    const entryId = entries[currentIndex + step].id
    assert.equal(await this.navigate("Page.navigateToHistoryEntry", { entryId }), "restored")
  }

  back() { return this.restore(-1) }

  forward() { return this.restore(1) }

  texts(selector) {
    return this.run(
      wanted => [...document.querySelectorAll(wanted)].map(each => each.textContent.replace(/\s+/g, " ")),
      selector,
    )
  }

  async expect(selector, texts) { assert.deepEqual(await this.texts(selector), texts) }

  // The middle of the button that has this name.
  find(name) {
    return this.run(wanted => {
      const buttons = [...document.querySelectorAll("button")]
      const button = buttons.find(each => (each.ariaLabel ?? each.textContent) == wanted)
      if (!button) throw new Error(`there's no button called ${wanted}`)
      button.scrollIntoView({ block: "nearest" })
      const { x, y, width, height } = button.getBoundingClientRect()
      return { x: x + width / 2, y: y + height / 2 }
    }, name)
  }

  async click(name) {
    const place = await this.find(name)
    for (const type of ["mousePressed", "mouseReleased"]) {
      await this.send("Input.dispatchMouseEvent", { type, ...place, button: "left", clickCount: 1 })
    }

    await this.passTime(0)
  }

  // A page test's finger never becomes a long press, as this one does.
  async holdFinger(place, milliseconds) {
    await this.send("Emulation.setTouchEmulationEnabled", { enabled: true })
    await this.send("Emulation.setEmitTouchEventsForMouse", { enabled: true })
    await this.run(() => {
      window.hasLifted = false
      addEventListener("touchend", () => window.hasLifted = true, { capture: true, once: true })
    })

    // Chromium never answers these while it's turning them into touches.
    const finger = type => this.send("Input.dispatchMouseEvent", { type, ...place, button: "left" })
    finger("mousePressed")
    await sleep(milliseconds)
    finger("mouseReleased")
    await until("the finger to lift", () => this.run(() => window.hasLifted))
    await this.passTime(0)
  }

  // Presses a key, such as " " or "Enter".
  async press(key) {
    const [code, text] = { " ": [32, " "], Enter: [13, "\r"], Tab: [9], p: [80, "p"] }[key]
    for (const type of ["keyDown", "keyUp"]) {
      await this.send("Input.dispatchKeyEvent", { type, key, text, windowsVirtualKeyCode: code })
    }

    await this.passTime(0)
  }

  async growTo(drops) {
    for (;;) {
      const had = parseInt((await this.texts(".water b"))[0])
      if (had >= drops) return assert.equal(had, drops)
      await this.passTime(130 * (drops - had))
    }
  }

  // Opens the cap at each of these stalks in turn, where 100 is never, and stops at the last dawn.
  async play(...stalks) {
    for (const drops of stalks) {
      if ((await this.texts(".dawn")).length > 0) await this.press(" ")
      await this.growTo(drops)
      if (drops < 100) await this.press(" ")
      while ((await this.texts(".dawn")).length == 0) await this.passTime(1_000)
    }
  }
}
