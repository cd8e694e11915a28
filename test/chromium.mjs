// Drives the built site in Chromium, for what a page test can't set up: the back/forward cache, a
// slow processor, and a high-contrast theme.
import { spawn } from "node:child_process"
import { once } from "node:events"
import { mkdtemp, readFile, rm } from "node:fs/promises"
import { createServer } from "node:http"
import { tmpdir } from "node:os"
import { extname, join } from "node:path"
import { setTimeout as sleep } from "node:timers/promises"

const types = { ".html": "text/html", ".js": "text/javascript", ".svg": "image/svg+xml" }

async function serve(request, response) {
  const path = new URL(request.url, "http://127.0.0.1").pathname.replace(/\/$/, "/index.html")
  const body = await readFile(join(process.env.SITE, path)).catch(() => null)
  response.writeHead(body ? 200 : 404, { "content-type": types[extname(path)] ?? "text/plain" }).end(body)
}

// Gives a function that sends one command of the DevTools protocol, and waits for its answer.
function connect(browser) {
  const waiting = new Map()
  let sent = 0, unread = ""
  browser.stdio[4].setEncoding("utf8").on("data", chunk => {
    const messages = (unread + chunk).split("\0")
    unread = messages.pop()
    for (const message of messages.map(text => JSON.parse(text))) waiting.get(message.id)?.(message)
  })

  return (method, params, sessionId) => new Promise((resolve, reject) => {
    waiting.set(++sent, ({ result, error }) => error ? reject(Error(`${method}: ${error.message}`)) : resolve(result))
    browser.stdio[3].write(JSON.stringify({ id: sent, method, params, sessionId }) + "\0")
  })
}

// Runs `steps` in a new browser, with a tab that has the site open.
export async function withTab({ width = 1280, height = 800, touch = false, flags = [] }, steps) {
  const server = createServer(serve).listen(0, "127.0.0.1")
  const profile = await mkdtemp(join(tmpdir(), "profile-"))
  const browser = spawn(
    process.env.CHROME_PATH ?? "chromium",
    // Chromium's own sandbox doesn't start as root.
    ["--headless", "--remote-debugging-pipe", `--user-data-dir=${profile}`, ...flags, ...process.getuid() ? [] : ["--no-sandbox"]],
    { stdio: ["ignore", "ignore", "ignore", "pipe", "pipe"] },
  )
  const closed = once(browser, "close"), send = connect(browser)
  try {
    const { targetId } = await send("Target.createTarget", { url: "about:blank" })
    const { sessionId } = await send("Target.attachToTarget", { targetId, flatten: true })
    const tab = new Tab((method, params) => send(method, params, sessionId), server.address().port)
    await tab.send("Emulation.setDeviceMetricsOverride", { width, height, deviceScaleFactor: 1, mobile: touch })
    await tab.send("Emulation.setTouchEmulationEnabled", { enabled: touch })
    await tab.visit("/")
    await steps(tab)
  } finally {
    send("Browser.close")
    await closed
    server.close()
    await rm(profile, { recursive: true, maxRetries: 10 })
  }
}

class Tab {
  constructor(send, port) { Object.assign(this, { send, port }) }

  // Calls a function in the page.
  async run(code, ...values) {
    const expression = `(${code})(...${JSON.stringify(values)})`
    const { result, exceptionDetails } = await this.send("Runtime.evaluate", { expression, awaitPromise: true, returnByValue: true })
    if (exceptionDetails) throw Error(result.description)
    return result.value
  }

  // Waits until the page has been drawn, and its animations are over.
  settle() {
    return this.run(async () => {
      for (let frame = 0; frame < 3; frame++) await new Promise(requestAnimationFrame)
      for (const animation of document.getAnimations()) animation.finish()
    })
  }

  async arriveAt(path) {
    const isThere = path => location.pathname == path && document.readyState == "complete" && !!document.querySelector("main")
    for (let tries = 0; tries < 600; tries++) {
      // A page that's being left can't answer.
      if (await this.run(isThere, path).catch(() => false)) return this.settle()
      await sleep(50)
    }

    throw Error(`${path} didn't open`)
  }

  async visit(path) {
    await this.send("Page.navigate", { url: `http://127.0.0.1:${this.port}${path}` })
    await this.arriveAt(path)
  }

  // The browser's Back button is -1, and Forward is 1.
  async go(distance) {
    const { currentIndex, entries } = await this.send("Page.getNavigationHistory")
    const { id, url } = entries[currentIndex + distance]
    await this.send("Page.navigateToHistoryEntry", { entryId: id })
    await this.arriveAt(new URL(url).pathname)
  }

  texts(selector) {
    return this.run(selector => [...document.querySelectorAll(selector)].map(match => match.textContent), selector)
  }

  // `scheme` is "light" or "dark".
  async setColors(scheme, { isForced }) {
    const features = [
      { name: "prefers-color-scheme", value: scheme },
      { name: "forced-colors", value: isForced ? "active" : "none" },
    ]
    await this.send("Emulation.setEmulatedMedia", { features })
    await this.settle()
  }

  // The middle of a target, which is a control's label or else a selector.
  find(target) {
    return this.run(target => {
      const element = [...document.querySelectorAll("button, input, select")]
        .find(control => (control.ariaLabel ?? control.textContent) == target) ?? document.querySelector(target)
      const middle = ({ x, y, width, height } = element.getBoundingClientRect()) => ({ x: x + width / 2, y: y + height / 2 })
      if (!element.contains(document.elementFromPoint(middle().x, middle().y))) element.scrollIntoView({ block: "center" })
      return middle()
    }, target)
  }

  async click(target) {
    const point = await this.find(target)
    await this.send("Input.dispatchMouseEvent", { type: "mouseMoved", ...point })
    for (const type of ["mousePressed", "mouseReleased"]) {
      await this.send("Input.dispatchMouseEvent", { type, ...point, button: "left", clickCount: 1 })
    }

    await this.settle()
  }

  async tap(target, holdMs) {
    const down = this.send("Input.dispatchTouchEvent", { type: "touchStart", touchPoints: [await this.find(target)] })
    await sleep(holdMs)
    await Promise.all([down, this.send("Input.dispatchTouchEvent", { type: "touchEnd", touchPoints: [] })])
    await this.settle()
  }

  async press(key) {
    for (const type of ["keyDown", "keyUp"]) {
      await this.send("Input.dispatchKeyEvent", { type, key, text: type == "keyDown" && key.length == 1 ? key : undefined })
    }

    await this.settle()
  }

  // Gives a slider, a select or a field a new value, as an edit would.
  async set(selector, value) {
    await this.run((selector, value) => {
      const field = document.querySelector(selector)
      field.value = value
      for (const type of ["input", "change"]) field.dispatchEvent(new Event(type, { bubbles: true }))
    }, selector, value)
    await this.settle()
  }
}
