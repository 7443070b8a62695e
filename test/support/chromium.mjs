// Drives the built page in Chromium, for what a page test can't set or sense: the browser's font
// and its sound.
import { spawn } from "node:child_process"
import { existsSync, mkdtempSync, readFileSync, rmSync } from "node:fs"
import { createServer } from "node:http"
import { tmpdir } from "node:os"
import { extname, join } from "node:path"
import { setTimeout as sleep } from "node:timers/promises"

const types = { ".html": "text/html", ".css": "text/css", ".js": "text/javascript" }

function serve(request, response) {
  const path = new URL(request.url, "http://site").pathname
  const file = join(process.env.SITE, path === "/" ? "index.html" : path)
  if (!existsSync(file)) return response.writeHead(404).end()
  response.writeHead(200, { "content-type": types[extname(file)] ?? "text/plain" })
  response.end(readFileSync(file))
}

// Returns a function that sends one command of the DevTools protocol, and waits for its result.
function connect(browser) {
  const waiting = new Map()
  let unread = "", count = 0
  browser.stdio[4].setEncoding("utf8").on("data", text => {
    const messages = (unread + text).split("\0")
    unread = messages.pop()
    for (const message of messages.map(JSON.parse)) waiting.get(message.id)?.(message)
  })

  return (method, params, sessionId) => new Promise((resolve, reject) => {
    waiting.set(++count, ({ result, error }) => error ? reject(Error(error.message)) : resolve(result))
    browser.stdio[3].write(JSON.stringify({ id: count, method, params, sessionId }) + "\0")
  })
}

class Tab {
  constructor(send, origin) { Object.assign(this, { send, origin }) }

  // Calls a function inside the page.
  async run(code, ...values) {
    const expression = `(${code})(...${JSON.stringify(values)})`
    const { result, exceptionDetails } =
      await this.send("Runtime.evaluate", { expression, awaitPromise: true, returnByValue: true })
    if (exceptionDetails) throw Error(result.description)
    return result.value
  }

  async until(condition, ...values) {
    for (let tries = 0; tries < 1200; tries++) {
      const found = await this.run(condition, ...values)
      if (found) return found
      await sleep(50)
    }

    throw Error(`this never came true: ${condition} ${values}`)
  }

  shows(text) { return this.until(text => document.body.innerText.includes(text), text) }

  frames() {
    return this.run(async () => { for (const _ of [1, 2, 3]) await new Promise(requestAnimationFrame) })
  }

  // This runs in each page that's visited from now on, before the game does.
  spy(code) { return this.send("Page.addScriptToEvaluateOnNewDocument", { source: `(${code})()` }) }

  async visit(address) {
    await this.run(() => { window.isLeft = true })
    await this.send("Page.navigate", { url: this.origin + address })
    await this.until(() => !window.isLeft && document.querySelector(".bar") !== null)
  }

  forget() { return this.run(() => localStorage.clear()) }

  setFont(pixels) { return this.send("Page.setFontSizes", { fontSizes: { standard: pixels } }) }

  setTouch(enabled) { return this.send("Emulation.setTouchEmulationEnabled", { enabled }) }

  setMotion(isOn) {
    const value = isOn ? "no-preference" : "reduce"
    return this.send("Emulation.setEmulatedMedia", { features: [{ name: "prefers-reduced-motion", value }] })
  }

  async resize(width, height) {
    await this.send("Emulation.setDeviceMetricsOverride", { width, height, deviceScaleFactor: 1, mobile: false })
    await this.until((width, height) => innerWidth === width && innerHeight === height, width, height)
    await this.frames()
  }

  // Clicks the middle of the last button whose label begins like this, and hits whatever is there.
  async click(label) {
    const { x, y } = await this.until(label => {
      const box = [...document.querySelectorAll("button")]
        .findLast(it => (it.ariaLabel ?? it.innerText).startsWith(label))
        ?.getBoundingClientRect()
      return box && { x: box.x + box.width / 2, y: box.y + box.height / 2 }
    }, label)

    for (const type of ["mousePressed", "mouseReleased"]) {
      await this.send("Input.dispatchMouseEvent", { type, x, y, button: "left", clickCount: 1 })
    }
  }

  async pick(numbers) { for (const number of numbers) await this.click(`Pebble ${number},`) }

  // The bar's buttons ignore a press just after they've changed, so these two pause first.
  async press(label) {
    await this.pause()
    await this.click(label)
  }

  async strike(key) {
    await this.pause()
    for (const type of ["keyDown", "keyUp"]) await this.send("Input.dispatchKeyEvent", { type, key })
  }

  pause() { return this.run(() => new Promise(resolve => setTimeout(resolve, 450))) }
}

// Gives `play` a tab in a browser that has nothing saved.
export async function withTab(play) {
  const server = createServer(serve)
  await new Promise(resolve => server.listen(0, "127.0.0.1", resolve))
  const profile = mkdtempSync(join(tmpdir(), "pebbles-"))
  const browser = spawn(
    process.env.CHROME ?? process.env.CHROME_PATH ?? "chromium",
    ["--headless", "--no-sandbox", "--mute-audio", "--remote-debugging-pipe", `--user-data-dir=${profile}`],
    { stdio: ["ignore", "ignore", "ignore", "pipe", "pipe"], timeout: 600_000 },
  )

  const [closed, send] = [new Promise(resolve => browser.on("close", resolve)), connect(browser)]
  try {
    const { targetId } = await send("Target.createTarget", { url: "about:blank" })
    const { sessionId } = await send("Target.attachToTarget", { targetId, flatten: true })
    const origin = `http://127.0.0.1:${server.address().port}`
    const tab = new Tab((method, params) => send(method, params, sessionId), origin)
    await tab.send("Page.enable")
    await play(tab)
  } finally {
    send("Browser.close")
    await closed
    server.close()
    rmSync(profile, { recursive: true, force: true, maxRetries: 10 })
  }
}
