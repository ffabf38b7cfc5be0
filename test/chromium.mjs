// Plays the built site in Chromium, as on a phone. It's for zooming, which test_tabs can't hold.
import { spawn } from "node:child_process"
import { once } from "node:events"
import fs from "node:fs"
import http from "node:http"
import os from "node:os"
import path from "node:path"
import { setTimeout as sleep } from "node:timers/promises"

export { sleep }

const types = { ".html": "text/html", ".js": "text/javascript", ".svg": "image/svg+xml" }

// A number from `low` up to `high`. They're the same on every run.
let seed = 1
export function draw(low, high) {
  seed = seed * 48271 % 2147483647
  return low + Math.floor(seed / 2147483647 * (high - low))
}

export function distance(spot, box) {
  return Math.hypot(
    Math.max(box.x - spot.x, 0, spot.x - box.x - box.width),
    Math.max(box.y - spot.y, 0, spot.y - box.y - box.height),
  )
}

function serve(request, response) {
  const name = request.url.split("?")[0].replace(/\/$/, "/index.html")
  fs.readFile(path.join(process.env.SITE, name), (error, body) => {
    response.writeHead(error ? 404 : 200, { "content-type": types[path.extname(name)] ?? "text/plain" })
    response.end(body)
  })
}

// Gives a function that sends a DevTools command, and waits for its result.
function connect(chromium) {
  const waiting = new Map()
  let count = 0, unread = ""
  chromium.stdio[4].on("data", bytes => {
    const replies = (unread + bytes).split("\0")
    unread = replies.pop()
    for (const reply of replies.map(text => JSON.parse(text))) waiting.get(reply.id)?.(reply)
  })

  return (method, params, sessionId) => new Promise((resolve, reject) => {
    waiting.set(++count, reply => reply.error ? reject(new Error(reply.error.message)) : resolve(reply.result))
    chromium.stdio[3].write(JSON.stringify({ id: count, method, params, sessionId }) + "\0")
  })
}

// Calls `play` with a function that opens an address, on a phone whose storage is empty.
export async function withPhones(play) {
  const server = http.createServer(serve).listen(0, "127.0.0.1")
  const profile = fs.mkdtempSync(path.join(os.tmpdir(), "nest-"))
  const chromium = spawn(
    process.env.CHROME_PATH ?? "chromium",
    ["--headless", "--no-sandbox", "--remote-debugging-pipe", `--user-data-dir=${profile}`],
    { stdio: ["ignore", "ignore", "ignore", "pipe", "pipe"] },
  )
  const send = connect(chromium)
  try {
    await play(async (address, width, height) => {
      const { browserContextId } = await send("Target.createBrowserContext")
      const { targetId } = await send("Target.createTarget", { url: "about:blank", browserContextId })
      const { sessionId } = await send("Target.attachToTarget", { targetId, flatten: true })
      const phone = new Phone((method, params) => send(method, params, sessionId))
      await phone.send("Emulation.setTouchEmulationEnabled", { enabled: true, maxTouchPoints: 5 })
      await phone.send("Emulation.setEmulatedMedia", { features: [{ name: "prefers-reduced-motion", value: "reduce" }] })
      await phone.resize(width, height)
      await phone.send("Page.navigate", { url: `http://127.0.0.1:${server.address().port}${address}` })
      await phone.until(() => document.querySelector(".stick") !== null && location.search === "")
      return phone
    })
  } finally {
    send("Browser.close")
    await once(chromium, "exit")
    server.close()
    fs.rmSync(profile, { recursive: true, force: true, maxRetries: 5 })
  }
}

// Points and boxes are in pixels of the screen, whatever the zoom.
class Phone {
  constructor(send) { this.send = send }

  close() { return this.send("Page.close") }

  // Runs a function in the page.
  async run(code, ...values) {
    const expression = `(${code})(...${JSON.stringify(values)})`
    const reply = await this.send("Runtime.evaluate", { expression, awaitPromise: true, returnByValue: true })
    if (reply.exceptionDetails) throw new Error(`${reply.result.description}, given ${values}`)
    return reply.result.value
  }

  async until(condition, ...values) {
    for (let tries = 0; tries < 600; tries++) {
      if (await this.run(condition, ...values)) return
      await sleep(50)
    }
    throw new Error(`this never came true: ${condition}, given ${values}`)
  }

  async settle() {
    for (let frame = 0; frame < 3; frame++) await this.run(() => new Promise(requestAnimationFrame))
  }

  async resize(width, height) {
    Object.assign(this, { width, height })
    await this.send("Emulation.setDeviceMetricsOverride", { width, height, deviceScaleFactor: 1, mobile: true })
    await this.settle()
  }

  async zoom(pageScaleFactor) {
    await this.send("Emulation.setPageScaleFactor", { pageScaleFactor })
    await this.settle()
  }

  // Which part of the page is on the screen.
  view() {
    return this.run(() => ({ x: visualViewport.pageLeft, y: visualViewport.pageTop, zoom: visualViewport.scale }))
  }

  // Scrolls and pans by this much of the screen, or as far as the page goes.
  async pan(right, down) {
    await this.run((right, down) => {
      const { pageLeft, pageTop, width, height, scale } = visualViewport
      const page = document.documentElement
      const left = Math.max(0, Math.min(pageLeft + right / scale, page.scrollWidth - width))
      const top = Math.max(0, Math.min(pageTop + down / scale, page.scrollHeight - height))
      const frame = page.appendChild(document.createElement("div"))
      frame.style = `position: absolute; left: ${left}px; top: ${top}px; width: ${width}px; height: ${height}px`
      frame.scrollIntoView({ block: "start", inline: "start" })
      frame.remove()
    }, right, down)
    await this.settle()
  }

  box(selector) {
    return this.run(selector => {
      const { x, y, width, height } = document.querySelector(selector).getBoundingClientRect()
      const { offsetLeft, offsetTop, scale } = visualViewport
      return { x: (x - offsetLeft) * scale, y: (y - offsetTop) * scale, width: width * scale, height: height * scale }
    }, selector)
  }

  async middle(selector) {
    const box = await this.box(selector)
    return { x: box.x + box.width / 2, y: box.y + box.height / 2 }
  }

  async isOnScreen(selector) {
    const { x, y, width, height } = await this.box(selector)
    return x >= 0 && y >= 0 && x + width <= this.width && y + height <= this.height
  }

  text(selector) { return this.run(selector => document.querySelector(selector)?.textContent, selector) }

  // Presses controls by their labels, with no finger and no scrolling.
  async press(...labels) {
    for (const label of labels) {
      await this.run(label => {
        [...document.querySelectorAll("button, label, [role=button]")]
          .find(control => (control.ariaLabel ?? control.textContent) === label)
          .dispatchEvent(new MouseEvent("click", { bubbles: true, cancelable: true }))
      }, label)
      await this.settle()
    }
  }

  async escape() {
    for (const type of ["keyDown", "keyUp"]) {
      await this.send("Input.dispatchKeyEvent", { type, key: "Escape", windowsVirtualKeyCode: 27 })
    }
    await this.settle()
  }

  // DevTools takes a touch in the page's own pixels, counted from the screen's corner.
  async touch(type, points) {
    const { zoom } = await this.view()
    const touchPoints = points.map(({ x, y }, id) => ({ x: x / zoom, y: y / zoom, id }))
    await this.send("Input.dispatchTouchEvent", { type, touchPoints })
  }

  async tap(point) {
    await this.touch("touchStart", [point])
    await this.touch("touchEnd", [])
    await this.settle()
  }

  // Each finger slides from one point to another, and rests there so that nothing is flung.
  async slide(...fingers) {
    const at = share => fingers.map(([from, to]) => ({ x: from.x + (to.x - from.x) * share, y: from.y + (to.y - from.y) * share }))
    for (let down = 1; down <= fingers.length; down++) await this.touch("touchStart", at(0).slice(0, down))
    for (let step = 1; step <= 8; step++) await this.touch("touchMove", at(step / 8))
    await sleep(150)
    await this.touch("touchEnd", [])
    await this.settle()
  }
}
