// Drives the built site in Chromium, through DevTools. It's for what a page test can't do: restart
// the graphics, leave the page pinched, or tap with a wide fingertip.
import { spawn } from "node:child_process"
import { once } from "node:events"
import { mkdtemp, readFile, rm } from "node:fs/promises"
import { createServer } from "node:http"
import { tmpdir } from "node:os"
import { extname, join } from "node:path"
import { setTimeout as sleep } from "node:timers/promises"

const types = { ".html": "text/html", ".js": "text/javascript", ".css": "text/css" }

// A tap that follows another sooner than this is half of a double tap. That zooms the picture, and
// a Stet page drops it if a new control has taken the place of the first, as the next Show me does.
const doubleTapMs = 500

// Asks until the answer is truthy, and returns it.
export async function until(what, ask, seconds = 60) {
  const deadline = Date.now() + seconds * 1000
  for (;;) {
    const answer = await ask()
    if (answer) return answer
    if (Date.now() > deadline) throw new Error(`${seconds} s went by without this: ${what}`)
    await sleep(50)
  }
}

// Serves the site and starts a browser, for as long as `use` runs.
export async function withChromium(flags, use) {
  const server = createServer(async (request, response) => {
    const file = join(process.env.SITE, request.url === "/" ? "index.html" : request.url)
    const body = await readFile(file).catch(() => null)
    response.writeHead(body ? 200 : 404, { "content-type": types[extname(file)] ?? "" }).end(body)
  }).listen(0, "127.0.0.1")
  await once(server, "listening")
  const profile = await mkdtemp(join(tmpdir(), "three-eggs-"))
  const sandbox = process.env.STET_NO_BROWSER_SANDBOX ? ["--no-sandbox"] : []
  const chromium = spawn(
    process.env.CHROME_PATH ?? "chromium",
    ["--headless", "--remote-debugging-pipe", `--user-data-dir=${profile}`, ...sandbox, ...flags],
    { stdio: ["ignore", "ignore", "ignore", "pipe", "pipe"], timeout: 600_000 },
  )
  const exit = once(chromium, "exit")
  const send = connect(chromium)
  try {
    await use(new Tab(send, await attach(send), `http://127.0.0.1:${server.address().port}/`))
  } finally {
    send("Browser.close")
    await exit
    server.close()
    await rm(profile, { recursive: true, force: true, maxRetries: 5 })
  }
}

// Each message on the pipe is JSON, and ends with a zero byte.
function connect(chromium) {
  const waiting = new Map()
  let sent = 0, unread = ""
  chromium.stdio[4].setEncoding("utf8").on("data", text => {
    const messages = (unread + text).split("\0")
    unread = messages.pop()
    for (const reply of messages.map(message => JSON.parse(message))) waiting.get(reply.id)?.(reply)
  })

  return (method, params, sessionId) => new Promise((resolve, reject) => {
    waiting.set(++sent, ({ result, error }) => error ? reject(new Error(error.message)) : resolve(result))
    chromium.stdio[3].write(JSON.stringify({ id: sent, method, params, sessionId }) + "\0")
  })
}

async function attach(send) {
  const { targetId } = await send("Target.createTarget", { url: "about:blank" })
  return (await send("Target.attachToTarget", { targetId, flatten: true })).sessionId
}

class Tab {
  constructor(send, session, address) {
    this.tellBrowser = send
    this.tell = (method, params) => send(method, params, session)
    this.address = address
    this.readyToTap = Promise.resolve()
  }

  // Opens the first village, paused at "The square is blank."
  async visit(width, height, { isPhone = true } = {}) {
    await this.tell("Emulation.setDeviceMetricsOverride", { width, height, deviceScaleFactor: 1, mobile: isPhone })
    await this.tell("Emulation.setTouchEmulationEnabled", { enabled: isPhone })
    await this.tell("Emulation.setEmulatedMedia", { features: [{ name: "prefers-reduced-motion", value: "reduce" }] })
    await this.tell("Page.navigate", { url: "about:blank" })
    await this.tell("Page.navigate", { url: this.address })
    await until("the page loads", () => this.run(() => document.fonts.size > 0))
    await this.frames()
  }

  // Calls a function in the page.
  async run(code, ...values) {
    const expression = `(${code})(...${JSON.stringify(values)})`
    const { result, exceptionDetails } =
      await this.tell("Runtime.evaluate", { expression, awaitPromise: true, returnByValue: true })
    if (exceptionDetails) throw new Error(result.description)
    return result.value
  }

  // Lets the page see what has changed, and draw its answer.
  frames() {
    return this.run(async () => { for (let n = 0; n < 4; n++) await new Promise(requestAnimationFrame) })
  }

  text(selector) {
    return this.run(selector => document.querySelector(selector)?.textContent ?? null, selector)
  }

  // Presses buttons by their labels, wherever they are, and scrolls nothing.
  press(...labels) {
    return this.run(labels => {
      const buttons = [...document.querySelectorAll("button")]
      for (const label of labels) buttons.find(button => (button.ariaLabel ?? button.textContent) === label).click()
    }, labels)
  }

  // Whether the village is paused, as it is once the last scene that was asked for has finished.
  isAtRest() {
    return this.run(() => document.querySelector("[aria-label=Play]") !== null)
  }

  // Presses Next, and lets the last scene finish, at 5x.
  async next(times) {
    await this.press("5x", ...Array(times).fill("Next"))
    await until("the scene ends", () => this.isAtRest())
    await this.frames()
  }

  // What's showing of the page, which is less than the window once it has been pinched.
  screen() {
    return this.run(() => {
      const { offsetLeft: left, offsetTop: top, width, height } = visualViewport
      return { left, top, right: left + width, bottom: top + height }
    })
  }

  box(selector) {
    return this.run(selector => document.querySelector(selector).getBoundingClientRect().toJSON(), selector)
  }

  // Where a point of the village's plan is in the window.
  async spot(x, y) {
    const { left, top, width } = await this.box("#village")
    return { x: left + x * width / 1200, y: top + y * width / 1200 }
  }

  // Always a single tap, however fast the machine is.
  async tap({ x, y }, fingerWidth = 1) {
    await this.readyToTap
    const { left, top } = await this.screen()
    const finger = { x: x - left, y: y - top, radiusX: fingerWidth / 2, radiusY: fingerWidth / 2 }
    await this.tell("Input.dispatchTouchEvent", { type: "touchStart", touchPoints: [finger] })
    await this.tell("Input.dispatchTouchEvent", { type: "touchEnd", touchPoints: [] })
    await this.frames()
    this.readyToTap = sleep(doubleTapMs)
  }
}
