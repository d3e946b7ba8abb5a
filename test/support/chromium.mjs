// Drives the built page in Chromium, for what Stet's page tests can't give it, such as a finger's
// width or forced colors. It needs nothing but node.
import { spawn } from "node:child_process"
import { once } from "node:events"
import { mkdtemp, readFile, rm } from "node:fs/promises"
import { createServer } from "node:http"
import { tmpdir } from "node:os"
import { extname, join } from "node:path"

const types = { ".html": "text/html", ".js": "text/javascript", ".css": "text/css" }

async function serve(request, response) {
  const { pathname } = new URL(request.url, "http://127.0.0.1")
  const file = join(process.env.SITE, pathname === "/" ? "index.html" : pathname)
  const body = await readFile(file).catch(() => null)
  response.writeHead(body ? 200 : 404, { "content-type": types[extname(file)] ?? "text/plain" })
  response.end(body)
}

// Returns a function that sends a command of the DevTools protocol, and waits for its answer.
function connect(browser) {
  const waiting = new Map()
  let count = 0, unread = ""
  browser.stdio[4].setEncoding("utf8").on("data", chunk => {
    const messages = (unread + chunk).split("\0")
    unread = messages.pop()
    for (const message of messages.map(text => JSON.parse(text))) waiting.get(message.id)?.(message)
  })

  return (method, params = {}, sessionId) => new Promise((resolve, reject) => {
    waiting.set(++count, ({ result, error }) => error ? reject(Error(error.message)) : resolve(result))
    browser.stdio[3].write(JSON.stringify({ id: count, method, params, sessionId }) + "\0")
  })
}

// Runs each test in turn, and exits with 1 if any fails.
export async function run(tests) {
  const server = createServer(serve).listen(0, "127.0.0.1")
  const profile = await mkdtemp(join(tmpdir(), "strips-"))
  const flags = ["--headless", "--remote-debugging-pipe", `--user-data-dir=${profile}`]

  // Chromium can't start its sandbox as root. All that it loads is this page.
  if (process.getuid() === 0) flags.push("--no-sandbox")
  const stdio = ["ignore", "ignore", "ignore", "pipe", "pipe"]
  const browser = spawn(process.env.CHROME_PATH ?? process.env.CHROME ?? "chromium", flags, { stdio })
  const send = connect(browser)
  const exit = once(browser, "exit").finally(() => server.close())

  for (const [title, test] of Object.entries(tests)) {
    const { browserContextId } = await send("Target.createBrowserContext")
    const { targetId } = await send("Target.createTarget", { url: "about:blank", browserContextId })
    const { sessionId } = await send("Target.attachToTarget", { targetId, flatten: true })
    try {
      await test(new Tab((method, params) => send(method, params, sessionId), server.address().port))
      console.log(`passed: ${title}`)
    } catch (error) {
      console.log(`FAILED: ${title}\n${error.stack}`)
      process.exitCode = 1
    }

    await send("Target.disposeBrowserContext", { browserContextId })
  }

  send("Browser.close")
  await exit
  await rm(profile, { recursive: true, force: true, maxRetries: 5 })
}

// Points and boxes are in pixels, from the window's top left corner.
class Tab {
  constructor(send, port) {
    this.send = send
    this.origin = `http://127.0.0.1:${port}`
  }

  // Calls a function in the page.
  async ask(question, ...values) {
    const expression = `(${question})(...${JSON.stringify(values)})`
    const answer = await this.send("Runtime.evaluate", { expression, awaitPromise: true, returnByValue: true })
    if (answer.exceptionDetails) throw Error(answer.exceptionDetails.exception.description)
    return answer.result.value
  }

  // The page measures its canvas in one frame, and has moved its buttons by the next.
  settle() {
    return this.ask(() => new Promise(done => requestAnimationFrame(() => requestAnimationFrame(done))))
  }

  async resize(width, height, { touch, scale = 1 }) {
    await this.send("Emulation.setDeviceMetricsOverride", { width, height, deviceScaleFactor: scale, mobile: touch })
    await this.send("Emulation.setTouchEmulationEnabled", { enabled: touch })
    await this.settle()
  }

  // Opens a field with nothing saved.
  async open(field) {
    await this.send("Storage.clearDataForOrigin", { origin: this.origin, storageTypes: "local_storage" })
    await this.send("Page.navigate", { url: `${this.origin}/?field=${field}` })
    await this.ask(async () => {
      while (!document.querySelector(".edge")) await new Promise(requestAnimationFrame)
    })
    await this.settle()
  }

  texts(selector) {
    return this.ask(all => [...document.querySelectorAll(all)].map(one => one.textContent), selector)
  }

  async strips() { return (await this.texts(".ticket .strip")).filter(name => name) }

  box(selector) {
    return this.ask(one => document.querySelector(one).getBoundingClientRect().toJSON(), selector)
  }

  // The field's sides, which its edges' buttons are hung from, and the width of a cell.
  async field(columns) {
    const sides = await this.ask(() => {
      const stage = document.querySelector(".stage").getBoundingClientRect()
      const at = (edge, side) => stage[side] + parseFloat(document.querySelector(edge).style[side])
      return {
        left: at(".west", "left"),
        top: at(".north", "top"),
        right: at(".east", "left"),
        bottom: at(".south", "top"),
      }
    })
    return { ...sides, cell: (sides.right - sides.left) / columns }
  }

  // Puts a finger of radius 16 on the first point, slides it through the others, and lifts it.
  async touch(...points) {
    for (const [index, point] of points.entries()) {
      const touchPoints = [{ ...point, radiusX: 16, radiusY: 16 }]
      await this.send("Input.dispatchTouchEvent", { type: index ? "touchMove" : "touchStart", touchPoints })
    }

    await this.send("Input.dispatchTouchEvent", { type: "touchEnd", touchPoints: [] })
    await this.settle()
  }

  // Clicks the middle of a box, and leaves the mouse there.
  async click({ x, y, width, height }) {
    const click = { x: x + width / 2, y: y + height / 2, button: "left", clickCount: 1 }
    for (const type of ["mousePressed", "mouseReleased"]) {
      await this.send("Input.dispatchMouseEvent", { type, ...click })
    }

    await this.settle()
  }

  // Clicks the button that has just these words on it.
  async press(label) {
    await this.click(await this.ask(words => {
      const button = [...document.querySelectorAll("button")].find(one => one.textContent === words)
      if (!button) throw Error(`no button says ${words}`)
      return button.getBoundingClientRect().toJSON()
    }, label))
  }

  async press_ticket(number) { await this.click(await this.box(`li:nth-child(${number}) .ticket`)) }

  edge_button(edge) { return this.box(`.edge.${edge}`) }

  // Clicks the buttons of these edges in turn.
  async cut(...edges) {
    for (const edge of edges) await this.click(await this.edge_button(edge))
  }

  async tap_edge(edge) {
    const { x, y, width, height } = await this.edge_button(edge)
    await this.touch({ x: x + width / 2, y: y + height / 2 })
  }
}
