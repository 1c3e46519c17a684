// Opens the built site in Chromium, and drives it by the DevTools protocol.
import { spawn } from "node:child_process"
import { once } from "node:events"
import { mkdtemp, readFile, rm } from "node:fs/promises"
import { createServer } from "node:http"
import { tmpdir } from "node:os"
import { extname, join } from "node:path"
import { setTimeout as sleep } from "node:timers/promises"

const longestRunMs = 10 * 60_000
const longestWaitMs = 60_000
const contentTypes = { ".html": "text/html", ".js": "text/javascript", ".css": "text/css" }

async function serveSite() {
  const server = createServer(async (request, response) => {
    const { pathname } = new URL(request.url, "http://localhost")
    const path = join(process.env.SITE, pathname === "/" ? "index.html" : pathname)
    const body = await readFile(path).catch(() => null)
    response.writeHead(body ? 200 : 404, { "content-type": contentTypes[extname(path)] ?? "" })
    response.end(body)
  })

  await once(server.listen(0, "127.0.0.1"), "listening")
  return server
}

// Returns a function that sends a command and waits for its answer.
function connect(chromium) {
  const waiting = new Map()
  let lastId = 0, unread = ""
  chromium.stdio[4].setEncoding("utf8").on("data", text => {
    const messages = (unread + text).split("\0")
    unread = messages.pop()
    for (const answer of messages.map(message => JSON.parse(message))) {
      waiting.get(answer.id)?.(answer)
      waiting.delete(answer.id)
    }
  })

  chromium.on("exit", () => waiting.forEach(settle => settle({ error: { message: "it quit" } })))

  return async (method, params, sessionId) => {
    const id = ++lastId
    chromium.stdio[3].write(JSON.stringify({ id, method, params, sessionId }) + "\0")
    const { result, error } = await new Promise(settle => waiting.set(id, settle))
    if (error) throw new Error(`Chromium failed at ${method}: ${error.message}`)
    return result
  }
}

function tabOf(send) {
  // Calls a function in the page. It can use only its arguments.
  async function run(work, ...args) {
    const expression = `(${work})(...${JSON.stringify(args)})`
    const answer = await send("Runtime.evaluate", { expression, returnByValue: true })
    if (answer.exceptionDetails) throw new Error(answer.exceptionDetails.exception.description)
    return answer.result.value
  }

  async function waitUntil(condition, ...args) {
    const deadline = Date.now() + longestWaitMs
    while (!await run(condition, ...args)) {
      if (Date.now() > deadline) throw new Error(`this never came true: ${condition} of ${args}`)
      await sleep(5)
    }
  }

  async function resize(width, height) {
    const metrics = { width, height, deviceScaleFactor: 1, mobile: false }
    await send("Emulation.setDeviceMetricsOverride", metrics)
    await waitUntil((x, y) => innerWidth === x && innerHeight === y, width, height)
  }

  // These go to the middle of an element, and so meet whatever is in front there.
  async function hover(selector) {
    const box = await run(name => document.querySelector(name).getBoundingClientRect().toJSON(), selector)
    const spot = { x: box.x + box.width / 2, y: box.y + box.height / 2 }
    await send("Input.dispatchMouseEvent", { type: "mouseMoved", ...spot })
    return spot
  }

  async function click(selector) {
    const spot = await hover(selector)
    for (const type of ["mousePressed", "mouseReleased"]) {
      await send("Input.dispatchMouseEvent", { type, ...spot, button: "left", clickCount: 1 })
    }
  }

  const setFontSize = standard => send("Page.setFontSizes", { fontSizes: { standard } })
  return { run, waitUntil, resize, hover, click, setFontSize }
}

export async function withPage(steps) {
  const server = await serveSite()
  const profile = await mkdtemp(join(tmpdir(), "island-"))
  const flags = [
    "--headless",
    "--remote-debugging-pipe",
    `--user-data-dir=${profile}`,
    "--disable-background-networking",
    "--enable-unsafe-webgpu",
    "--enable-features=Vulkan",
    "--use-vulkan=swiftshader",
    "--use-angle=swiftshader",
    "--use-webgpu-adapter=swiftshader",
  ]

  // The page tests go by the same setting.
  if (process.env.STET_NO_BROWSER_SANDBOX === "1") flags.push("--no-sandbox")
  const chromium = spawn(process.env.CHROME_PATH ?? process.env.CHROME ?? "chromium", flags, {
    stdio: ["ignore", "ignore", "ignore", "pipe", "pipe"],
    timeout: longestRunMs,
  })

  const ended = once(chromium, "exit")
  try {
    const sendToBrowser = connect(chromium)
    const { targetId } = await sendToBrowser("Target.createTarget", { url: "about:blank" })
    const { sessionId } = await sendToBrowser("Target.attachToTarget", { targetId, flatten: true })
    const send = (method, params) => sendToBrowser(method, params, sessionId)

    // A GPU in software is too slow to draw the sea.
    const source = "Object.assign(GPURenderPassEncoder.prototype, { draw() {}, drawIndexed() {} })"
    await send("Page.enable")
    await send("Page.addScriptToEvaluateOnNewDocument", { source })
    await send("Page.navigate", { url: `http://127.0.0.1:${server.address().port}/` })
    await steps(tabOf(send))
  } finally {
    chromium.kill()
    await ended
    server.close()
    await rm(profile, { recursive: true, force: true, maxRetries: 10 })
  }
}
