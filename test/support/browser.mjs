// Opens the built site in Chromium, on the real clock.
import { spawn } from "node:child_process"
import { once } from "node:events"
import { mkdtempSync, readFile, rmSync } from "node:fs"
import { createServer } from "node:http"
import { tmpdir } from "node:os"
import { extname, join } from "node:path"
import { setTimeout as sleep } from "node:timers/promises"

const types = { ".html": "text/html", ".css": "text/css", ".js": "text/javascript" }

// Where a letter or a digit is on a US keyboard.
const codeOf = (key) => (/\d/.test(key) ? `Digit${key}` : `Key${key.toUpperCase()}`)

// Each reply takes `network.delay` milliseconds, and waits for the promise `network.held`. None
// comes while `network.isDown`.
function serve(site, network) {
  return createServer(async (request, response) => {
    if (network.isDown) return response.destroy()
    await Promise.all([sleep(network.delay), network.held])
    const { pathname } = new URL(request.url, "http://127.0.0.1")
    const folder = pathname === "/tap.js" ? import.meta.dirname : site
    const file = join(folder, pathname === "/" ? "index.html" : pathname)
    readFile(file, (error, body) => {
      response.writeHead(error ? 404 : 200, { "content-type": types[extname(file)] ?? "" })
      response.end(body)
    })
  }).listen(0, "127.0.0.1")
}

// Returns a function that sends a DevTools command, and waits for its result.
function connect(chromium) {
  const waiting = []
  let unread = ""
  chromium.stdio[4].on("data", (data) => {
    const messages = (unread + data).split("\0")
    unread = messages.pop()
    for (const message of messages.map((text) => JSON.parse(text))) waiting[message.id]?.(message)
  })

  return (method, params, sessionId) =>
    new Promise((resolve, reject) => {
      const id = waiting.push(({ result, error }) => (error ? reject(error) : resolve(result))) - 1
      chromium.stdio[3].write(JSON.stringify({ id, method, params, sessionId }) + "\0")
    })
}

// Runs `prepare` in the page before the site's own code, and then calls `steps` with the page.
export async function withPage(site, prepare, steps, timeout = 180_000) {
  const network = { delay: 0, held: null, isDown: false }
  const server = serve(site, network)
  const profile = mkdtempSync(join(tmpdir(), "tape-"))
  const chromium = spawn(
    process.env.CHROME_PATH ?? "chromium",
    ["--headless", "--no-sandbox", "--remote-debugging-pipe", `--user-data-dir=${profile}`],
    { stdio: ["ignore", "ignore", "pipe", "pipe", "pipe"], timeout },
  )
  // Chromium's helpers outlive it, and still write to the profile. They share its stderr, so with
  // that on a pipe, "close" waits for the last of them.
  chromium.stderr.resume()
  const closed = once(chromium, "close")

  const call = connect(chromium)
  let closeTab = async () => {}

  try {
    const { targetId } = await call("Target.createTarget", { url: "about:blank" })
    closeTab = () => call("Target.closeTarget", { targetId })
    const { sessionId } = await call("Target.attachToTarget", { targetId, flatten: true })
    const send = (method, params) => call(method, params, sessionId)
    const sendKey = (type, key, overrides) =>
      send("Input.dispatchKeyEvent", { type, key, code: codeOf(key), ...overrides })
    await call("Browser.setDownloadBehavior", { behavior: "allow", downloadPath: profile })
    await send("Page.enable")
    await send("Page.addScriptToEvaluateOnNewDocument", { source: `(${prepare})()` })
    await send("Page.navigate", { url: `http://127.0.0.1:${server.address().port}/` })
    const run = async (code) => {
      const expression = `(${code})()`
      const options = { expression, returnByValue: true, awaitPromise: true }
      const { result } = await send("Runtime.evaluate", options)
      return result.value
    }
    await steps({
      profile,
      network,
      run,
      async eventually(what, condition) {
        for (let tries = 0; tries < 600; tries++) {
          if (await run(condition)) return console.log(`ok: ${what}`)
          await sleep(50)
        }
        throw new Error(`It never happened that ${what}.`)
      },
      async clickAt(x, y) {
        for (const type of ["mousePressed", "mouseReleased"]) {
          await send("Input.dispatchMouseEvent", { type, x, y, button: "left", clickCount: 1 })
        }
      },
      slowDown: (rate) => send("Emulation.setCPUThrottlingRate", { rate }),
      async useTouchScreen(width, height) {
        await send("Emulation.setTouchEmulationEnabled", { enabled: true, maxTouchPoints: 5 })
        const screen = { width, height, deviceScaleFactor: 1, mobile: true }
        await send("Emulation.setDeviceMetricsOverride", screen)
      },
      // `change` is Start, Move or End, and `finger` is a number.
      touch: (change, finger, { x, y }) => send("Input.dispatchTouchEvent",
        { type: `touch${change}`, touchPoints: [{ id: finger, x, y }] }),
      async setHidden(isHidden) {
        const { windowId } = await call("Browser.getWindowForTarget", { targetId })
        const bounds = { windowState: isHidden ? "minimized" : "normal" }
        await call("Browser.setWindowBounds", { windowId, bounds })
      },
      hold: (key) => sendKey("keyDown", key),
      // The release doesn't wait for a busy page to take the press, or the note would be held.
      press: (key, overrides) =>
        Promise.all(["keyDown", "keyUp"].map((type) => sendKey(type, key, overrides))),
    })
  } finally {
    // A page with an unsaved take asks before it's left, and Chromium would wait for an answer.
    await Promise.race([closeTab().catch(() => {}), closed])

    // On SIGTERM, Chromium would leave a temporary folder of its own behind.
    chromium.kill("SIGINT")
    await closed
    server.close()
    rmSync(profile, { recursive: true, force: true })
  }
}
