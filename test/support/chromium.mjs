// Serves the built site on the loopback address, and drives Chromium through its DevTools pipe.
import { spawn } from "node:child_process"
import { once } from "node:events"
import { existsSync, mkdtempSync, readFileSync, rmSync } from "node:fs"
import { createServer } from "node:http"
import { tmpdir } from "node:os"
import { extname, join } from "node:path"

const types = { ".html": "text/html", ".js": "text/javascript", ".svg": "image/svg+xml" }

async function serve(site) {
  const server = createServer((request, response) => {
    const path = new URL(request.url, "http://site").pathname
    const file = join(site, path === "/" ? "index.html" : path)
    if (!existsSync(file)) return response.writeHead(404).end()
    response.writeHead(200, { "content-type": types[extname(file)] }).end(readFileSync(file))
  })
  await once(server.listen(0, "127.0.0.1"), "listening")
  return server
}

function connect(browser) {
  const waiting = new Map()
  let unread = ""
  browser.stdio[4].setEncoding("utf8").on("data", text => {
    const messages = (unread + text).split("\0")
    unread = messages.pop()
    for (const message of messages.map(JSON.parse)) waiting.get(message.id)?.(message)
  })

  return (method, params, sessionId) => new Promise((resolve, reject) => {
    const id = waiting.size + 1
    waiting.set(id, ({ result, error }) => error ? reject(new Error(error.message)) : resolve(result))
    browser.stdio[3].write(JSON.stringify({ id, method, params, sessionId }) + "\0")
  })
}

// Calls `use` with a function that sends a DevTools command to a blank tab, and the site's address.
export async function withTab(site, use) {
  const profile = mkdtempSync(join(tmpdir(), "puppet-"))
  const flags = ["--headless", "--remote-debugging-pipe", `--user-data-dir=${profile}`]

  // Chromium's sandbox won't start for root.
  if (process.getuid() === 0) flags.push("--no-sandbox")
  const program = process.env.CHROME_PATH || process.env.CHROME || "chromium"
  const browser = spawn(program, flags, { stdio: ["ignore", "ignore", "ignore", "pipe", "pipe"] })
  const send = connect(browser)
  const server = await serve(site)

  // Chromium ends too, once its pipe closes.
  setTimeout(() => { throw new Error("this took over four minutes") }, 240_000).unref()
  try {
    const { targetId } = await send("Target.createTarget", { url: "about:blank" })
    const { sessionId } = await send("Target.attachToTarget", { targetId, flatten: true })
    const address = `http://127.0.0.1:${server.address().port}`
    await use((method, params) => send(method, params, sessionId), address)
  } finally {
    send("Browser.close")
    await once(browser, "close")
    server.close()
    rmSync(profile, { recursive: true, force: true, maxRetries: 5 })
  }
}
