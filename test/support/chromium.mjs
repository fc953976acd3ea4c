// Serves a built site on the loopback address, and opens it in Chromium.
import { spawn } from "node:child_process"
import { once } from "node:events"
import { mkdtemp, readFile, rm } from "node:fs/promises"
import { createServer } from "node:http"
import { tmpdir } from "node:os"
import { extname, join } from "node:path"
import { setTimeout as sleep } from "node:timers/promises"

const types = { ".html": "text/html", ".js": "text/javascript", ".css": "text/css" }
const timeLimit = 240_000

export async function openSite(folder) {
  const server = await serve(folder)
  const profile = await mkdtemp(join(tmpdir(), "matrix-"))
  const browser = spawn(
    process.env.CHROME_PATH ?? "chromium",
    ["--headless", "--no-sandbox", "--remote-debugging-pipe", `--user-data-dir=${profile}`],
    { stdio: ["ignore", "ignore", "ignore", "pipe", "pipe"], timeout: timeLimit },
  )

  const ended = once(browser, "exit")
  const send = connect(browser, ended)
  const url = `http://127.0.0.1:${server.address().port}/`
  const { targetId } = await send("Target.createTarget", { url: "about:blank" })
  const { sessionId } = await send("Target.attachToTarget", { targetId, flatten: true })

  async function run(expression) {
    const options = { expression, awaitPromise: true, returnByValue: true }
    const { result, exceptionDetails } = await send("Runtime.evaluate", options, sessionId)
    if (exceptionDetails) throw new Error(result.description)
    return result.value
  }

  async function close() {
    browser.kill()
    await ended
    server.close()
    await rm(profile, { recursive: true, force: true, maxRetries: 10 })
  }

  await send("Page.navigate", { url }, sessionId)
  while (!await run("document.querySelector('main') !== null")) await sleep(100)
  return { run, close }
}

async function serve(folder) {
  const server = createServer(async (request, response) => {
    const { pathname } = new URL(request.url, "http://site")
    const path = join(folder, pathname === "/" ? "index.html" : pathname)
    const body = await readFile(path).catch(() => null)
    response.writeHead(body ? 200 : 404, { "content-type": types[extname(path)] ?? "text/plain" })
    response.end(body)
  })

  await once(server.listen(0, "127.0.0.1"), "listening")
  return server
}

// Chromium's DevTools protocol is JSON, with a zero byte after each message.
function connect(browser, ended) {
  const waiting = []
  let unread = ""
  browser.stdio[4].setEncoding("utf8").on("data", chunk => {
    const messages = (unread + chunk).split("\0")
    unread = messages.pop()
    for (const message of messages.map(text => JSON.parse(text))) waiting[message.id]?.(message)
  })

  return async (method, params, sessionId) => {
    browser.stdio[3].write(JSON.stringify({ id: waiting.length, method, params, sessionId }) + "\0")
    const reply = await Promise.race([new Promise(resolve => waiting.push(resolve)), ended])
    if (!reply.result) throw new Error(reply.error?.message ?? "Chromium ended before it answered.")
    return reply.result
  }
}
