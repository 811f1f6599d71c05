// Opens the built site in Chromium, by its DevTools protocol.
import { spawn } from "node:child_process"
import { once } from "node:events"
import { mkdtemp, readFile, rm } from "node:fs/promises"
import { createServer } from "node:http"
import { tmpdir } from "node:os"
import { extname, join } from "node:path"

const contentTypes = { ".html": "text/html", ".js": "text/javascript", ".svg": "image/svg+xml" }

async function serve(request, response) {
  const file = join(process.env.SITE, request.url === "/" ? "index.html" : request.url)
  const body = await readFile(file).catch(() => null)
  response.writeHead(body ? 200 : 404, { "content-type": contentTypes[extname(file)] ?? "text/plain" })
  response.end(body)
}

// Gives a function that sends a command, and waits for its answer.
function connect(browser) {
  const waiting = []
  let unread = ""
  browser.stdio[4].setEncoding("utf8").on("data", text => {
    const messages = (unread + text).split("\0")
    unread = messages.pop()
    for (const message of messages.map(one => JSON.parse(one))) waiting[message.id]?.(message)
  })

  return (method, params = {}, sessionId) => new Promise((resolve, reject) => {
    const id = waiting.push(({ result, error }) => error ? reject(new Error(error.message)) : resolve(result)) - 1
    browser.stdio[3].write(JSON.stringify({ id, method, params, sessionId }) + "\0")
  })
}

// Calls `use` with a tab that shows the site, and then closes everything.
export async function withTab(use) {
  const server = createServer(serve).listen(0, "127.0.0.1")
  await once(server, "listening")
  const profile = await mkdtemp(join(tmpdir(), "night-market-"))
  const browser = spawn(
    process.env.CHROME ?? process.env.CHROME_PATH ?? "chromium",
    ["--headless", "--no-sandbox", "--remote-debugging-pipe", `--user-data-dir=${profile}`],
    { stdio: ["ignore", "ignore", "ignore", "pipe", "pipe"], timeout: 300_000 },
  )
  const exit = once(browser, "exit")
  const sendToBrowser = connect(browser)

  async function run() {
    const { targetId } = await sendToBrowser("Target.createTarget", { url: "about:blank" })
    const { sessionId } = await sendToBrowser("Target.attachToTarget", { targetId, flatten: true })
    const send = (method, params) => sendToBrowser(method, params, sessionId)

    // Runs a function in the page, where it can use nothing from this program but its arguments.
    async function evaluate(code, ...values) {
      const expression = `(${code})(...${JSON.stringify(values)})`
      const answer = await send("Runtime.evaluate", { expression, awaitPromise: true, returnByValue: true })
      if (answer.exceptionDetails) throw new Error(answer.result.description)
      return answer.result.value
    }

    await send("Page.navigate", { url: `http://127.0.0.1:${server.address().port}/` })
    while (!await evaluate(() => document.querySelector("#map") !== null));
    await use({ send, evaluate })
  }

  try {
    await Promise.race([run(), exit.then(() => { throw new Error("Chromium stopped early") })])
  } finally {
    sendToBrowser("Browser.close")
    await exit
    server.close()
    await rm(profile, { recursive: true, force: true, maxRetries: 15 })
  }
}
