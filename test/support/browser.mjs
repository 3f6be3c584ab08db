// Drives Chromium, by its DevTools protocol. A script that imports this is skipped if there's none.
import assert from "node:assert/strict"
import { spawn, spawnSync } from "node:child_process"
import { once } from "node:events"
import { writeFileSync } from "node:fs"
import { eventually, password } from "./server.mjs"

const { env } = process

const chromiumPath = [env.CHROME, env.CHROME_PATH, "chromium", "chromium-browser", "google-chrome"]
  .find(path => path && spawnSync(path, ["--version"]).status === 0)
if (!chromiumPath) {
  writeFileSync(env.SKIP_FILE, "Chromium wasn't found")
  process.exit(0)
}

const awaited = []
let chromium, sessionId

// Runs `steps` while a tab is open. Chromium stops by itself if they hang.
export async function withTab(steps) {
  const flags = ["--headless", "--remote-debugging-pipe", "--user-data-dir=browser"]
  if (env.STET_NO_BROWSER_SANDBOX === "1") flags.push("--no-sandbox")
  chromium = spawn(chromiumPath, flags, {
    stdio: ["ignore", "ignore", "inherit", "pipe", "pipe"],
    timeout: 300_000,
  })
  const exit = once(chromium, "exit")

  let unread = ""
  chromium.stdio[4].setEncoding("utf8").on("data", chunk => {
    const messages = (unread + chunk).split("\0")
    unread = messages.pop()
    for (const message of messages.map(text => JSON.parse(text))) awaited[message.id]?.(message)
  })

  try {
    const { targetId } = await command("Target.createTarget", { url: "about:blank" })
    sessionId = (await command("Target.attachToTarget", { targetId, flatten: true })).sessionId
    const screen = { width: 1280, height: 1000, deviceScaleFactor: 1, mobile: false }
    await command("Emulation.setDeviceMetricsOverride", screen)
    await steps()
  } finally {
    chromium.kill()
    await exit
  }
}

export async function command(method, params = {}) {
  chromium.stdio[3].write(JSON.stringify({ id: awaited.length, sessionId, method, params }) + "\0")
  const { result, error } = await new Promise(resolve => awaited.push(resolve))
  if (error) throw new Error(`${method}: ${error.message}`)
  return result
}

export const visit = path => command("Page.navigate", { url: new URL(path, env.URL).href })

export async function inPage(step, ...args) {
  const expression = `(${step})(...${JSON.stringify(args)})`
  const { result, exceptionDetails } =
    await command("Runtime.evaluate", { expression, awaitPromise: true, returnByValue: true })
  if (exceptionDetails) throw new Error(exceptionDetails.exception.description)
  return result.value
}

// A step for `inPage`. The server draws the first screen, and a press may not count until the
// page's script has taken that over. Its forms then say `novalidate`.
export function submit(values) {
  let field
  for (const [selector, value] of Object.entries(values)) {
    field = document.querySelector(`main form[novalidate] ${selector}`)
    field.value = value
    field.dispatchEvent(new Event("input", { bubbles: true }))
  }
  field.form.requestSubmit()
}

export const texts = selector =>
  inPage(it => [...document.querySelectorAll(it)].map(element => element.textContent), selector)

export const press = selector => inPage(it => document.querySelector(it).click(), selector)

export const waitFor = selector =>
  eventually(async () => assert.ok((await texts(selector)).length > 0, `there's no ${selector}`))

// A press may not count until the page's script has taken over.
export const pressFor = (button, shown) => eventually(async () => {
  if (await inPage(it => document.querySelector(it) !== null, shown)) return
  await press(button)
  throw new Error(`${button} didn't show ${shown}`)
})

// Signs the tab in, in place of whoever was, and leaves it at `path`.
export async function signInTab(who, path = "/") {
  await command("Network.clearBrowserCookies")
  await visit(path)
  const login = { "[name=email]": `${who}@example.com`, "[name=password]": password }
  await eventually(() => inPage(submit, login))
  await waitFor(".shell > main")
}
