#!/usr/bin/env node
// Uploads a photo to the built server from Chromium, and checks the pixels that each screen draws.
// A scene can't do that, since its <img> gets only the site's own files, with no cache or content
// policy. It's skipped if there's no Chromium.
import assert from "node:assert/strict"
import { spawn, spawnSync } from "node:child_process"
import { once } from "node:events"
import { writeFileSync } from "node:fs"
import { setTimeout as sleep } from "node:timers/promises"

const { env } = process
const [email, password] = ["admin@example.com", "a-long-test-password"]

const chromiumPath = [env.CHROME, env.CHROME_PATH, "chromium", "chromium-browser", "google-chrome"]
  .find(path => path && spawnSync(path, ["--version"]).status === 0)
if (!chromiumPath) {
  writeFileSync(env.SKIP_FILE, "Chromium wasn't found")
  process.exit(0)
}

// Both stop by themselves if this script hangs.
const timeout = 120_000
const server = spawn(env.PROGRAM, {
  env: { ...env, ADMIN_EMAIL: email, ADMIN_PASSWORD: password, SMTP: "log" },
  stdio: "inherit",
  timeout,
})
const flags = ["--headless", "--remote-debugging-pipe", "--user-data-dir=browser"]
if (env.STET_NO_BROWSER_SANDBOX === "1") flags.push("--no-sandbox")
const chromium = spawn(chromiumPath, flags, {
  stdio: ["ignore", "ignore", "inherit", "pipe", "pipe"],
  timeout,
})
const exits = [server, chromium].map(child => once(child, "exit"))

// ## Driving Chromium, by its DevTools protocol

const awaited = []
let unread = ""
chromium.stdio[4].setEncoding("utf8").on("data", chunk => {
  const messages = (unread + chunk).split("\0")
  unread = messages.pop()
  for (const message of messages.map(text => JSON.parse(text))) awaited[message.id]?.(message)
})

let sessionId
async function command(method, params = {}) {
  chromium.stdio[3].write(JSON.stringify({ id: awaited.length, sessionId, method, params }) + "\0")
  const { result, error } = await new Promise(resolve => awaited.push(resolve))
  if (error) throw new Error(`${method}: ${error.message}`)
  return result
}

async function openTab() {
  const { targetId } = await command("Target.createTarget", { url: "about:blank" })
  sessionId = (await command("Target.attachToTarget", { targetId, flatten: true })).sessionId
  const screen = { width: 1280, height: 1000, deviceScaleFactor: 1, mobile: false }
  await command("Emulation.setDeviceMetricsOverride", screen)
}

const visit = path => command("Page.navigate", { url: new URL(path, env.URL).href })

async function inPage(step, ...args) {
  const expression = `(${step})(...${JSON.stringify(args)})`
  const { result, exceptionDetails } =
    await command("Runtime.evaluate", { expression, awaitPromise: true, returnByValue: true })
  if (exceptionDetails) throw new Error(exceptionDetails.exception.description)
  return result.value
}

async function eventually(step) {
  for (const deadline = Date.now() + 20_000; ; await sleep(100)) {
    try {
      return await step()
    } catch (error) {
      if (Date.now() > deadline) throw error
    }
  }
}

// ## Steps that run in the page

// The server draws the first screen, and a press may not count until the page's script has taken
// that over. Its forms then say `novalidate`.
function submit(values) {
  let field
  for (const [selector, value] of Object.entries(values)) {
    field = document.querySelector(`main form[novalidate] ${selector}`)
    field.value = value
    field.dispatchEvent(new Event("input", { bubbles: true }))
  }
  field.form.requestSubmit()
}

// The photo is twice as large as the page allows, and has a color on each half.
async function choosePhoto(colors) {
  const canvas = new OffscreenCanvas(2400, 1200)
  const pen = canvas.getContext("2d")
  colors.forEach((color, half) => {
    pen.fillStyle = color
    pen.fillRect(half * 1200, 0, 1200, 1200)
  })
  const chosen = new DataTransfer()
  chosen.items.add(new File([await canvas.convertToBlob()], "lamp.png", { type: "image/png" }))
  const input = document.querySelector(".photo-picker input[type=file]")
  input.files = chosen.files
  input.dispatchEvent(new Event("change", { bubbles: true }))
}

// Returns the picture's own size, and what the screenshot has in the middle of each half of it.
async function inspect(selector, screenshot) {
  const image = document.querySelector(selector)
  const bytes = Uint8Array.from(atob(screenshot), letter => letter.charCodeAt(0))
  const screen = await createImageBitmap(new Blob([bytes]))
  const pen = new OffscreenCanvas(screen.width, screen.height).getContext("2d")
  pen.drawImage(screen, 0, 0)
  const box = image.getBoundingClientRect()
  const colors = [0.25, 0.75].map(across => {
    const pixel = pen.getImageData(box.x + box.width * across, box.y + box.height / 2, 1, 1).data
    // A JPEG shifts a color slightly, so this keeps one digit of each channel.
    return "#" + [...pixel.slice(0, 3)].map(level => Math.round(level / 17).toString(16)).join("")
  })
  return { size: [image.naturalWidth, image.naturalHeight], colors }
}

// ## The test

const expectPhoto = (selector, colors) => eventually(async () => {
  const { data } = await command("Page.captureScreenshot")
  assert.deepEqual(await inPage(inspect, selector, data), { size: [1200, 600], colors })
})

try {
  await eventually(async () => assert.ok((await fetch(new URL("/healthz", env.URL))).ok))
  await openTab()
  await visit("/new")
  await eventually(() => inPage(submit, { "[name=email]": email, "[name=password]": password }))
  await eventually(() => inPage(submit, { "[aria-label=Reward]": "10", input: "Lamp shade" }))

  // The second photo has to replace the first, which the browser may have cached.
  const [first, second] = [["#f00", "#00f"], ["#0f0", "#ff0"]]
  for (const colors of [first, second]) {
    await eventually(() => inPage(choosePhoto, colors))
    await expectPhoto(".full-size img.photo", colors)
  }

  await inPage(() => document.querySelector(".enlarge").click())
  await expectPhoto(".photo-dialog img", second)
  await visit("/")
  await expectPhoto(".wall img.photo", second)
} finally {
  for (const child of [server, chromium]) child.kill()
  await Promise.all(exits)
}
