#!/usr/bin/env node
// Uploads a photo to the built server from Chromium, and checks the pixels that each screen draws.
// A scene can't do that, since its <img> gets only the site's own files, with no cache or content
// policy. It's skipped if there's no Chromium.
import assert from "node:assert/strict"
import { command, inPage, submit, visit, withTab } from "./support/browser.mjs"
import { eventually, password, withServer } from "./support/server.mjs"

const email = "admin@example.com"

// ## Steps that run in the page

// The photo is twice as large as the page allows, and has a color on each half.
async function choosePhoto(colors) {
  const canvas = new OffscreenCanvas(2400, 1200)
  const pen = canvas.getContext("2d")
  colors.forEach((color, half) => {
    pen.fillStyle = color
    pen.fillRect(half * 1200, 0, 1200, 1200)
  })
  const chosen = new DataTransfer()
  chosen.items.add(new File([await canvas.convertToBlob()], "lamp.png", { type: "image/png" }))
  const input = document.querySelector(".photo-picker input[type=file]")
  input.files = chosen.files
  input.dispatchEvent(new Event("change", { bubbles: true }))
}

// Returns the picture's own size, and what the screenshot has in the middle of each half of it.
async function inspect(selector, screenshot) {
  const image = document.querySelector(selector)
  const bytes = Uint8Array.from(atob(screenshot), letter => letter.charCodeAt(0))
  const screen = await createImageBitmap(new Blob([bytes]))
  const pen = new OffscreenCanvas(screen.width, screen.height).getContext("2d")
  pen.drawImage(screen, 0, 0)
  const box = image.getBoundingClientRect()
  const colors = [0.25, 0.75].map(across => {
    const pixel = pen.getImageData(box.x + box.width * across, box.y + box.height / 2, 1, 1).data
    // A JPEG shifts a color slightly, so this keeps one digit of each channel.
    return "#" + [...pixel.slice(0, 3)].map(level => Math.round(level / 17).toString(16)).join("")
  })
  return { size: [image.naturalWidth, image.naturalHeight], colors }
}

// ## The test

const expectPhoto = (selector, colors) => eventually(async () => {
  const { data } = await command("Page.captureScreenshot")
  assert.deepEqual(await inPage(inspect, selector, data), { size: [1200, 600], colors })
})

await withServer({ ADMIN_EMAIL: email, ADMIN_PASSWORD: password }, () => withTab(async () => {
  await visit("/new")
  await eventually(() => inPage(submit, { "[name=email]": email, "[name=password]": password }))
  await eventually(() => inPage(submit, { "[aria-label=Reward]": "10", input: "Lamp shade" }))

  // The second photo has to replace the first, which the browser may have cached.
  const [first, second] = [["#f00", "#00f"], ["#0f0", "#ff0"]]
  for (const colors of [first, second]) {
    await eventually(() => inPage(choosePhoto, colors))
    await expectPhoto(".full-size img.photo", colors)
  }

  await inPage(() => document.querySelector(".enlarge").click())
  await expectPhoto(".photo-dialog img", second)
  await visit("/")
  await expectPhoto(".wall img.photo", second)
}))
