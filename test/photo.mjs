#!/usr/bin/env node
// Uploads a photo to the built server from Chromium, and checks the pixels that each screen draws.
// A scene can't do that, since its <img> gets only the site's own files, with no cache or content
// policy. It's skipped if there's no Chromium.
import assert from "node:assert/strict"
import { inPage, press, signInTab, submit, visit, withTab } from "./support/browser.mjs"
import { pixelsIn } from "./support/drawn.mjs"
import { annAsAdmin, eventually, withServer } from "./support/server.mjs"

// ## Steps that run in the page

// The photo is twice as large as the page allows, and has a color on each half.
async function choosePhoto(colors) {
  const canvas = new OffscreenCanvas(2400, 1200)
  const pen = canvas.getContext("2d")
  colors.forEach((color, half) => {
    pen.fillStyle = color
    pen.fillRect(half * 1200, 0, 1200, 1200)
  })
  const chosen = new DataTransfer()
  chosen.items.add(new File([await canvas.convertToBlob()], "lamp.png", { type: "image/png" }))
  const input = document.querySelector(".photo-picker input[type=file]")
  input.files = chosen.files
  input.dispatchEvent(new Event("change", { bubbles: true }))
}

// Returns the picture's own size, and the pixel in the middle of each half of it, as an area.
function measure(selector) {
  const image = document.querySelector(selector)
  const box = image.getBoundingClientRect()
  const middles = [0.25, 0.75].map(across => [box.x + box.width * across, box.y + box.height / 2, 1, 1])
  return { size: [image.naturalWidth, image.naturalHeight], middles }
}

// ## The test

// A JPEG shifts a color slightly, so this keeps one digit of each channel.
const roughly = pixel => "#" + pixel.map(level => Math.round(level / 17).toString(16)).join("")

const expectPhoto = (selector, colors) => eventually(async () => {
  const { size, middles } = await inPage(measure, selector)
  assert.deepEqual(size, [1200, 600])
  assert.deepEqual((await pixelsIn(middles)).flat().map(roughly), colors)
})

await withServer(annAsAdmin, () => withTab(async () => {
  await signInTab("ann", "/new")
  await eventually(() => inPage(submit, { "[aria-label=Reward]": "10", input: "Lamp shade" }))

  // The second photo has to replace the first, which the browser may have cached.
  const [first, second] = [["#f00", "#00f"], ["#0f0", "#ff0"]]
  for (const colors of [first, second]) {
    await eventually(() => inPage(choosePhoto, colors))
    await expectPhoto(".full-size img.photo", colors)
  }

  await press(".enlarge")
  await expectPhoto(".photo-dialog img", second)
  await visit("/")
  await expectPhoto(".wall img.photo", second)
}))
