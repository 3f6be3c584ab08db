#!/usr/bin/env node
// Checks that amounts are whole, on one line and not cut off, in Chromium. It's skipped if there's
// none.
import assert from "node:assert/strict"
import {
  command, inPage, press, pressFor, signInTab, texts, visit, waitFor, withTab,
} from "./support/browser.mjs"
import { addTip, mark, post } from "./support/requests.mjs"
import { annAsAdmin, join, signIn, withServer } from "./support/server.mjs"
import { fillBoard, tour } from "./support/tour.mjs"

// A step for `inPage`. It says what's wrong with each amount that's drawn, and with the page.
async function faults() {
  await new Promise(done => requestAnimationFrame(() => requestAnimationFrame(done)))
  for (const animation of document.getAnimations()) animation.cancel()

  const [page, found] = [document.documentElement, new Set()]
  if (page.scrollWidth > page.clientWidth) found.add("the page scrolls sideways")

  const nodes = document.createTreeWalker(document.body, NodeFilter.SHOW_TEXT)
  for (let node; (node = nodes.nextNode()); ) {
    for (const { 0: amount, index } of node.data.matchAll(/\$[\d,]+(\.\d\d)?|\d+¢/g)) {
      const range = new Range()
      range.setStart(node, index)
      range.setEnd(node, index + amount.length)
      const [drawn, ...rest] = range.getClientRects()
      if (!drawn) continue
      if (rest.length > 0) found.add(`${amount} is broken`)
      for (let box = node.parentElement; box; box = box.matches("dialog") ? null : box.parentElement) {
        const { left, right, width } = box.getBoundingClientRect()
        const isOutside = drawn.left < left - 0.5 || drawn.right > right + 0.5
        if (width > 0 && isOutside) found.add(`${amount} doesn't fit`)
      }
    }
  }

  return [...found]
}

const wrong = {}

async function look(place, widths) {
  for (const width of widths) {
    const screen = { width, height: 800, deviceScaleFactor: 1, mobile: false }
    await command("Emulation.setDeviceMetricsOverride", screen)
    for (const fault of await inPage(faults)) wrong[`${place}: ${fault}`] ??= `at ${width} pixels`
  }
}

async function markShares(cyName) {
  const [ann, bo, cy] = [await signIn("ann"), await signIn("bo"), await join(`cy${cyName.length}`, cyName)]
  for (const [reward, shares] of [
    [10, ["$5.00", "$5.00"]],
    [50, ["$25.00", "$25.00"]],
    [500, ["$250.00", "$250.00"]],
    [500, ["$500.00"]],
  ]) {
    const id = await post(ann, { reward })
    const first = await addTip(bo, id)
    if (shares.length > 1) await addTip(cy, id, { on: [first] })

    await visit(`/posters/${id}`)
    await pressFor(`[aria-label='Tip ${shares.length} worked']`, ".mark-dialog")
    assert.deepEqual(await texts(".mark-dialog .shares strong"), shares)
    await look("the mark's dialog", [320, 360, 390])
    await press(".mark-dialog .primary")
    await waitFor("#winning-trail")
    assert.deepEqual(await texts("#winning-trail .shares strong"), shares)
    await look("what you owe", [320, 360, 390])
  }
}

// Ann has earned $12,500 and owes as much, to a member whose name leaves little room for it.
async function runUpTotals() {
  const [ann, di] = [await signIn("ann"), await join("di", "M".repeat(100))]
  for (const [seeker, finder] of [[ann, di], [di, ann]]) {
    for (let i = 0; i < 25; i++) {
      const id = await post(seeker, { reward: 500 })
      await mark(seeker, id, await addTip(finder, id), { reward: 500 })
    }
  }
}

// The widest amounts, beside words of each length. Five tips in a chain are as deep as the list goes.
async function tourWithLargestAmounts() {
  const people = ["Al", "Maximiliana", "Wide words ".repeat(7), "Ж".repeat(30), "Щ".repeat(80)]
    .map(words => ({ name: words, words }))
  const price = JSON.rawJSON("92233720368547758.07")
  const widths = [320, 340, 360, 390, 430, 480, 540, 600, 660, 720, 780, 840, 900, 1024, 1280]
  await runUpTotals()
  await tour(await fillBoard(people, { reward: 499.99, price }), place => look(place, widths))
}

await withServer(annAsAdmin, () => withTab(async () => {
  await join("bo")
  await signInTab("ann")
  for (const name of ["Cy", "W".repeat(100)]) await markShares(name)
  await tourWithLargestAmounts()
  assert.deepEqual(wrong, {})
}))
