#!/usr/bin/env node
// Reads the pixels where the map's strings cross, in Chromium. It's skipped if there's none.
//
// Tips 1 and 4 are fresh, 2 and 3 build on 1, 5 on 2, 3 and 4, and 6 on 1 and 3. Ann marks 6 and
// credits 5, which lights every string.
import assert from "node:assert/strict"
import { inPage, signInTab, withTab } from "./support/browser.mjs"
import { pixelsIn } from "./support/drawn.mjs"
import { addTip, mark, post } from "./support/requests.mjs"
import { eventually, join, withServer } from "./support/server.mjs"

// A step for `inPage`. It gives the corners of a string, as [x, y] in the window.
function corners(ends) {
  const path = document.querySelector(`path[data-tips='${ends}']`)
  const box = path.ownerSVGElement.getBoundingClientRect()
  return path.getAttribute("d").slice(2).split(" L ").map(corner => {
    const [x, y] = corner.split(" ").map(Number)
    return [Math.round(box.x + x), Math.round(box.y + y)]
  })
}

// Draws the 16 pixels around a point, across and then down, with a # for each that's red.
async function redAround([x, y]) {
  const strips = await pixelsIn([[x - 8, y, 16, 1], [x, y - 8, 1, 16]])
  return strips.map(strip => strip.map(([, green]) => (green < 128 ? "#" : " ")).join(""))
}

await withServer({}, () => withTab(async () => {
  const [ann, bo] = [await join("ann"), await join("bo")]
  const [id, tips] = [await post(ann), {}]
  for (const parents of [[], [1], [1], [], [2, 3, 4], [1, 3]]) {
    const added = await addTip(bo, id, { on: parents.map(number => tips[number]) })
    tips[added.number] = added
  }
  await mark(ann, id, tips[6], { credited: [tips[5]] })

  await signInTab("ann", `/posters/${id}`)
  await eventually(async () => {
    await inPage(() => document.querySelector(".corkboard").scrollIntoView({ block: "center" }))
    const [solid, withGaps] = ["################", "##    ####    ##"]

    // The string from 2 to 5 goes straight over both of those that lead to 6.
    const [x] = (await inPage(corners, "2-5"))[2]
    for (const ends of ["1-6", "3-6"]) {
      const [, y] = (await inPage(corners, ends)).at(-2)
      assert.deepEqual(await redAround([x, y]), [withGaps, solid])
    }

    // A fork is a real join, so it has no gap.
    const fork = (await inPage(corners, "0-4"))[1]
    assert.deepEqual(await redAround(fork), [solid, "      ##########"])
  })
}))
