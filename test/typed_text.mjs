#!/usr/bin/env node
// Members type text that may change the direction of what's around it, in every field. On each
// screen, the app's own characters must still be drawn in order. It's skipped if there's no Chromium.
import assert from "node:assert/strict"
import { withTab } from "./support/browser.mjs"
import { fromLeft, linesIn } from "./support/drawn.mjs"
import { annAsAdmin, withServer } from "./support/server.mjs"
import { fillBoard, tour } from "./support/tour.mjs"

// There's one of each class in Unicode's rules for direction. None is a character that the app uses.
const pieces = [
  ..."жאبก２٢¡£＋，（）\u0301\u200B\u200E\u200F\u061C",
  ..."\u202A\u202B\u202C\u202D\u202E\u2066\u2067\u2068\u2069",
  ..."\t\n\r\u001C\u001F\u0085\u2028\u2029 ",
]

let seed = 1
const below = limit => (seed = (seed * 48_271) % 0x7fff_ffff) % limit
const drawn = () => Array.from({ length: 12 }, () => pieces[below(pieces.length)]).join("")

// Some of these try to get out of an isolate, or to use up its end.
const typed = [
  "אב", "٢ بب¡", "\u202Eжз", "жз\u200F", "\u2069\u202Eжз", "\u202C\u202Bאב", "א\u2067ב", "א\u2068ב\u2066",
  "ж\u2029\u202Eжз", "ж\u0085\u001C\u202Eжз", "א\nב\r\u202Eжз", "\u202B".repeat(70) + "אב",
  ...Array.from({ length: 8 }, drawn),
]

// Whether this is one of the app's characters, and has something on the wrong side of it.
const isMisplaced = (it, i, line) => /[!-~·“”—¢…]/.test(it.letter)
  && line.some((other, j) => (j < i ? other.x > it.x : other.x < it.x))

async function linesOutOfOrder() {
  const lines = await linesIn("body", /[\p{L}\p{N}\p{P}\p{S}]/u)
  return lines.filter(line => line.some(isMisplaced)).map(fromLeft)
}

await withServer(annAsAdmin, () => withTab(async () => {
  // A Hebrew letter of its own tells each name apart.
  const people = typed.map((text, i) => {
    const words = text + String.fromCodePoint(0x5d0 + i)
    return { name: words, words }
  })

  const wrong = {}
  await tour(await fillBoard(people, { reward: 10.05, price: 12.5 }), async place => {
    for (const line of await linesOutOfOrder()) wrong[place] ??= line
  })
  assert.deepEqual(wrong, {})
}))
