#!/usr/bin/env node
// Reads what's drawn around names and titles that set the direction of text, in Chromium. It's
// skipped if there's none. upgrade_0005_clashing_names.mjs says what's in its data.
import assert from "node:assert/strict"
import { signInTab, visit, withTab } from "./support/browser.mjs"
import { fromLeft, linesIn } from "./support/drawn.mjs"
import { addTip, editPoster, mark, post } from "./support/requests.mjs"
import { eventually, join, signIn, unpackData, withServer } from "./support/server.mjs"

const expectDrawn = (selector, lines) =>
  eventually(async () => assert.deepEqual((await linesIn(selector)).map(fromLeft), lines), 10_000)

unpackData("0005_clashing_names")
await withServer({}, () => withTab(async () => {
  const [ann, ob, dana] = [await signIn("ann"), await join("ob", "\u202Eob"), await join("dana", "דנה")]
  const [lamp] = (await ann("board/list", { search: { section: "found" } })).cards
  const raised = []
  for (const [seeker, title] of [[ob, "\u202Eetik"], [dana, "מנורה"]]) {
    const details = { title, reward: 10 }
    const id = await post(seeker, details)
    raised.push({ id, tip: await addTip(ann, id) })
    await editPoster(seeker, id, details, { reward: 10.05 })
  }

  // Hebrew is drawn with its first letter on the right, so it's spelled backwards here.
  const [danaFromLeft, titleFromLeft] = ["דנה", "מנורה"].map(word => [...word].reverse().join(""))
  await signInTab("ann")
  await visit("/news")
  await expectDrawn(".news li:nth-child(-n + 2) a", [
    `${danaFromLeft} raised the reward to $10.05`,
    "ob raised the reward to $10.05",
  ])
  await expectDrawn(".news li:nth-child(-n + 2) .small-print", [`${titleFromLeft} · now`, "kite · now"])

  const [kite] = raised
  await mark(ob, kite.id, kite.tip, { reward: 10.05, thanks: "\u202EsknahT" })
  await visit(`/posters/${kite.id}`)
  await expectDrawn(".thanks", ["“Thanks” — ob"])

  await visit(`/posters/${lamp.id}`)
  await expectDrawn(".shares li:last-child .name", ["nimdA"])
  await expectDrawn(".thanks", ["“thanks” — ann"])

  await signInTab("admin")
  await visit("/people")
  const row = "li:has([aria-label='Disable di@example.com']) > div"
  await expectDrawn(row, ["nimdA (di@example.com)", "member"])
}))
