#!/usr/bin/env node
// Starts the built server on data from when a tip could only build on one other. In it, Ann has
// these posters:
//
//     Kite, $20        Bo's 1, Cy's 2 on 1, Ed's 3 on 1, and Di's 4 on 2, which worked.
//                      Bo's share has been received, and Cy's sent.
//     Lamp shade, $10  Bo's 1, Cy's 2 on 1, and Di's 3.
//     Clock, $10       Bo's 1, Cy's 2 and Di's 3. Bo edited 1 between the other two.
import assert from "node:assert/strict"
import { addTip, mark } from "./support/requests.mjs"
import { signIn, unpackData, withServer } from "./support/server.mjs"

const revision = ({ number, lead, edited_at }) => ({ number, lead, edited_at })

unpackData("0003_single_trails")
await withServer({}, async () => {
  const [ann, bo, ed] = [await signIn("ann"), await signIn("bo"), await signIn("ed")]
  const { cards } = await ann("board/list", { search: { section: "mine" } })
  const [clock, lamp, kite] = cards.map(card => card.id)
  const page = id => ann("poster_page/get", { id })
  const shares = async id =>
    (await page(id)).find.shares.map(it => [it.name, it.amount, it.payment])

  async function markByNumber(id, number, credits) {
    const { tips } = await page(id)
    const credited = credits.map(credit => revision(tips[credit - 1]))
    await mark(ann, id, tips[number - 1], { credited })
  }

  const found = await page(kite)
  assert.deepEqual(found.tips.map(tip => tip.parents), [[], [1], [1], [2]])
  assert.deepEqual([found.find.tip, found.find.credits, found.find.thanks], [4, [], "It flies!"])
  assert.deepEqual(await shares(kite), [
    ["bo", 6.66, "received"],
    ["cy", 6.66, "sent"],
    ["di", 6.68, "owed"],
  ])

  const [first, ...others] = (await page(lamp)).tips
  const retraction = { id: lamp, seen: { number: 1, lead: first.lead } }
  await assert.rejects(bo("tips/retract", retraction), /Someone has built on this tip/)
  await addTip(ed, lamp, { lead: { text: "Both" }, on: others.map(revision) })
  await markByNumber(lamp, 4, [])
  assert.deepEqual(await shares(lamp), ["bo", "cy", "di", "ed"].map(name => [name, 2.5, "owed"]))

  // That release saved only the date of an edit.
  await assert.rejects(markByNumber(clock, 1, [3]), /came after tip 1/)
  await markByNumber(clock, 1, [2])
  assert.deepEqual(await shares(clock), [["cy", 5, "owed"], ["bo", 5, "owed"]])
})
