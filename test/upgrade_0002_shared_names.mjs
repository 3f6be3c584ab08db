#!/usr/bin/env node
// Starts the built server on data from when two accounts could have the same name. In it, Ann's
// "Lamp shade" has these tips:
//
//     1  by bo@, who is named "bo". Ann replied.
//     2  by bo2@, who is also named "bo". It builds on 1, and he edited it before Ann replied.
//     3  by bo@. The admin hid it.
//
// Ed has an open "Kite", and has been disabled.
import assert from "node:assert/strict"
import { addTip } from "./support/requests.mjs"
import { signIn, unpackData, withServer } from "./support/server.mjs"

unpackData("0002_shared_names")
await withServer({}, async () => {
  for (const who of ["bo", "bo2"]) {
    const member = await signIn(who)
    assert.equal(await member("account/my_name"), "bo")
  }

  const admin = await signIn("admin")
  const invitation = { name: "BO", email: "bo3@example.com", role: "member" }
  await assert.rejects(admin("people/invite", invitation), /That name is taken/)

  const wanted = async () => (await admin("board/list")).cards
  const [lamp, ...others] = await wanted()
  assert.deepEqual([lamp.details.title, others], ["Lamp shade", []])

  const { tips } = await admin("poster_page/get", { id: lamp.id })
  assert.deepEqual(tips.map(tip => [tip.standing, tip.reply?.note, tip.is_reply_outdated]), [
    ["built_on", "They're genuine", false],
    ["loose_end", "They're genuine", true],
    ["hidden", undefined, false],
  ])

  // Having hidden a tip back then doesn't bar the admin.
  assert.equal((await addTip(admin, lamp.id)).number, 4)

  const ed = (await admin("people/list")).find(person => person.name === "ed")
  await admin("people/set_disabled", { id: ed.id, is_disabled: false })
  assert.deepEqual((await wanted()).map(card => card.details.title), ["Kite", "Lamp shade"])
})
