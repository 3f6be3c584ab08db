#!/usr/bin/env node
// Starts the built server on data from when punctuation and some invisible characters told names
// apart. In it, these four share the $10.03 for Ann's "Lamp shade":
//
//     bo@   "bo"                  cy@   U+00AD alone
//     bo2@  "bo" and U+FFFC       di@   U+202E and "nimdA"
//
// The admin has invited ed@ as "B.O.".
import assert from "node:assert/strict"
import { addTip, post } from "./support/requests.mjs"
import { join, signIn, unpackData, withServer } from "./support/server.mjs"

// As they're shown, which is without what sets the direction.
const names = { bo: "bo", bo2: "bo\uFFFC", cy: "\u00AD", di: "nimdA" }

unpackData("0005_clashing_names")
await withServer({}, async () => {
  const ann = await signIn("ann")
  const [lamp] = (await ann("board/list", { search: { section: "found" } })).cards
  const { shares } = (await ann("poster_page/get", { id: lamp.id })).find
  assert.deepEqual(shares.map(share => share.name), Object.values(names))
  assert.deepEqual(shares.map(share => share.amount), [2.5, 2.5, 2.5, 2.53])

  const id = await post(ann, { title: "Kite" })
  for (const [who, name] of Object.entries(names)) {
    const member = await signIn(who)
    assert.equal(await member("account/my_name"), name)
    await addTip(member, id)
  }

  for (const name of ["Bo", "nimda"]) await assert.rejects(join("flo", name), /That name is taken/)

  // An invitation can be sent again under its own name, but not under another that clashes.
  const admin = await signIn("admin")
  const invite = name => admin("people/invite", { name, email: "ed@example.com", role: "member" })
  await invite("B.O.")
  await assert.rejects(invite("Bo"), /That name is taken/)
})
