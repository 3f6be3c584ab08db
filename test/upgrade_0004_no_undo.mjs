#!/usr/bin/env node
// Starts the built server on data from when an edit couldn't be undone. In it, Ann has changed her
// poster's title from "Lamp" to "Lamp shade", and Bo has added a tip.
import assert from "node:assert/strict"
import { editPoster } from "./support/requests.mjs"
import { signIn, unpackData, withServer } from "./support/server.mjs"

const saved =
  { title: "Lamp shade", description: "Green glass", category: "home", area: "Leeds", reward: 10 }

unpackData("0004_no_undo")
await withServer({}, async () => {
  const ann = await signIn("ann")
  const [{ id }] = (await ann("board/list")).cards
  const page = () => ann("poster_page/get", { id })

  const opened = await page()
  assert.deepEqual([opened.details, opened.tips.length], [saved, 1])
  assert.ok(opened.edited_at && !opened.edit_to_undo)
  await assert.rejects(ann("posters/undo_edit", { id, seen: "" }), /There's no edit to undo/)

  await editPoster(ann, id, saved, { area: "York" })
  const edited = await page()
  assert.equal(edited.details.area, "York")
  await ann("posters/undo_edit", { id, seen: edited.edit_to_undo })
  assert.deepEqual((await page()).details, saved)
})
