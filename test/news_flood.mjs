#!/usr/bin/env node
// Ann, an admin, leaves News showing in Chromium while Mal calls off and reopens a poster 950 times
// each. She then has all the saves that she hadn't spent herself. It's skipped if there's no Chromium.
import assert from "node:assert/strict"
import { setTimeout as sleep } from "node:timers/promises"
import { signInTab, texts, visit, waitFor, withTab } from "./support/browser.mjs"
import { addTip, editPoster, post } from "./support/requests.mjs"
import { annAsAdmin, eventually, join, signIn, withServer } from "./support/server.mjs"

await withServer(annAsAdmin, () => withTab(async () => {
  const [ann, mal] = [await signIn("ann"), await join("mal")]
  const details = { title: "Lamp shade", reward: 10 }
  const [hers, his] = [await post(ann, details), await post(mal, details)]
  await addTip(ann, his)

  await signInTab("ann")
  await visit("/news")
  await waitFor("main .empty")
  await sleep(1_000)  // so that the page's script has taken over before there's any news
  for (let i = 0; i < 950; i++) {
    for (const change of ["call_off", "reopen"]) await mal(`posters/${change}`, { id: his })
  }

  await eventually(async () => {
    const newest = await texts(".news li:first-child :is(a, .badge)")
    assert.deepEqual(newest, ["mal reopened the search", "New"])
  })

  // She has made two of her 2,000, and keeps the last for disabling Mal.
  const save = () => editPoster(ann, hers, details, {})
  for (let made = 2; made < 1_999; made++) await save()
  const { id } = (await ann("people/list")).find(person => person.name === "mal")
  await ann("people/set_disabled", { id, is_disabled: true })
  await assert.rejects(save(), /too_many/)
}))
