#!/usr/bin/env node
// Ann, an admin, leaves News showing in Chromium while Mal calls off and reopens a poster 950 times
// each. She then has all the saves that she hadn't spent herself. It's skipped if there's no Chromium.
import assert from "node:assert/strict"
import { setTimeout as sleep } from "node:timers/promises"
import { signInTab, texts, visit, waitFor, withTab } from "./support/browser.mjs"
import { eventually, join, password, signIn, withServer } from "./support/server.mjs"

const settings = { ADMIN_EMAIL: "ann@example.com", ADMIN_PASSWORD: password }

await withServer(settings, () => withTab(async () => {
  const [ann, mal] = [await signIn("ann"), await join("mal")]
  const details = { title: "Lamp shade", reward: 10 }
  const [hers, his] = [await ann("posters/post", { details }), await mal("posters/post", { details })]
  await ann("tips/add", { id: his, offered: 10, building_on: [], lead: { text: "A lead" } })

  await signInTab("ann")
  await visit("/news")
  await waitFor("main .empty")
  await sleep(1_000)  // so that the page's script has taken over before there's any news
  for (let i = 0; i < 950; i++) {
    for (const change of ["call_off", "reopen"]) await mal(`posters/${change}`, { id: his })
  }

  await eventually(async () => {
    const newest = await texts(".news li:first-child :is(a, .badge)")
    assert.deepEqual(newest, ["mal reopened the search", "New"])
  })

  // She has made two of her 2,000, and keeps the last for disabling Mal.
  const save = () => ann("posters/update", { id: hers, change: { was: details, now: details } })
  for (let made = 2; made < 1_999; made++) await save()
  const { id } = (await ann("people/list")).find(person => person.name === "mal")
  await ann("people/set_disabled", { id, is_disabled: true })
  await assert.rejects(save(), /too_many/)
}))
