#!/usr/bin/env node
// Ten members add 200 tips, each building on the three before it, and the seeker marks the last in
// Chromium. There are over 10^50 ways back from it, so code that followed each would never finish.
// This prints how long each step took, and is skipped if there's no Chromium.
import assert from "node:assert/strict"
import { press, signInTab, texts, withTab } from "./support/browser.mjs"
import { addTip, post } from "./support/requests.mjs"
import { eventually, join, withServer } from "./support/server.mjs"

// A step takes a fraction of this, which leaves room for a busy machine.
const limit = 10_000

const upTo = last => Array.from({ length: last }, (_, i) => `${i + 1}`)

async function timed(name, step, selector, expected) {
  const start = performance.now()
  await step()
  await eventually(async () => assert.deepEqual(await texts(selector), expected), limit)
  const took = Math.round(performance.now() - start)
  console.log(`${name}: ${took} ms`)
  assert.ok(took < limit)
}

await withServer({}, () => withTab(async () => {
  const [ann, members] = [await join("ann"), []]
  for (const number of upTo(10)) members.push(await join(`member${number}`))
  const id = await post(ann)

  const [lead, added] = [{ text: "As long as a tip can be. ".repeat(40) }, []]
  for (let i = 0; i < 200; i++) {
    added.push(await addTip(members[i % 10], id, { lead, on: added.slice(-3) }))
  }

  await signInTab("ann")
  await eventually(async () => assert.equal((await texts(".wall a")).length, 1))

  const lit = ".corkboard .pin.on-trail"
  await timed("opening", () => press(".wall a"), lit, upTo(200))
  await timed("picking a pin", () => press("[aria-label^='Trail to tip 150,']"), lit, upTo(150))
  await timed("asking", () => press("[aria-label='Tip 200 worked']"), ".trail .pin", upTo(200))
  await timed("marking", () => press("dialog .primary"), "#winning-trail .pin", upTo(200))
  assert.deepEqual(await texts("#winning-trail .shares strong"), Array(10).fill("$1.00"))
}))
