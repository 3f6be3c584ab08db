#!/usr/bin/env node
// Starts the built server on earlier_data/, which was saved by the release whose types end at
// saved/0002. In it, Ann's "Lamp shade" has these tips:
//
//     1  by bo@, who is named "bo". Ann replied.
//     2  by bo2@, who is also named "bo". It builds on 1, and he edited it before Ann replied.
//     3  by bo@. The admin hid it.
//
// Ed has an open "Kite", and has been disabled.
import assert from "node:assert/strict"
import { spawn } from "node:child_process"
import { randomUUID } from "node:crypto"
import { once } from "node:events"
import { mkdirSync, readFileSync, readdirSync, writeFileSync } from "node:fs"
import { basename } from "node:path"
import { setTimeout as sleep } from "node:timers/promises"
import { gunzipSync } from "node:zlib"

const { env } = process

const earlier = new URL("earlier_data/", import.meta.url)
mkdirSync("data", { mode: 0o700 })
for (const name of readdirSync(earlier)) {
  const contents = gunzipSync(readFileSync(new URL(name, earlier)))
  writeFileSync(`data/${basename(name, ".gz")}`, contents, { mode: 0o600 })
}

// It stops by itself if this script hangs.
const server = spawn(env.PROGRAM, {
  env: { ...env, DATA: "data", SMTP: "log" },
  stdio: "inherit",
  timeout: 120_000,
})
const exit = once(server, "exit")

async function untilServing() {
  for (const deadline = Date.now() + 60_000; Date.now() < deadline; await sleep(100)) {
    if (await fetch(new URL("/healthz", env.URL)).then(reply => reply.ok, () => false)) return
  }
  throw new Error("the server didn't start")
}

async function post(name, args, cookie = "") {
  const reply = await fetch(new URL(`/_calls/${name}`, env.URL), {
    method: "POST",
    headers: { cookie, "content-type": "application/json", "idempotency-key": randomUUID() },
    body: JSON.stringify(args),
  })
  if (!reply.ok) throw new Error(`${name}: ${await reply.text()}`)
  return reply
}

// Returns a function that calls an export as that member.
async function signIn(who) {
  const login = { email: `${who}@example.com`, password: "a-long-test-password" }
  const { headers } = await post("account/sign_in", login)
  const cookie = headers.getSetCookie().map(line => line.split(";")[0]).join("; ")
  return async (name, args = {}) => (await post(name, args, cookie)).json()
}

try {
  await untilServing()
  for (const who of ["bo", "bo2"]) {
    const member = await signIn(who)
    assert.equal(await member("account/my_name"), "bo")
  }

  const admin = await signIn("admin")
  const invitation = { name: "BO", email: "bo3@example.com", role: "member" }
  await assert.rejects(admin("people/invite", invitation), /That name is taken/)

  const wanted = async () => (await admin("board/list")).cards
  const [lamp, ...others] = await wanted()
  assert.deepEqual([lamp.details.title, others], ["Lamp shade", []])

  const { tips } = await admin("poster_page/get", { id: lamp.id })
  assert.deepEqual(tips.map(tip => [tip.standing, tip.reply?.note, tip.is_reply_outdated]), [
    ["built_on", "They're genuine", false],
    ["loose_end", "They're genuine", true],
    ["hidden", undefined, false],
  ])

  // Having hidden a tip back then doesn't bar the admin.
  const tip = { id: lamp.id, offered: 10, building_on: [], lead: { text: "A lead" } }
  assert.equal(await admin("tips/add", tip), 4)

  const ed = (await admin("people/list")).find(person => person.name === "ed")
  await admin("people/set_disabled", { id: ed.id, is_disabled: false })
  assert.deepEqual((await wanted()).map(card => card.details.title), ["Kite", "Lamp shade"])
} finally {
  server.kill()
  await exit
}
