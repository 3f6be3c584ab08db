// Starts the built server for a script, and calls its exports.
import assert from "node:assert/strict"
import { spawn } from "node:child_process"
import { randomUUID } from "node:crypto"
import { once } from "node:events"
import { mkdirSync, readFileSync, readdirSync, writeFileSync } from "node:fs"
import { basename } from "node:path"
import { setTimeout as sleep } from "node:timers/promises"
import { gunzipSync } from "node:zlib"

const { env } = process
export const password = "a-long-test-password"

// The settings that make Ann an admin, who can sign in without joining.
export const annAsAdmin = { ADMIN_EMAIL: "ann@example.com", ADMIN_PASSWORD: password }

let log = ""  // This has the mail too.

export async function eventually(step, limit = 20_000) {
  for (const deadline = Date.now() + limit; ; await sleep(100)) {
    try {
      return await step()
    } catch (error) {
      if (Date.now() > deadline) throw error
    }
  }
}

// Gives the server the data that an earlier release saved. Each folder in earlier_releases/ is
// numbered for that release's last file in saved/, and its files are compressed. The upgrade script
// of the same name says what's in it.
export function unpackData(release) {
  const folder = new URL(`../earlier_releases/${release}/`, import.meta.url)
  mkdirSync("data", { mode: 0o700 })
  for (const name of readdirSync(folder)) {
    const contents = gunzipSync(readFileSync(new URL(name, folder)))
    writeFileSync(`data/${basename(name, ".gz")}`, contents, { mode: 0o600 })
  }
}

// Runs `steps` while the server is up. It stops by itself if they hang.
export async function withServer(settings, steps) {
  const server = spawn(env.PROGRAM, {
    env: { ...env, DATA: "data", SMTP: "log", ...settings },
    stdio: ["ignore", "inherit", "pipe"],
    timeout: 300_000,
  })
  server.stderr.setEncoding("utf8").on("data", chunk => {
    log += chunk
    process.stderr.write(chunk)
  })
  const exit = once(server, "exit")
  try {
    await eventually(async () => assert.ok((await fetch(new URL("/healthz", env.URL))).ok), 60_000)
    await steps()
  } finally {
    server.kill()
    await exit
  }
}

async function send(name, args, cookie = "") {
  const reply = await fetch(new URL(`/_calls/${name}`, env.URL), {
    method: "POST",
    headers: { cookie, "content-type": "application/json", "idempotency-key": randomUUID() },
    body: JSON.stringify(args),
  })
  if (!reply.ok) throw new Error(`${name}: ${await reply.text()}`)
  return reply
}

// Returns a function that calls an export as that member.
export async function signIn(who) {
  const { headers } = await send("account/sign_in", { email: `${who}@example.com`, password })
  const cookie = headers.getSetCookie().map(line => line.split(";")[0]).join("; ")
  return async (name, args = {}) => (await send(name, args, cookie)).json()
}

// Adds a member, and signs them in.
export async function join(who, name = who) {
  const [form, since] = [{ name, email: `${who}@example.com`, password }, log.length]
  await send("account/join", form)
  const code = await eventually(() => log.slice(since).match(/mail: +(\w{4}-\w{4}-\w{4})\n/)[1])
  await send("account/join", { ...form, code })
  return signIn(who)
}
