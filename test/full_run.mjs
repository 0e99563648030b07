#!/usr/bin/env node
// Takes the largest run through the built server: 300 requests of 40 sensors, in the letter that
// JSON spends most bytes on. It approves them all at once, is refused a lock, and then locks.
import assert from "node:assert/strict"
import { spawn } from "node:child_process"
import { setTimeout as sleep } from "node:timers/promises"

const password = "a-long-password"
const server = spawn(process.env.PROGRAM, {
  env: { ...process.env, ADMIN_EMAIL: "admin@example.com", ADMIN_PASSWORD: password, SMTP: "log",
    MAIL_FROM: "app@example.com" },
})
process.on("exit", () => server.kill())
let printed = ""
for (const stream of [server.stdout, server.stderr]) stream.on("data", text => { printed += text })

async function eventually(find) {
  for (let tries = 0; tries < 1200; tries++) {
    const found = await find()
    if (found) return found
    await sleep(50)
  }
  assert.fail(`gave up waiting. The server printed:\n${printed}`)
}

async function post(cookie, name, values, status = 200) {
  const reply = await fetch(`${process.env.URL}/_calls/${name}`, {
    method: "POST",
    headers: { cookie, origin: process.env.URL, "content-type": "application/json" },
    body: JSON.stringify(values),
  })
  assert.equal(reply.status, status, `${name}: ${(await reply.clone().text()).slice(0, 300)}`)
  return reply
}

// Returns a function that makes calls as this person.
async function signIn(email) {
  const reply = await post("", "account/sign_in", { email, password })
  const cookie = reply.headers.getSetCookie().map(line => line.split(";")[0]).join("; ")
  return async (name, values, status) => (await post(cookie, name, values, status)).json()
}

async function invited(admin, name) {
  const email = `${name}@example.com`, since = printed.length
  await admin("people/invite", { name, email, role: "engineer" })
  const [, code] = await eventually(() => printed.slice(since).match(/reset#([\w-]+)\W/))
  await post("", "reset/set_password", { code, password })
  return signIn(email)
}

await eventually(() => fetch(`${process.env.URL}/healthz`).then(reply => reply.ok, () => false))
const admin = await signIn("admin@example.com")
const details = { name: "FP1", circuit: "Monza", day: "2999-01-01", capacity: 40_000_000 }
const run_id = await admin("runs/plan", { details })
const needs = []
for (let i = 0; i < 40; i++) {
  const sensor = { name: `Knock ${i}`, system: "powertrain", top_rate: 1_000_000 }
  needs.push({ sensor_id: await admin("sensors/add", { details: sensor }), rate: 1_000_000 })
}

const wanted = { title: "\x01".repeat(80), purpose: "\x01".repeat(500), needs }
for (let i = 0; i < 10; i++) {
  const engineer = await invited(admin, `engineer${i}`)
  for (let n = 0; n < 30; n++) await engineer("requests/submit", { run_id, wanted })
}
assert.match((await admin("requests/submit", { run_id, wanted }, 400)).message, /run is full/)

const desk = () => admin("desk/get", { id: run_id })
const entries = async () => (await desk()).requests.map(request => request.entry)
await admin("decisions/approve", { run_id, seen: await entries() })
const locking = { run_id, seen: { details, entries: await entries() } }

async function retireAll(is_retired) {
  for (const need of needs) await admin("sensors/set_retired", { id: need.sensor_id, is_retired })
}

await retireAll(true)
assert.match((await admin("decisions/lock", locking, 400)).message, /11,995 more\.$/)
await retireAll(false)
await admin("decisions/lock", locking)
const { run } = await desk()
assert.deepEqual([run.phase, run.approved_count, run.load], ["locked", 300, 40_000_000])
process.exit(0)
