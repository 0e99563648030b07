#!/usr/bin/env node
// Takes the largest run through the built server: 300 requests of 40 sensors, in the letter that
// JSON spends most bytes on. It approves them all at once, swaps them all off and on again, is
// refused a lock, and then locks.
import assert from "node:assert/strict"
import { admin, invited } from "./server.mjs"

const details = { name: "FP1", circuit: "Monza", day: "2999-01-01", capacity: 40_000_000 }
const run_id = await admin("runs/plan", { details })
const needs = []
for (let i = 0; i < 40; i++) {
  const sensor = { name: `Knock ${i}`, system: "powertrain", top_rate: 1_000_000 }
  needs.push({ sensor_id: await admin("sensors/add", { details: sensor }), rate: 1_000_000 })
}

const wanted = { title: "\x01".repeat(80), purpose: "\x01".repeat(500), needs }
for (let i = 0; i < 10; i++) {
  const engineer = await invited(`engineer${i}`)
  for (let n = 0; n < 30; n++) await engineer("requests/submit", { run_id, wanted })
}
assert.match((await admin("requests/submit", { run_id, wanted }, 400)).message, /run is full/)

const desk = () => admin("desk/get", { id: run_id })
const entries = async () => (await desk()).requests.map(request => request.entry)
await admin("decisions/approve", { run_id, seen: await entries() })
for (const load of [0, 40_000_000]) {
  await admin("decisions/swap", { run_id, seen: await entries() })
  assert.equal((await desk()).run.load, load)
}
const locking = { run_id, seen: { details, entries: await entries() } }

async function retireAll(is_retired) {
  for (const need of needs) await admin("sensors/set_retired", { id: need.sensor_id, is_retired })
}

await retireAll(true)
assert.match((await admin("decisions/lock", locking, 400)).message, /11,995 more\.$/)
await retireAll(false)
await admin("decisions/lock", locking)
const { run } = await desk()
assert.deepEqual([run.phase, run.approved_count, run.load], ["locked", 300, 40_000_000])
process.exit(0)
