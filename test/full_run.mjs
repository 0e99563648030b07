#!/usr/bin/env node
// Takes the largest run through the built server. It approves its requests all at once, swaps them
// all off and on again, is refused a lock, and then locks.
import assert from "node:assert/strict"
import {
  addSensors, desk, details, entriesOf, largestAsk, run_id, sendRequests,
} from "./largest_run.mjs"
import { admin } from "./server.mjs"

const needs = await addSensors()
const wanted = largestAsk(needs)
await sendRequests(300, wanted)
assert.match((await admin("requests/submit", { run_id, wanted }, 400)).message, /run is full/)

const entries = async () => entriesOf(await desk())
await admin("decisions/approve", { run_id, seen: await entries() })
for (const load of [0, 40_000_000]) {
  await admin("decisions/swap", { run_id, seen: await entries() })
  assert.equal((await desk()).run.load, load)
}
const locking = { run_id, seen: { details, entries: await entries() } }

async function retireAll(is_retired) {
  for (const need of needs) await admin("sensors/set_retired", { id: need.sensor_id, is_retired })
}

await retireAll(true)
assert.match((await admin("decisions/lock", locking, 400)).message, /11,995 more\.$/)
await retireAll(false)
await admin("decisions/lock", locking)
const { run } = await desk()
assert.deepEqual([run.phase, run.approved_count, run.load], ["locked", 300, 40_000_000])
process.exit(0)
