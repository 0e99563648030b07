#!/usr/bin/env node
// Adds 40 standing channels, as the 300th request of the largest run, on the built server. Eight
// presses arrive at once.
import assert from "node:assert/strict"
import {
  addSensors, desk, entriesOf, largestAsk, run_id, sendRequests, sensorNumbered,
} from "./largest_run.mjs"
import { admin } from "./server.mjs"

const standing = await addSensors({ standing_rate: 1_000_000 })
const oneMore = sensorNumbered(40, 1_000_000)
assert.match((await admin("sensors/add", { details: oneMore }, 400)).message, /At most 40/)

const justTooSlow = standing.map(need => ({ ...need, rate: need.rate - 1 }))
await sendRequests(299, largestAsk(justTooSlow))
await admin("decisions/approve", { run_id, seen: entriesOf(await desk()) })
const before = await desk()
assert.deepEqual(before.missing, standing)

const presses = await Promise.allSettled(
  Array.from({ length: 8 }, () => admin("requests/add_standing", { run_id })))
const refusals = presses.filter(press => press.status === "rejected")
assert.equal(refusals.length, 7)
for (const { reason } of refusals) assert.match(reason.message, /No standing channel is missing/)

const after = await desk()
assert.deepEqual([after.missing, after.run.approved_count, after.run.load], [[], 300, 40_000_000])
assert.deepEqual(entriesOf(after).slice(0, 299), entriesOf(before))
assert.deepEqual(entriesOf(after)[299].ask.needs, standing)
process.exit(0)
