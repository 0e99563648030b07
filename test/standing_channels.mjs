#!/usr/bin/env node
// Adds 40 standing channels, as the 300th request of the largest run, on the built server. Eight
// presses arrive at once.
import assert from "node:assert/strict"
import { admin, invited } from "./server.mjs"

const details = { name: "FP1", circuit: "Monza", day: "2999-01-01", capacity: 40_000_000 }
const run_id = await admin("runs/plan", { details })
const knock = i => ({ name: `Knock ${i}`, system: "powertrain", top_rate: 1e6, standing_rate: 1e6 })
const standing = []
for (let i = 0; i < 40; i++) {
  standing.push({ sensor_id: await admin("sensors/add", { details: knock(i) }), rate: 1e6 })
}
assert.match((await admin("sensors/add", { details: knock(40) }, 400)).message, /At most 40/)

const needs = standing.map(need => ({ ...need, rate: need.rate - 1 }))
const wanted = { title: "\x01".repeat(80), purpose: "\x01".repeat(500), needs }
let engineer
for (let i = 0; i < 299; i++) {
  if (i % 30 === 0) engineer = await invited(`engineer${i}`)
  await engineer("requests/submit", { run_id, wanted })
}

const desk = () => admin("desk/get", { id: run_id })
const entries = board => board.requests.map(request => request.entry)
await admin("decisions/approve", { run_id, seen: entries(await desk()) })
const before = await desk()
assert.deepEqual(before.missing, standing)

const presses = await Promise.allSettled(
  Array.from({ length: 8 }, () => admin("requests/add_standing", { run_id })))
const refusals = presses.filter(press => press.status === "rejected")
assert.equal(refusals.length, 7)
for (const { reason } of refusals) assert.match(reason.message, /No standing channel is missing/)

const after = await desk()
assert.deepEqual([after.missing, after.run.approved_count, after.run.load], [[], 300, 40_000_000])
assert.deepEqual(entries(after).slice(0, 299), entries(before))
assert.deepEqual(entries(after)[299].ask.needs, standing)
process.exit(0)
