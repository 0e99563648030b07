#!/usr/bin/env node
// Times suggestions on the built server, for the longest run and for the hardest exact searches.
import assert from "node:assert/strict"
import { admin, invited } from "./server.mjs"

let seed = 1
const below = count => (seed = (seed * 48_271) % 2_147_483_647) % count

const engineers = [], sensor_ids = []
for (let i = 0; i < 10; i++) engineers.push(await invited(`engineer${i}`))

async function addSensors(count) {
  while (sensor_ids.length < count) {
    const details = { name: `Probe ${sensor_ids.length}`, system: "aero", top_rate: 1_000_000 }
    sensor_ids.push(await admin("sensors/add", { details }))
  }
}

// Returns the id of a run that has a waiting request for each list of needs.
async function runWith(lists, capacity) {
  const details = { name: "FP1", circuit: "Monza", day: "2999-01-01", capacity }
  const run_id = await admin("runs/plan", { details })
  for (const [i, needs] of lists.entries()) {
    await engineers[i % 10]("requests/submit", { run_id, wanted: { title: `Test ${i}`, needs } })
  }
  return run_id
}

async function suggest(what, run_id) {
  const start = performance.now()
  const suggestion = await admin("suggestions/get", { run_id })
  const ms = Math.round(performance.now() - start)
  console.log(`${what}: ${suggestion.ticks.length} ticks in ${ms} ms`)
  assert.ok(ms < 2000, `${what} took ${ms} ms`)
  return suggestion
}

function loadOf(lists) {
  const rates = new Map()
  for (const { sensor_id, rate } of lists.flat()) {
    rates.set(sensor_id, Math.max(rate, rates.get(sensor_id) ?? 0))
  }
  return [...rates.values()].reduce((sum, rate) => sum + rate, 0)
}

// 300 requests of 40 sensors each, at mixed rates and priorities, with room for half their load.
await addSensors(223)
const lists = Array.from({ length: 300 }, () => {
  const chosen = new Set(), fastest = 10 + below(990)
  while (chosen.size < 40) chosen.add(sensor_ids[below(223)])
  return [...chosen].map(sensor_id => ({ sensor_id, rate: 1 + below(fastest) }))
})
const capacity = Math.floor(loadOf(lists) / 2)
const run_id = await runWith(lists, capacity)
const entries = async () => (await admin("desk/get", { id: run_id })).requests.map(it => it.entry)
for (const seen of await entries()) {
  const priority = ["high", "normal", "low"][below(3)]
  await admin("decisions/set_priority", { run_id, seen, priority })
}

const suggestion = await suggest("300 requests", run_id)
assert.equal(suggestion.is_surely_best, false)
assert.deepEqual(await suggest("the same again", run_id), suggestion)
await admin("decisions/swap", { run_id, seen: suggestion.ticks })
const after = await entries()
const needsOf = status => after.filter(it => it.status === status).map(it => it.ask.needs)
const approved = needsOf("approved")
assert.equal(approved.length, suggestion.ticks.length)
assert.ok(loadOf(approved) <= capacity)
for (const needs of needsOf("waiting")) assert.ok(loadOf([...approved, needs]) > capacity)

// Twenty requests that share nothing and cost about the same leave the search least to rule out.
await addSensors(800)
const apart = Array.from({ length: 20 }, (_, i) =>
  sensor_ids.slice(40 * i, 40 * i + 40).map(sensor_id => ({ sensor_id, rate: 1_020 - i })))
for (const count of [8, 10, 12]) {
  const cheapest = apart.slice(-count)
  const exact = await suggest(`${count} of 20`, await runWith(apart, loadOf(cheapest) + 20_000))
  assert.equal(exact.is_surely_best, true)
  assert.deepEqual(exact.ticks.map(it => it.ask.needs), cheapest)
}
process.exit(0)
