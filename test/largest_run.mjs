// The largest run that the limits allow: 300 requests of 40 sensors, with room for all of them.
import { admin, invited } from "./server.mjs"

export const details = { name: "FP1", circuit: "Monza", day: "2999-01-01", capacity: 40_000_000 }
export const run_id = await admin("runs/plan", { details })

export const desk = () => admin("desk/get", { id: run_id })
export const entriesOf = board => board.requests.map(request => request.entry)

export const sensorNumbered = (number, standing_rate) =>
  ({ name: `Knock ${number}`, system: "powertrain", top_rate: 1_000_000, standing_rate })

// Adds 40 sensors, and returns a need for each at its top rate.
export async function addSensors({ standing_rate } = {}) {
  const needs = []
  for (let i = 0; i < 40; i++) {
    const sensor_id = await admin("sensors/add", { details: sensorNumbered(i, standing_rate) })
    needs.push({ sensor_id, rate: 1_000_000 })
  }
  return needs
}

// Its words are as long as is allowed, in the letter that JSON spends most bytes on.
export const largestAsk = needs => ({ title: "\x01".repeat(80), purpose: "\x01".repeat(500), needs })

// Each engineer sends the 30 that they may.
export async function sendRequests(count, wanted) {
  let engineer
  for (let i = 0; i < count; i++) {
    if (i % 30 === 0) engineer = await invited(`engineer${i}`)
    await engineer("requests/submit", { run_id, wanted })
  }
}
