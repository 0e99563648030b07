// Starts the built server for a script, and signs people in to it.
import assert from "node:assert/strict"
import { spawn } from "node:child_process"
import { setTimeout as sleep } from "node:timers/promises"

const password = "a-long-password"
const server = spawn(process.env.PROGRAM, {
  env: { ...process.env, ADMIN_EMAIL: "admin@example.com", ADMIN_PASSWORD: password, SMTP: "log",
    MAIL_FROM: "app@example.com" },
})
process.on("exit", () => server.kill())
let printed = ""
for (const stream of [server.stdout, server.stderr]) stream.on("data", text => { printed += text })

async function eventually(find) {
  for (let tries = 0; tries < 1200; tries++) {
    const found = await find()
    if (found) return found
    await sleep(50)
  }
  assert.fail(`gave up waiting. The server printed:\n${printed}`)
}

async function post(cookie, name, values, status = 200) {
  const reply = await fetch(`${process.env.URL}/_calls/${name}`, {
    method: "POST",
    headers: { cookie, origin: process.env.URL, "content-type": "application/json" },
    body: JSON.stringify(values),
  })
  assert.equal(reply.status, status, `${name}: ${(await reply.clone().text()).slice(0, 300)}`)
  return reply
}

// Returns a function that makes calls as this person.
async function signIn(email) {
  const reply = await post("", "account/sign_in", { email, password })
  const cookie = reply.headers.getSetCookie().map(line => line.split(";")[0]).join("; ")
  return async (name, values, status) => (await post(cookie, name, values, status)).json()
}

export async function invited(name) {
  const email = `${name}@example.com`, since = printed.length
  await admin("people/invite", { name, email, role: "engineer" })
  const [, code] = await eventually(() => printed.slice(since).match(/reset#([\w-]+)\W/))
  await post("", "reset/set_password", { code, password })
  return signIn(email)
}

await eventually(() => fetch(`${process.env.URL}/healthz`).then(reply => reply.ok, () => false))
export const admin = await signIn("admin@example.com")
