// Starts the built server for a script, and calls its exports.
import assert from "node:assert/strict"
import { spawn } from "node:child_process"
import { setTimeout as sleep } from "node:timers/promises"

export const password = "a-password"
export const settings = { SMTP: "log", TZ: "UTC0", ADMIN_EMAIL: "admin@example.com", ADMIN_PASSWORD: password }
export const server = spawn(process.env.PROGRAM, { env: { ...process.env, ...settings }, timeout: 600_000 })
let log = ""
for (const stream of [server.stdout, server.stderr]) stream.on("data", text => (log += text))

export async function logged(pattern) {
  for (let tries = 0; tries < 600 && !pattern.test(log); tries++) await sleep(100)
  return log.match(pattern) ?? assert.fail(`the log has no ${pattern}:\n${log}`)
}

// Returns a function that calls an export as one person, and keeps their cookies.
export function newClient() {
  let cookie = ""
  return async (path, input = {}) => {
    const reply = await fetch(`${process.env.URL}/_calls/${path}`, {
      method: "POST",
      headers: { "content-type": "application/json", cookie },
      body: JSON.stringify(input),
    })
    cookie = reply.headers.getSetCookie().map(line => line.split(";")[0]).join("; ") || cookie
    const body = await reply.json()
    if (!reply.ok) throw new Error(body.message)
    return body
  }
}

const started = Date.now()
export const daysAgo = days => new Date(started - days * 86_400_000).toISOString().slice(0, 10)
