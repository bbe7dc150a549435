#!/bin/sh
# Reports 2,000 deals of 12 clauses each to the built server, and compares every funnel with a count
# that's kept here.
exec node --input-type=module <<'END'
import assert from "node:assert/strict"
import { spawn } from "node:child_process"
import { once } from "node:events"
import { mkdtempSync, rmSync } from "node:fs"
import { createServer } from "node:net"
import { tmpdir } from "node:os"
import { setTimeout as sleep } from "node:timers/promises"

const dealCount = 2000, clauseCount = 12, stepCount = 5
const head = { email: "head@example.com", password: "a-long-test-password" }
const port = await freePort(), site = `http://127.0.0.1:${port}`
let cookie = "", seed = 1

async function freePort() {
  const probe = createServer().listen(0, "127.0.0.1")
  await once(probe, "listening")
  const { port } = probe.address()
  await once(probe.close(), "close")
  return port
}

function randomBelow(limit) {
  seed = (seed * 48271) % 2147483647
  return seed % limit
}

async function call(name, args) {
  const reply = await fetch(`${site}/_calls/${name}`, {
    method: "POST",
    headers: { "content-type": "application/json", origin: site, cookie },
    body: JSON.stringify(args),
  })
  const body = await reply.text()
  assert.ok(reply.ok, `${name}: ${reply.status} ${body}`)
  cookie ||= reply.headers.getSetCookie().map(it => it.split(";")[0]).join("; ")
  return body && JSON.parse(body)
}

async function waitForServer() {
  for (let tries = 0; tries < 300; tries++) {
    if (await fetch(`${site}/healthz`).then(it => it.ok, () => false)) return
    await sleep(100)
  }
  assert.fail("the server didn't start")
}

async function addClause(name) {
  const clause_id = await call("playbook/add", { details: { name } }), steps = []
  for (let step = 1; step <= stepCount; step++) {
    const words = { title: `Step ${step}`, text: "The parties agree. ".repeat(100) }
    steps.push({ id: await call("ladders/add", { clause_id, words }), offered: 0, accepted: 0 })
  }
  return { clause_id, steps }
}

function negotiate({ clause_id, steps }) {
  const opening = steps[randomBelow(stepCount)]
  const offered = [opening, ...steps.filter(step => step !== opening && randomBelow(3) === 0)]
  const accepted = offered[randomBelow(offered.length + 1)]
  for (const step of offered) step.offered++
  if (accepted) accepted.accepted++
  const offer = step => ({ position_id: step.id, version: 1 })
  const outcome = accepted ? { accepted: offer(accepted) } : "none_accepted"
  return { clause_id, offers: offered.map(offer), outcome }
}

async function timed(name, args) {
  const start = performance.now(), result = await call(name, args)
  console.log(`${name}: ${Math.round(performance.now() - start)} ms`)
  return result
}

const data = mkdtempSync(`${tmpdir()}/large-team-`)
const env = { PORT: port, DATA: data, ADMIN_EMAIL: head.email, ADMIN_PASSWORD: head.password }
const server = spawn(process.env.PROGRAM, { env, stdio: "ignore", timeout: 240_000 })
const ended = once(server, "exit")
try {
  await waitForServer()
  await call("account/sign_in", head)
  const clauses = []
  for (let i = 0; i < clauseCount; i++) clauses.push(await addClause(`Clause ${i}`))
  for (let i = 0; i < dealCount; i++) {
    const report = { name: `Deal ${i}`, ended_on: `20${10 + i % 15}-06-15`, clauses: clauses.map(negotiate) }
    await call("reports/add", { report })
  }

  const period = "all_time", score = it => `${it.accepted}/${it.offered}`
  const overview = await timed("funnels/overview", { period })
  assert.deepEqual(
    overview.funnels.map(funnel => funnel.steps.map(step => score(step.tally))),
    clauses.map(clause => clause.steps.map(score)),
  )
  assert.equal((await timed("deals/list", {})).length, dealCount)
  assert.equal((await timed("trails/list", { clause_id: clauses[0].clause_id, period })).length, dealCount)
} finally {
  server.kill()
  await ended
  rmSync(data, { recursive: true })
}
END
