#!/bin/sh
# Six people report, correct and delete over 2,000 deals of 12 clauses on the built server, all at
# once, while the head rewords the playbook. What each is then sent, for each period, is compared
# with a plain model that's kept here, before and after the server is killed.
exec node --input-type=module <<'END'
import assert from "node:assert/strict"
import { spawn } from "node:child_process"
import { once } from "node:events"
import { mkdtempSync, rmSync } from "node:fs"
import { createServer } from "node:net"
import { tmpdir } from "node:os"
import { setTimeout as sleep } from "node:timers/promises"

const clauseCount = 12, stepCount = 5, roundCount = 8, dealsPerRound = 45
const msPerDay = 86_400_000
const password = "a-long-test-password"
const statuses = ["signed", "lost", "not_recorded"]
const endings = ["on_ladder", "off_ladder", "broke_deal", "left_open", "not_recorded"]
const monthsIn = { all_time: Infinity, last_12_months: 12, last_3_months: 3 }

// ## The server

const port = await freePort(), site = `http://127.0.0.1:${port}`
const data = mkdtempSync(`${tmpdir()}/large-team-`)
let server, ended, printed = ""

async function freePort() {
  const probe = createServer().listen(0, "127.0.0.1")
  await once(probe, "listening")
  const { port } = probe.address()
  await once(probe.close(), "close")
  return port
}

async function waitFor(what, find) {
  for (let tries = 0; tries < 300; tries++) {
    const found = await find()
    if (found) return found
    await sleep(100)
  }
  assert.fail(`gave up waiting for ${what}`)
}

async function startServer() {
  const env = { PORT: port, DATA: data, SMTP: "log", ADMIN_EMAIL: head.email, ADMIN_PASSWORD: password }
  server = spawn(process.env.PROGRAM, { env, timeout: 240_000 })
  ended = once(server, "close")
  for (const stream of [server.stdout, server.stderr]) stream.on("data", text => printed += text)
  await waitFor("the server", () => fetch(`${site}/healthz`).then(it => it.ok, () => false))
}

async function killServer() {
  server.kill("SIGKILL")
  await ended
}

async function call(user, name, args) {
  const reply = await fetch(`${site}/_calls/${name}`, {
    method: "POST",
    headers: { "content-type": "application/json", origin: site, cookie: user.cookie ?? "" },
    body: JSON.stringify(args),
  })
  const body = await reply.text()
  assert.ok(reply.ok, `${name}: ${reply.status} ${body}`)
  user.cookie ||= reply.headers.getSetCookie().map(it => it.split(";")[0]).join("; ")
  return body && JSON.parse(body)
}

// ## The model, written from NOTES.md

const head = { name: "Head of Legal", email: "head@example.com" }
const team = [head], clauses = [], deals = new Map()
let often = 5, coldCount = 0

const thisMonth = () => new Date().toISOString().slice(0, 7)
const monthNumber = date => 12 * Number(date.slice(0, 4)) + Number(date.slice(5, 7))
const isSame = (offer, other) => offer.position_id === other?.position_id && offer.version === other.version
const maySee = (user, deal) => user === deal.lawyer || user === head
const reasonFor = (report, clause_id) => report.reasons.find(it => it.clause_id === clause_id)
const negotiationsOf = (counted, chosen) =>
  counted.flatMap(({ report }) => report.clauses
    .filter(it => chosen.some(clause => clause.id === it.clause_id))
    .map(it => ({ ...it, ending: reasonFor(report, it.clause_id)?.reason ?? "on_ladder" })))

function dealsIn(period, month) {
  const isInPeriod = deal => monthNumber(month) - monthNumber(deal.report.ended_on) < monthsIn[period]
  return [...deals.keys()].sort().map(id => deals.get(id)).filter(isInPeriod)
}

const daysApart = (one, other) => Math.abs(Date.parse(one.ended_on) - Date.parse(other.ended_on)) / msPerDay
const areMatch = (one, other) => one !== other && one.report.name === other.report.name && daysApart(one.report, other.report) <= 30
const matchesOf = (user, deal) => [...deals.values()].filter(other => maySee(user, other) && areMatch(deal, other))
const isMarked = (user, deal) => matchesOf(user, deal).length > 0

function percent(part, whole) {
  if (whole === 0) return null
  const nearest = Math.round(100 * part / whole)
  return part === 0 || part === whole ? nearest : Math.min(Math.max(nearest, 1), 99)
}

const countEach = (names, all) => Object.fromEntries(names.map(name => [name, all.filter(it => it === name).length]))

function summaryOf(negotiations) {
  const negotiated = negotiations.length, on_ladder = negotiations.filter(it => it.outcome.accepted).length
  const offers = negotiations.flatMap(it => it.offers).length
  return { negotiated, on_ladder, on_ladder_rate: percent(on_ladder, negotiated), offers }
}

// Returns the latest month in which a deal that accepted the wording ended, whatever the period.
function lastAccepted(offer) {
  const accepting = [...deals.values()].filter(deal => deal.report.clauses.some(it => isSame(offer, it.outcome.accepted)))
  return accepting.map(deal => deal.report.ended_on.slice(0, 7)).sort().at(-1)
}

function tallyOf(negotiations, offer) {
  const answeredOffers = negotiations.flatMap(it => it.ending === "left_open" ? it.offers.slice(0, -1) : it.offers)
  const answered = answeredOffers.filter(made => isSame(offer, made)).length
  const unanswered = negotiations.filter(it => it.ending === "left_open" && isSame(offer, it.offers.at(-1))).length
  const accepted = negotiations.filter(it => isSame(offer, it.outcome.accepted)).length
  const counts = { answered, accepted, rate: percent(accepted, answered), unanswered }
  if (answered < often || accepted > 0) return { ...counts, is_flagged: false }
  const cold_since = lastAccepted(offer)
  if (cold_since) coldCount++
  return { ...counts, is_flagged: !cold_since, cold_since }
}

function funnelOf(clause, counted) {
  const negotiations = negotiationsOf(counted, [clause])
  const stepOf = ({ id, wordings }) =>
    wordings.map((words, i) => [words.title, tallyOf(negotiations, { position_id: id, version: i + 1 })])
  return {
    summary: summaryOf(negotiations),
    endings: countEach(endings, negotiations.map(it => it.ending)),
    steps: clause.positions.filter(it => !it.isRetired).map(stepOf),
    retired: clause.positions.filter(it => it.isRetired).map(stepOf),
  }
}

function flaggedInAllTime(clause) {
  const negotiations = negotiationsOf([...deals.values()], [clause])
  const isFlagged = ({ id, wordings }) => tallyOf(negotiations, { position_id: id, version: wordings.length }).is_flagged
  return clause.positions.filter(it => !it.isRetired && isFlagged(it)).map(it => it.id)
}

function roundsOf({ clause_id, offers, outcome }) {
  const { positions } = clauses.find(it => it.id === clause_id)
  return offers.map(offer => {
    const { wordings } = positions.find(it => it.id === offer.position_id)
    const is_reworded = offer.version < wordings.length
    return { ...wordings[offer.version - 1], is_accepted: isSame(offer, outcome.accepted), is_reworded }
  })
}

// ## What the team does
// Each function that plans a call makes its choices at once, so they're the same in every run.

let seed = 1, reportCount = 0

function randomBelow(limit) {
  seed = (seed * 48271) % 2147483647
  return seed % limit
}

const oneOf = items => items[randomBelow(items.length)]
const times = (count, make) => Array.from({ length: count }, make)
const wordsOf = title => ({ title, text: `${title}.${" The parties agree.".repeat(100)}` })

async function invite(name) {
  const user = { name, email: `${name}@example.com` }, since = printed.length
  await call(head, "people/invite", { ...user, role: "lawyer" })
  const [, code] = await waitFor("an invitation", () => printed.slice(since).match(/\/reset#([\w.-]+)[^\w.-]/))
  await call({}, "reset/set_password", { code, password })
  await call(user, "account/sign_in", { email: user.email, password })
  team.push(user)
}

async function addClause(name) {
  const clause = { id: await call(head, "playbook/add", { details: { name } }), positions: [] }
  for (let step = 1; step <= stepCount; step++) {
    const words = wordsOf(`${name}, step ${step}`)
    const id = await call(head, "ladders/add", { clause_id: clause.id, words })
    clause.positions.push({ id, wordings: [words] })
  }
  clauses.push(clause)
}

// The second step is never accepted, so that there's something to flag, and the fourth has gone cold.
function negotiate({ id, positions }, monthsAgo) {
  const refused = monthsAgo < 6 ? [positions[1].id, positions[3].id] : [positions[1].id]
  const opening = oneOf(positions)
  const offers = [opening, ...positions.filter(it => it !== opening && randomBelow(3) === 0)]
    .map(it => ({ position_id: it.id, version: 1 + randomBelow(it.wordings.length) }))
  const accepted = oneOf([null, ...offers.filter(it => !refused.includes(it.position_id))])
  return { clause_id: id, offers, outcome: accepted ? { accepted } : "none_accepted" }
}

function explain({ clause_id }, status, number) {
  const reason = status === "signed" ? "off_ladder" : oneOf(["off_ladder", "broke_deal", "left_open"])
  return { clause_id, reason, terms: reason === "off_ladder" ? `Secret terms ${number}, ${clause_id}` : "" }
}

// Every deal ends on the first or the last day of a month, where a period's edges are.
function newReport(negotiated) {
  const today = new Date(), monthsAgo = randomBelow(oneOf([15, 200]))
  const day = new Date(Date.UTC(today.getUTCFullYear(), today.getUTCMonth() - monthsAgo, oneOf([0, 1])))
  const number = ++reportCount, ended_on = day.toISOString().slice(0, 10)
  const clauses = negotiated.map(clause => negotiate(clause, monthsAgo))
  const status = oneOf(["signed", "lost"])
  const reasons = clauses.filter(it => !it.outcome.accepted).map(it => explain(it, status, number))
  return { name: `Secret deal ${number}`, note: `Secret note ${number}`, ended_on, status, clauses, reasons, set_aside: [] }
}

function planReport(lawyer, negotiated, details = {}) {
  const report = { ...newReport(negotiated), ...details }
  return async () => {
    const id = await call(lawyer, "reports/add", { report })
    deals.set(id, { id, lawyer, report })
  }
}

function planCorrection(deal) {
  const change = { was: deal.report, now: newReport(clauses) }
  return async () => {
    await call(deal.lawyer, "reports/correct", { id: deal.id, change })
    deal.report = change.now
  }
}

function planDeletion({ id, lawyer, report }) {
  const user = oneOf([lawyer, head])
  return async () => {
    await call(user, "reports/delete", { id, seen: report })
    deals.delete(id)
  }
}

// Some rewordings go back to the first words, which starts a fresh tally too.
function planRewording({ id, wordings }) {
  const goesBack = wordings.length === 2 && randomBelow(2) === 0
  const now = goesBack ? wordings[0] : wordsOf(`${wordings[0].title}, version ${wordings.length + 1}`)
  return async () => {
    await call(head, "ladders/reword", { id, change: { was: wordings.at(-1), now } })
    wordings.push(now)
  }
}

function planRound(lawyer) {
  const own = [...deals.values()].filter(deal => deal.lawyer === lawyer)
  const takeSome = count => times(Math.min(count, own.length), () => own.splice(randomBelow(own.length), 1)[0])
  return [
    ...takeSome(5).map(planCorrection),
    ...takeSome(3).map(planDeletion),
    ...times(dealsPerRound, () => planReport(lawyer, clauses)),
    ...times(4, () => planReport(lawyer, [oneOf(clauses)])),
  ]
}

// Ten clauses end off the ladder, with the most terms allowed, in the longest characters.
async function reportLongestTerms(lawyer) {
  const longest = (letter, count = 10) => ({
    ...newReport([]),
    clauses: clauses.slice(0, count).map(clause => ({ ...negotiate(clause, 0), outcome: "none_accepted" })),
    reasons: clauses.slice(0, count).map(({ id }) => ({ clause_id: id, reason: "off_ladder", terms: letter.repeat(10_000) })),
  })
  await assert.rejects(call(lawyer, "reports/add", { report: longest("𝐖", 11) }), /100,000 characters in all/)
  const was = longest("𝐖"), now = longest("𝐗")
  const id = await timed(lawyer, "reports/add", { report: was })
  await timed(lawyer, "reports/correct", { id, change: { was, now } })
  assertSent((await timed(head, "deals/one", { id })).report, now)
  deals.set(id, { id, lawyer, report: now })
}

// Everyone uses one name, of the greatest length, on days that are up to half a year apart.
function planNamesakes(lawyer) {
  let daysAgo = 0
  return times(40, () => {
    daysAgo += oneOf([1, 30, 31, 32 + randomBelow(150)])
    const ended_on = new Date(Date.now() - daysAgo * msPerDay).toISOString().slice(0, 10)
    return planReport(lawyer, [oneOf(clauses)], { name: "Secret ".padEnd(120, "W"), ended_on })
  })
}

async function playRound() {
  const plans = [...team.map(planRound), clauses.map(clause => planRewording(oneOf(clause.positions)))]
  await Promise.all(plans.map(async plan => { for (const send of plan) await send() }))
}

// The head archives a clause, retires a step, raises the threshold and disables a lawyer.
async function tidyUp() {
  await call(head, "playbook/set_archived", { id: clauses[0].id, is_archived: true })
  clauses[0].isArchived = true

  const position = clauses[1].positions[2]
  const seen = { position_id: position.id, version: position.wordings.length, standing: "in_use" }
  await call(head, "ladders/set_standing", { seen, standing: "retired" })
  position.isRetired = true

  await call(head, "funnels/set_often", { change: { was: often, now: 100 } })
  often = 100

  const leaver = team.pop(), people = await call(head, "people/list", {})
  await call(head, "people/set_disabled", { id: people.find(it => it.email === leaver.email).id, is_disabled: true })
  await assert.rejects(call(leaver, "deals/list", {}), /: 401 /)
}

// ## Comparing the two

const slowest = {}

// The server leaves out a field that's null.
function assertSent(sent, expected) {
  assert.deepEqual(sent, JSON.parse(JSON.stringify(expected, (_, value) => value ?? undefined)))
}

async function timed(user, name, args) {
  const start = performance.now(), result = await call(user, name, args)
  slowest[name] = Math.max(slowest[name] ?? 0, Math.round(performance.now() - start))
  return result
}

// Returns the answer, and the deals that it should count. It asks again if a month ended meanwhile.
async function askAbout(period, user, name, args) {
  const month = thisMonth(), answer = await timed(user, name, { ...args, period })
  return month === thisMonth() ? [answer, dealsIn(period, month)] : askAbout(period, user, name, args)
}

function shownFunnel({ summary, endings, steps, retired }) {
  const shownStep = ({ position, tally, earlier }) =>
    [...earlier.map((it, i) => [position.earlier[i].words.title, it]), [position.current.words.title, tally]]
  return { summary, endings, steps: steps.map(shownStep), retired: retired.map(shownStep) }
}

async function compareOverview(user, period) {
  const [overview, counted] = await askAbout(period, user, "funnels/overview")
  const inUse = clauses.filter(clause => !clause.isArchived)
  const shown = counted.filter(deal => negotiationsOf([deal], inUse).length > 0)
  assertSent({ ...overview, funnels: overview.funnels.map(shownFunnel) }, {
    deal_count: shown.length,
    statuses: countEach(statuses, shown.map(deal => deal.report.status)),
    summary: summaryOf(negotiationsOf(counted, inUse)),
    funnels: inUse.map(clause => funnelOf(clause, counted)),
    often,
    flagged_in_all_time: inUse.flatMap(flaggedInAllTime),
  })
}

async function compareFunnel(user, period, clause) {
  const [funnel, counted] = await askAbout(period, user, "funnels/one", { clause_id: clause.id })
  assertSent(shownFunnel(funnel), funnelOf(clause, counted))
}

async function compareTrails(user, period, clause) {
  const [trails, counted] = await askAbout(period, user, "trails/list", { clause_id: clause.id })
  assertSent(trails, counted.flatMap(deal => negotiationsOf([deal], [clause]).map(negotiation => ({
    deal: maySee(user, deal) ? { id: deal.id, name: deal.report.name, lawyer: deal.lawyer.name, is_marked: isMarked(user, deal) } : null,
    month: deal.report.ended_on.slice(0, 7),
    status: deal.report.status,
    ending: negotiation.ending,
    stops: roundsOf(negotiation).map(({ text, ...stop }, i) => ({ offer: negotiation.offers[i], ...stop })),
  }))))
}

async function compareTerms(user, period, clause) {
  const [terms, counted] = await askAbout(period, user, "terms/list", { clause_id: clause.id })
  const readable = counted.filter(deal => maySee(user, deal) && reasonFor(deal.report, clause.id)?.reason === "off_ladder")
  assertSent(terms, readable.map(({ id, lawyer, report }) => ({
    deal_id: id,
    deal_name: report.name,
    lawyer: lawyer.name,
    ended_on: report.ended_on,
    text: reasonFor(report, clause.id).terms,
  })))
}

async function compareDeals(user) {
  const all = dealsIn("all_time", thisMonth())
  assertSent(
    (await timed(user, "deals/list", {})).map(it => [it.id, it.name, it.lawyer, it.ended_on, it.status, it.is_marked]),
    all.filter(it => maySee(user, it)).map(it => [it.id, it.report.name, it.lawyer.name, it.report.ended_on, it.report.status, isMarked(user, it)]),
  )

  assertSent(
    await timed(user, "deals/own", {}),
    all.filter(it => it.lawyer === user).map(({ id, report }) => ({ id, name_key: report.name.toLowerCase(), ended_on: report.ended_on })),
  )

  for (const deal of times(50, () => oneOf(all))) {
    const opening = call(user, "deals/one", { id: deal.id })
    if (!maySee(user, deal)) {
      await assert.rejects(opening, /: 404 /)
      continue
    }

    const opened = await opening
    assertSent(opened.report, deal.report)
    assertSent(
      opened.clauses.map(it => it.rounds.map(({ wording, ...round }) => ({ ...wording.words, ...round }))),
      deal.report.clauses.map(roundsOf),
    )
  }
}

async function compareMatches(user) {
  const marked = [...deals.values()].filter(deal => maySee(user, deal) && isMarked(user, deal))
  assert.ok(marked.length > 0, "some deals are marked")
  for (const deal of marked) {
    const matches = matchesOf(user, deal)
      .map(({ id, lawyer, report }) => ({ id, lawyer: lawyer.name, ended_on: report.ended_on }))
      .sort((one, other) => other.ended_on.localeCompare(one.ended_on) || one.lawyer.localeCompare(other.lawyer, "en"))
    assertSent((await timed(user, "deals/one", { id: deal.id })).matches, matches)
  }
}

// Each person looks at the overview, at their deals, and at a different clause.
async function compareAll() {
  for (const [i, user] of team.entries()) {
    await compareDeals(user)
    await compareMatches(user)
    for (const period in monthsIn) {
      await compareOverview(user, period)
      await compareFunnel(user, period, clauses[i])
      await compareTrails(user, period, clauses[i])
      await compareTerms(user, period, clauses[i])
    }
  }
}

try {
  await startServer()
  await call(head, "account/sign_in", { email: head.email, password })
  for (const name of ["ann", "bo", "cy", "di", "ed"]) await invite(name)
  for (let i = 0; i < clauseCount; i++) await addClause(`Clause ${i}`)
  for (let round = 0; round < roundCount; round++) await playRound()
  await Promise.all(team.map(planNamesakes).map(async plan => { for (const send of plan) await send() }))
  for (const lawyer of team) await reportLongestTerms(lawyer)
  assert.ok([...deals.values()].filter(deal => deal.report.clauses.length === clauseCount).length >= 2000)
  await compareAll()
  assert.ok(coldCount > 0, "some steps have gone cold")

  await tidyUp()
  await killServer()
  await startServer()
  await compareAll()
  assert.ok(printed.includes("reports/add") && !printed.includes("Secret"), "the log has calls, but no names or terms")
  for (const name in slowest) console.log(`${name}: at most ${slowest[name]} ms`)
} finally {
  await killServer()
  rmSync(data, { recursive: true })
}
END
