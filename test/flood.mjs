#!/usr/bin/env node
// One member of the built server lists and recounts until they're refused, with the longest notes.
// They can then still put a packet back once there's room for its listing, others can read a
// variety's listings, and a curator can disable the member.
import assert from "node:assert/strict"
import { spawn } from "node:child_process"
import { once } from "node:events"
import { setTimeout as sleep } from "node:timers/promises"

const password = "a-password"
const server = spawn(process.env.PROGRAM, {
  env: { ...process.env, ADMIN_EMAIL: "admin@example.com", ADMIN_PASSWORD: password, SMTP: "log" },
  timeout: 120_000,
})

let log = ""
for (const output of [server.stdout, server.stderr]) output.on("data", text => (log += text))

async function logged(pattern) {
  for (let tries = 0; tries < 600 && !pattern.test(log); tries++) await sleep(50)
  assert.match(log, pattern)
  return log.match(pattern)
}

// Returns a function that calls an export, and keeps its own session.
function newClient() {
  let cookie = ""
  return async (name, input = {}) => {
    const reply = await fetch(`${process.env.URL}/_calls/${name}`, {
      method: "POST",
      headers: { "content-type": "application/json", origin: process.env.URL, cookie },
      body: JSON.stringify(input),
    })

    cookie = reply.headers.get("set-cookie")?.split(";")[0] ?? cookie
    return { status: reply.status, body: await reply.json() }
  }
}

// Returns how many calls in a row are accepted, of up to `most`.
async function countAccepted(most, call) {
  for (let count = 0; count < most; count++) {
    const { status } = await call(count)
    if (status === 400) return count
    assert.equal(status, 200)
  }

  return most
}

try {
  await logged(/^ready/m)
  const [admin, bo] = [newClient(), newClient()]
  await admin("account/sign_in", { email: "admin@example.com", password })
  const joining = { name: "bo", email: "bo@example.com", password }
  await bo("account/join", { ...joining, code: null })
  await bo("account/join", { ...joining, code: (await logged(/mail: +(\w{4}-\w{4}-\w{4})/))[1] })

  const varieties = []
  for (let number = 0; number < 201; number++) {
    const blank = { description: "", saving_tips: "" }
    const details = { name: `Bean ${number}`, crop: "bean", last_sold: 2011, scarce_level: 3, ...blank }
    varieties.push((await admin("varieties/add", { details })).body)
  }

  const note = "🌱".repeat(300)
  const list = variety_id =>
    bo("listings/add", { variety_id, new: { packets: 1, source: "company", year: 2024, note } })

  // The last variety's first listing runs out, since its only packet is given to the admin.
  await list(varieties[200])
  const purpose = { save_seed: new Date(Date.now() + 100 * 86_400_000).toISOString().slice(0, 10) }
  const terms = { purpose, message: note, address: note }
  await admin("asking/ask", { listing_id: (await bo("listings/mine")).body[0].id, terms })
  await bo("giving/give", { seen: (await bo("inbox/waiting")).body[0].offer })

  assert.equal(await countAccepted(5_000, () => list(varieties[0])), 10)
  assert.equal(await countAccepted(2_000, count => list(varieties[1 + (count % 200)])), 1_990)

  const mine = (await bo("listings/mine")).body
  assert.equal(mine.length, 2_000)
  const recount = count => {
    const [was, now] = count % 2 === 0 ? [1, 2] : [2, 1]
    const change = { was: { packets: was, note }, now: { packets: now, note } }
    return bo("listings/recount", { id: mine[0].id, change })
  }
  assert.equal(await countAccepted(5_000, recount), 999)

  const putBack = async () =>
    bo("call_offs/by_giver", { seen: (await bo("inbox/gifts")).body[0].stakes, puts_back: true })
  assert.match(JSON.stringify((await putBack()).body), /You have 2000 listings/)
  await bo("listings/take_down", { id: mine[1].id, seen: mine[1].count })
  assert.equal((await putBack()).status, 200)
  assert.equal((await bo("listings/mine")).body.length, 2_000)

  assert.equal((await admin("listings/of_variety", { variety_id: varieties[0] })).body.length, 10)
  const { id } = (await admin("people/list")).body.find(person => person.name === "bo")
  assert.equal((await admin("people/set_disabled", { id, is_disabled: true })).status, 200)
  assert.ok((await admin("varieties/catalog")).body.every(variety => variety.packets_left === 0))
} finally {
  if (server.kill()) await once(server, "exit")
}
