#!/usr/bin/env node
// On the built server, 1,000 members ask for a listing of 999 scarce packets, each with a promise
// and the longest message. Its owner gives to everyone, in two calls at once.
// Their joining takes over a minute on the build that the gate uses. So run this after `stet build`:
//
//     PROGRAM=tmp/main DATA=$(mktemp -d) PORT=8097 URL=http://127.0.0.1:8097 slow/crowd.mjs
import assert from "node:assert/strict"
import { spawn } from "node:child_process"
import { once } from "node:events"
import { request } from "node:http"
import { json } from "node:stream/consumers"
import { setTimeout as sleep } from "node:timers/promises"

const password = "a-password"
const server = spawn(process.env.PROGRAM, {
  env: { ...process.env, ADMIN_EMAIL: "admin@example.com", ADMIN_PASSWORD: password, SMTP: "log" },
  timeout: 500_000,
})

let log = ""
for (const output of [server.stdout, server.stderr]) output.on("data", text => (log += text))

async function until(find) {
  for (let tries = 0; tries < 12_000 && !find(); tries++) await sleep(5)
  return find() || assert.fail(`the log doesn't have ${find}`)
}

// Returns a function that calls an export, and keeps its own session. Joining is limited for each
// address, so each client has its own on the loopback network.
function newClient(number) {
  let cookie = ""
  const localAddress = `127.1.${Math.floor(number / 250)}.${1 + (number % 250)}`
  return async (name, input = {}) => {
    const headers = { "content-type": "application/json", origin: process.env.URL, cookie }
    const options = { method: "POST", headers, localAddress, agent: false }
    const sent = request(`${process.env.URL}/_calls/${name}`, options).end(JSON.stringify(input))
    const [reply] = await once(sent, "response")
    const body = await json(reply)
    assert.equal(reply.statusCode, 200, `${name}: ${JSON.stringify(body)}`)
    cookie = reply.headers["set-cookie"]?.[0].split(";")[0] ?? cookie
    return body
  }
}

async function joined(number) {
  const client = newClient(number)
  const joining = { name: `member ${number}`, email: `member${number}@example.com`, password }
  const start = log.length
  await client("account/join", { ...joining, code: null })
  const [, code] = await until(() => log.slice(start).match(/mail: +(\w{4}-\w{4}-\w{4})/))
  await client("account/join", { ...joining, code })
  return client
}

async function timed(what, call) {
  const start = performance.now()
  const result = await call()
  console.log(`${what}: ${Math.round(performance.now() - start)} ms`)
  return result
}

try {
  await until(() => /^ready/m.test(log))
  const ann = newClient(0)
  await ann("account/sign_in", { email: "admin@example.com", password })
  const blank = { description: "", saving_tips: "" }
  const details = { name: "Bean", crop: "bean", last_sold: 2011, scarce_level: 999, ...blank }
  const variety_id = await ann("varieties/add", { details })
  await ann("listings/add", { variety_id, new: { packets: 999, source: "company", year: 2024 } })
  const [{ id: listing_id }] = await ann("listings/mine")

  const purpose = { save_seed: new Date(Date.now() + 100 * 86_400_000).toISOString().slice(0, 10) }
  const terms = { purpose, message: "🌱".repeat(300), address: "🏡".repeat(300) }
  for (let number = 1; number <= 1_000; number++) {
    await (await joined(number))("asking/ask", { listing_id, terms })
  }

  const shown = (await timed("the requests", () => ann("inbox/waiting"))).map(it => it.offer)
  const give = () => ann("handouts/give", { shown })
  const replies = await timed("giving twice", () => Promise.all([give(), give()]))
  const [second, first] = replies.sort((a, b) => a.given - b.given)
  assert.deepEqual([first.given, second.given, second.passed_over.length], [999, 0, 1_000])
  assert.deepEqual(first.passed_over.map(it => it.asker_name), ["member 1000"])

  const gifts = await timed("the gifts", () => ann("inbox/gifts"))
  assert.equal(gifts.filter(gift => gift.promise && gift.address && gift.seed.year === 2024).length, 999)
  const { movements } = await ann("history/of_variety", { variety_id })
  assert.deepEqual(movements.slice(-3).map(it => [it.change, it.total]), [[-1, 2], [-1, 1], [-1, 0]])
  await timed("the emails", () => until(() => log.split("said yes").length - 1 === 999))
} finally {
  if (server.kill()) await once(server, "exit")
}
