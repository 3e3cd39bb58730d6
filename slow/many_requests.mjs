// Anyone may join, and a request is never erased. This piles them up, as a stranger or many years
// would, and checks that a buyer's screens still load. It takes a few minutes:
//
//     stet build && DATA=$(mktemp -d) PROGRAM=tmp/main PORT=8099 URL=http://127.0.0.1:8099 node slow/many_requests.mjs
import assert from "node:assert/strict"
import { daysAgo, logged, newClient, password, server, settings } from "../test/support/server.mjs"

const note = "🦐".repeat(500) // The longest that's allowed.
const buyer = newClient()
const refused = []

// Returns a farm that has 200 ponds, and for each pond the input that requests it.
async function newFarm(name, weeksAhead = 2) {
  const [farm, email] = [newClient(), `${name}@example.com`]
  await buyer("people/invite", { name, email, role: "farmer" })
  const [, code] = await logged(new RegExp(`${email}[^#]*#([\\w-]+)`))
  await farm("reset/set_password", { code, password })
  await farm("account/sign_in", { email, password })
  const estimates = { stock: { alive: 1_000, counted_on: daysAgo(1), weekly_loss: 0 }, daily_feed: 1 }
  await Promise.all(Array.from({ length: 200 }, async (_, number) => {
    const pond_id = await farm("ponds/add", { details: { name: `Pond ${number}`, estimates } })
    for (const age of [8, 1]) await farm("samples/add", { pond_id, crop: 1, sample: { day: daysAgo(age), weight: 10 } })
  }))

  const { reports } = await farm("ponds/list")
  const asks = reports.map(it => ({ pond_id: it.pond.id, seen: it.outlook.ready.weeks[weeksAhead].projection, note }))
  return [farm, asks]
}

// Returns the reply. A query that's refused fails the script, once the others have been tried.
async function timed(path, input) {
  const label = `${path} ${JSON.stringify(input ?? {})}`
  console.time(label)
  const reply = await buyer(path, input).catch(() => void refused.push(label))
  console.timeEnd(label)
  return reply
}

try {
  await logged(/^ready/m)
  await buyer("account/sign_in", { email: settings.ADMIN_EMAIL, password })
  const grades = Array.from({ length: 20 }, (_, i) => ({ id: i, name: `Grade ${i}`, from: i * 10, price: i + 1 }))
  await buyer("prices/post", { change: { was: { grades: [] }, now: { grades } } })

  // One farm asks and withdraws 50,000 times.
  const [farm, asks] = await newFarm("restless")
  await Promise.all(asks.map(async ask => {
    for (let round = 0; round < 250; round++) {
      const seen = { id: await farm("deals/ask", ask), status: "waiting", confirmed: null, statement: null, step_count: 1 }
      await farm("deals/withdraw", { seen })
    }
  }))

  const closed = await timed("harvests/list", { shelf: "closed", query: {} })

  // Then 300 farms leave 60,000 waiting.
  for (let number = 0; number < 300; number++) {
    const [farm, asks] = await newFarm(`farm-${number}`)
    await Promise.all(asks.map(ask => farm("deals/ask", ask)))
  }

  const open = await timed("harvests/list", { shelf: "open", query: { page_size: 1e9 } })
  const found = await timed("harvests/list", { shelf: "open", query: { search: "farm-299", sort: "-pond,farm" } })
  const waiting = await timed("harvests/waiting_count")
  const intake = await timed("intake/by_week")
  assert.deepEqual(refused, [])
  assert.deepEqual([closed.total, open.total, waiting], [50_000, 60_000, 60_000])
  assert.deepEqual([found.total, found.rows[0].terms.pond_name], [200, "Pond 199"])
  assert.equal(intake.reduce((sum, week) => sum + week.waiting, 0), 600_000)

  // Then 50 farms deliver 10,000 harvests this week, in every grade, and accept them.
  const landed = { graded: grades.map(() => 10), rejected: 1, reason: note }
  for (let number = 0; number < 50; number++) {
    const [farm, asks] = await newFarm(`seller-${number}`, 0)
    await Promise.all(asks.map(async ask => {
      const id = await farm("deals/ask", ask)
      const seen = async () => (await farm("harvests/one", { id })).standing
      await buyer("deals/confirm", { seen: await seen(), list_number: 1, offered: grades.map(it => it.price), note })
      await buyer("deals/weigh", { seen: await seen(), landed })
      await farm("deals/accept", { seen: await seen() })
    }))
  }

  const accepted = await timed("harvests/list", { shelf: "closed", query: { search: "accepted", sort: "price,grade", page_size: 1e9 } })
  const delivered = await timed("intake/by_week")
  assert.deepEqual(refused, [])
  assert.deepEqual([accepted.total, accepted.rows.length], [10_000, 1_000])
  assert.deepEqual([delivered[0].delivered, delivered[0].delivered_total], [2_010_000, 21_000_000])
} finally {
  server.kill()
}
