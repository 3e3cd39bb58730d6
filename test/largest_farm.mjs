#!/usr/bin/env node
// Fills the built server with the largest farm that it allows and with many invitations, and checks
// the answers at that size.
import assert from "node:assert/strict"
import { daysAgo, logged, newClient, password, server, settings } from "./support/server.mjs"

async function addPond(farm, name) {
  const stock = { alive: 100_000_000, counted_on: daysAgo(360), weekly_loss: 0 }
  const pond_id = await farm("ponds/add", { details: { name, estimates: { stock, daily_feed: 0 } } })
  const samples = [{ day: daysAgo(8), weight: 190 }, { day: daysAgo(1), weight: 200 }]
  for (const sample of samples) await farm("samples/add", { pond_id, crop: 1, sample })
}

try {
  await logged(/^ready/m)
  const [buyer, farm] = [newClient(), newClient()]
  await buyer("account/sign_in", { email: settings.ADMIN_EMAIL, password })
  const grades = Array.from({ length: 20 }, (_, i) => ({ id: i, name: `G${i}`, from: i * 10, price: 50 * (i + 1) }))
  await buyer("prices/post", { change: { was: { grades: [] }, now: { grades } } })

  await buyer("people/invite", { name: "Big", email: "big@example.com", role: "farmer" })
  await farm("reset/set_password", { code: (await logged(/\/reset#([\w-]+)/))[1], password })
  await farm("account/sign_in", { email: "big@example.com", password })
  for (let number = 1; number <= 200; number++) await addPond(farm, `Pond ${number}`)
  await assert.rejects(addPond(farm, "One more"), /A farm can have up to 200 ponds/)

  // Each pond has 20,000,000 kg at $1,000.
  console.time("listing 200 ponds")
  const { reports } = await farm("ponds/list")
  console.timeEnd("listing 200 ponds")
  assert.equal(reports.length, 200)
  for (const { pond, outlook } of reports) {
    const week = outlook.ready.weeks[2]
    assert.equal(week.value, 20_000_000_000)
    await farm("deals/ask", { pond_id: pond.id, seen: week.projection, note: "" })
  }

  const offered = grades.map(grade => grade.price)
  const { rows } = await buyer("harvests/list", { shelf: "open", query: { page_size: 200 } })
  for (const { standing } of rows) {
    await buyer("deals/confirm", { seen: standing, list_number: 1, offered, note: "" })
  }

  const intake = await buyer("intake/by_week")
  assert.equal(intake.reduce((sum, week) => sum + week.cost, 0), 4_000_000_000_000)

  // Each harvest is moved to this week, and goes through every answer to the largest statement.
  const reason = "🦐".repeat(500)
  const landed = { graded: grades.map(() => 999_000), rejected: 20_000, reason }
  for (const { pond, outlook } of reports) {
    const seen = async () => (await farm("ponds/one", { id: pond.id })).harvest.standing
    await farm("deals/call_off", { seen: await seen(), reason })
    await farm("deals/ask", { pond_id: pond.id, seen: outlook.ready.weeks[0].projection, note: "" })
    await buyer("deals/confirm", { seen: await seen(), list_number: 1, offered, note: "" })
    for (const answer of ["dispute", "deny_delivery", "accept"]) {
      await buyer("deals/weigh", { seen: await seen(), landed })
      await farm(`deals/${answer}`, { seen: await seen(), ...(answer !== "accept" && { reason }) })
    }
  }

  const accepted = await buyer("harvests/list", { shelf: "closed", query: { search: "accepted", page_size: 200 } })
  const paid = 200 * 999_000 * 10_500 // The twenty prices add up to $10,500.
  assert.equal(accepted.rows.reduce((sum, harvest) => sum + harvest.total, 0), paid)
  // Each pond has one harvest that was called off, and one that was accepted.
  const totals = { "20,000,000 kg": 400, "$10,489,500,000.00": 200, "10489500000": 200, "Pond 1": 2 }
  for (const [search, total] of Object.entries(totals)) {
    assert.equal((await buyer("harvests/list", { shelf: "closed", query: { search } })).total, total, search)
  }

  // Every pond is restocked, and then gets its harvest back. The last has a year of daily samples
  // in both its earlier crop and its new one.
  const one = id => farm("ponds/one", { id })
  const restock = async id => {
    const { pond } = await one(id)
    await farm("ponds/restock", { seen: pond, details: pond.details })
  }
  const undo = async id => {
    const shown = await one(id)
    await farm("ponds/undo_restock", { seen: shown.pond, offered: shown.undo })
  }
  const sampleDaily = async (pond_id, weight) => {
    const { crop } = (await one(pond_id)).pond
    for (let days = 0; days < 365; days++) await farm("samples/add", { pond_id, crop, sample: { day: daysAgo(days), weight } })
  }
  const crops = async () => (await farm("ponds/list")).reports.map(it => [it.pond, it.harvest?.standing])
  const last = reports.at(-1).pond.id
  await restock(last)
  await sampleDaily(last, 200)
  const before = await crops()
  for (const { pond } of reports) await restock(pond.id)
  await sampleDaily(last, 0.1)
  for (const { pond } of reports) await undo(pond.id)
  assert.deepEqual(await crops(), before)

  // A second admin leaves 2,000 invitations open, and is disabled.
  const leaver = newClient()
  await buyer("people/invite", { name: "Cy", email: "cy@example.com", role: "admin" })
  await leaver("reset/set_password", { code: (await logged(/cy@example.com[^#]*#([\w-]+)/))[1], password })
  await leaver("account/sign_in", { email: "cy@example.com", password })
  const emails = Array.from({ length: 2_000 }, (_, i) => `guest-${i}@example.com`)
  for (const email of emails) await leaver("people/invite", { name: "Guest", email, role: "admin" })
  const { id } = (await buyer("people/list")).find(person => person.name === "Cy")
  console.time("withdrawing 2,000 invitations")
  const withdrawn = await buyer("people/set_disabled", { id, is_disabled: true })
  console.timeEnd("withdrawing 2,000 invitations")
  assert.deepEqual(withdrawn.sort(), emails.sort()) // Those of one millisecond are in no order.
  assert.equal((await buyer("people/list")).length, 3)
} finally {
  server.kill()
}
