// A plan as text for people.

pub module

import unicode
import ./kiosk_cash { Delivery, Plan }

// A row for each agent, then the totals, and then the agents who would refuse more customers.
pub fn delivery_list(plan: Plan) -> Text {
  var rows: List<List<Text>> = [
    [
      "Agent",
      "Bundles",
      "Cash",
      "Withdrawals refused",
      "After",
      "Deposits refused",
      "After",
      "Minimum",
    ],
  ]

  for delivery in plan.deliveries {
    rows.push([
      delivery.agent,
      "{delivery.bundles}",
      delivery.cash.text().with_commas(),
      "{delivery.refused_before}",
      "{delivery.refused_after}",
      "{delivery.deposits_refused_before}",
      "{delivery.deposits_refused_after}",
      minimum_note(delivery),
    ])
  }

  list = unicode.format_table(rows, [:left, :right, :right, :right, :right, :right, :right])
  list + "\n" + totals(plan) + plan.deliveries.map(harm_note).join("")
}

// A row for each award, in the order that they were made.
pub fn explanation(plan: Plan) -> Text {
  if plan.awards.is_empty() { return "Nothing was awarded beyond the minimums.\n" }

  var rows: List<List<Text>> = [["Award", "Agent", "Bundles", "Refusals prevented"]]
  for index, award in plan.awards {
    name = plan.deliveries[award.agent].agent
    rows.push(["{index + 1}", name, "{award.lot.bundles}", "{award.lot.gain}"])
  }

  unicode.format_table(rows, [:right, :left, :right, :right])
}

fn minimum_note(delivery: Delivery) -> Text {
  short = delivery.shortfall
  minimum = delivery.for_minimum + short.cannot_pay + short.van_empty
  if minimum == 0 { return "" }

  var note = "{minimum}"
  if short.cannot_pay > 0 { note.add(", {short.cannot_pay} short (can't pay)") }
  if short.van_empty > 0 { note.add(", {short.van_empty} short (van empty)") }
  note
}

fn totals(plan: Plan) -> Text {
  delivered = plan.deliveries.sum(delivery => delivery.bundles)
  before = plan.deliveries.sum(delivery => delivery.refused_before)
  after = plan.deliveries.sum(delivery => delivery.refused_after)
  deposits_before = plan.deliveries.sum(delivery => delivery.deposits_refused_before)
  deposits_after = plan.deliveries.sum(delivery => delivery.deposits_refused_after)
  "Bundles: {delivered} delivered, {plan.kept_back} kept back.\n"
    + "Withdrawals refused in the replay: {before} before, {after} after.\n"
    + "Deposits refused in the replay: {deposits_before} before, {deposits_after} after.\n"
}

fn harm_note(delivery: Delivery) -> Text {
  before = delivery.refused_before + delivery.deposits_refused_before
  after = delivery.refused_after + delivery.deposits_refused_after
  if after <= before { return "" }

  // As a table of one cell, the name is made safe to print just as it is in the list.
  note = "{delivery.agent} would refuse more customers in all: {before} before, {after} after."
  unicode.format_table([[note]], [:left])
}
