// A plan as text for people.

pub module

import unicode
import ./kiosk_cash { Award, Delivery, Plan, Till, Trip }

// A row for each agent, then the totals, and then the agents who would refuse more customers.
pub fn delivery_list(plan: Plan) -> Text {
  list_table(list_rows(plan.deliveries))
    + "\n"
    + bundle_totals(plan)
    + refusal_totals(plan.deliveries)
}

// The same list with the bundles collected, which the counts under After include.
pub fn trip_list(trip: Trip) -> Text {
  visits = List.filled_by(trip.pickups.size, i => Delivery {
    ..trip.plan.deliveries[i],
    refused_after: trip.pickups[i].refused_after,
    deposits_refused_after: trip.pickups[i].deposits_refused_after,
  })

  var added: List<List<Text>> = [["Collect", "Collected cash"]]
  for pickup in trip.pickups {
    added.push(["{pickup.bundles}", pickup.cash.text().with_commas()])
  }

  after_cash = 3
  var rows = list_rows(visits)
  for i, edit row in rows { row = row[..after_cash] + added[i] + row[after_cash..] }

  collected = trip.pickups.sum(pickup => pickup.bundles)
  list_table(rows)
    + "\n"
    + bundle_totals(trip.plan)
    + "Bundles collected: {collected} of {trip.allowed} allowed.\n"
    + refusal_totals(visits)
}

// A line for each of the plan's `overfilled_tills`, to put at the end of either list.
pub fn overfilled_notes(plan: Plan, tills: [Till]) -> Text {
  var notes = ""
  for till in tills {
    name = plan.deliveries[till.agent].agent
    cash = till.cash.text().with_commas()
    notes.add(safe_line("{name}'s minimum takes their cash to {cash}, above the cash limit."))
  }

  notes
}

// A row for each award, in the order that they were made.
pub fn explanation(plan: Plan) -> Text {
  if plan.awards.is_empty() { return "Nothing was awarded beyond the minimums.\n" }
  lots_table("Award", plan.awards, plan)
}

// The awards, and then the collections in the order that they were chosen.
pub fn trip_explanation(trip: Trip) -> Text {
  awards = explanation(trip.plan) + "\n"
  if trip.collections.is_empty() { return awards + "Nothing was collected.\n" }
  awards + lots_table("Collection", trip.collections, trip.plan)
}

fn list_rows(deliveries: [Delivery]) -> List<List<Text>> {
  var rows: List<List<Text>> = [
    [
      "Agent",
      "Bundles",
      "Cash",
      "Withdrawals refused",
      "After",
      "Deposits refused",
      "After",
      "Minimum",
    ],
  ]

  for delivery in deliveries {
    rows.push([
      delivery.agent,
      "{delivery.bundles}",
      delivery.cash.text().with_commas(),
      "{delivery.refused_before}",
      "{delivery.refused_after}",
      "{delivery.deposits_refused_before}",
      "{delivery.deposits_refused_after}",
      minimum_note(delivery),
    ])
  }

  rows
}

// Every column between the name and the minimum holds a figure.
fn list_table(rows: [List<Text>]) -> Text {
  var alignments: List<unicode.Align> = [:left]
  alignments.grow_to(rows[0].size - 1, :right)
  unicode.format_table(rows, alignments)
}

fn lots_table(heading: Str, awards: [Award], plan: Plan) -> Text {
  var rows: List<List<Text>> = [[heading, "Agent", "Bundles", "Refusals prevented"]]
  for index, award in awards {
    name = plan.deliveries[award.agent].agent
    rows.push(["{index + 1}", name, "{award.lot.bundles}", "{award.lot.gain}"])
  }

  unicode.format_table(rows, [:right, :left, :right, :right])
}

fn minimum_note(delivery: Delivery) -> Text {
  short = delivery.shortfall
  minimum = delivery.for_minimum + short.cannot_pay + short.van_empty
  if minimum == 0 { return "" }

  var note = "{minimum}"
  if short.cannot_pay > 0 { note.add(", {short.cannot_pay} short (can't pay)") }
  if short.van_empty > 0 { note.add(", {short.van_empty} short (van empty)") }
  note
}

fn bundle_totals(plan: Plan) -> Text {
  delivered = plan.deliveries.sum(delivery => delivery.bundles)
  "Bundles: {delivered} delivered, {plan.kept_back} kept back.\n"
}

fn refusal_totals(deliveries: [Delivery]) -> Text {
  before = deliveries.sum(delivery => delivery.refused_before)
  after = deliveries.sum(delivery => delivery.refused_after)
  deposits_before = deliveries.sum(delivery => delivery.deposits_refused_before)
  deposits_after = deliveries.sum(delivery => delivery.deposits_refused_after)
  "Withdrawals refused in the replay: {before} before, {after} after.\n"
    + "Deposits refused in the replay: {deposits_before} before, {deposits_after} after.\n"
    + deliveries.map(harm_note).join("")
}

fn harm_note(delivery: Delivery) -> Text {
  before = delivery.refused_before + delivery.deposits_refused_before
  after = delivery.refused_after + delivery.deposits_refused_after
  if after <= before { return "" }

  safe_line("{delivery.agent} would refuse more customers in all: {before} before, {after} after.")
}

// As a table of one cell, a note has its name made safe to print just as it is in the list.
fn safe_line(note: Str) -> Text { unicode.format_table([[note]], [:left]) }
