// A plan as text for people.

pub module

import unicode
import ./kiosk_cash { Award, Delivery, Money, Pickup, Plan, Refused, Till, Trip }

// One agent's figures. A plan's list and a trip's have the same rows, and show different columns.
data Row {
  delivery: Delivery,
  collected: Int,
  collected_cash: Money,
  before: Refused,
  after: Refused,  // with all that the list shows, whether delivered or collected
}

table Column         | heading: Str          | align: unicode.Align | is_for_trips_only: Bool {
  agent              | "Agent"               | :left                | false
  bundles            | "Bundles"             | :right               | false
  cash               | "Cash"                | :right               | false
  collected          | "Collect"             | :right               | true
  collected_cash     | "Collected cash"      | :right               | true
  withdrawals_before | "Withdrawals refused" | :right               | false
  withdrawals_after  | "After"               | :right               | false
  deposits_before    | "Deposits refused"    | :right               | false
  deposits_after     | "After"               | :right               | false
  minimum            | "Minimum"             | :left                | false
}

// A row for each agent, then the totals, and then the agents who would refuse more customers.
pub fn delivery_list(plan: Plan) -> Text {
  rows = plan.deliveries.map(delivery_row)
  list_table(rows, Column.all.filter(column => not column.is_for_trips_only))
    + "\n"
    + bundle_totals(plan)
    + refusal_totals(rows)
}

// The same list with the bundles collected, which the counts under After include.
pub fn trip_list(trip: Trip) -> Text {
  rows = List.filled_by(trip.pickups.size, i => trip_row(trip.plan.deliveries[i], trip.pickups[i]))
  list_table(rows, Column.all)
    + "\n"
    + bundle_totals(trip.plan)
    + "Bundles collected: {rows.sum(row => row.collected)} of {trip.allowed} allowed.\n"
    + refusal_totals(rows)
}

// A line for each of the plan's `overfilled_tills`, to put at the end of either list.
pub fn overfilled_notes(plan: Plan, tills: [Till]) -> Text {
  var notes = ""
  for till in tills {
    name = plan.deliveries[till.agent].agent
    cash = till.cash.text().with_commas()
    notes.add(safe_line("{name}'s minimum takes their cash to {cash}, above the cash limit."))
  }

  notes
}

// A row for each award, in the order that they were made.
pub fn explanation(plan: Plan) -> Text {
  if plan.awards.is_empty() { return "Nothing was awarded beyond the minimums.\n" }
  lots_table("Award", plan.awards, plan)
}

// The awards, and then the collections in the order that they were chosen.
pub fn trip_explanation(trip: Trip) -> Text {
  awards = explanation(trip.plan) + "\n"
  if trip.collections.is_empty() { return awards + "Nothing was collected.\n" }
  awards + lots_table("Collection", trip.collections, trip.plan)
}

fn delivery_row(delivery: Delivery) -> Row {
  Row {
    delivery,
    collected: 0,
    collected_cash: 0,
    before: Refused {
      withdrawals: delivery.refused_before,
      deposits: delivery.deposits_refused_before,
    },
    after: Refused {
      withdrawals: delivery.refused_after,
      deposits: delivery.deposits_refused_after,
    },
  }
}

fn trip_row(delivery: Delivery, pickup: Pickup) -> Row {
  Row {
    ..delivery_row(delivery),
    collected: pickup.bundles,
    collected_cash: pickup.cash,
    after: Refused { withdrawals: pickup.refused_after, deposits: pickup.deposits_refused_after },
  }
}

fn Row.cell(self, column: Column) -> Text {
  match column {
    :agent => @delivery.agent
    :bundles => "{@delivery.bundles}"
    :cash => @delivery.cash.text().with_commas()
    :collected => "{@collected}"
    :collected_cash => @collected_cash.text().with_commas()
    :withdrawals_before => "{@before.withdrawals}"
    :withdrawals_after => "{@after.withdrawals}"
    :deposits_before => "{@before.deposits}"
    :deposits_after => "{@after.deposits}"
    :minimum => minimum_note(@delivery)
  }
}

fn list_table(rows: [Row], columns: [Column]) -> Text {
  var cells: List<List<Text>> = [columns.map(column => "{column.heading}")]
  for row in rows { cells.push(columns.map(column => row.cell(column))) }
  unicode.format_table(cells, columns.map(column => column.align))
}

fn lots_table(heading: Str, awards: [Award], plan: Plan) -> Text {
  var rows: List<List<Text>> = [[heading, "Agent", "Bundles", "Refusals prevented"]]
  for index, award in awards {
    name = plan.deliveries[award.agent].agent
    rows.push(["{index + 1}", name, "{award.lot.bundles}", "{award.lot.gain}"])
  }

  unicode.format_table(rows, [:right, :left, :right, :right])
}

fn minimum_note(delivery: Delivery) -> Text {
  short = delivery.shortfall
  minimum = delivery.for_minimum + short.cannot_pay + short.van_empty
  if minimum == 0 { return "" }

  var note = "{minimum}"
  if short.cannot_pay > 0 { note.add(", {short.cannot_pay} short (can't pay)") }
  if short.van_empty > 0 { note.add(", {short.van_empty} short (van empty)") }
  note
}

fn bundle_totals(plan: Plan) -> Text {
  delivered = plan.deliveries.sum(delivery => delivery.bundles)
  "Bundles: {delivered} delivered, {plan.kept_back} kept back.\n"
}

fn refusal_totals(rows: [Row]) -> Text {
  withdrawals_before = rows.sum(row => row.before.withdrawals)
  withdrawals_after = rows.sum(row => row.after.withdrawals)
  deposits_before = rows.sum(row => row.before.deposits)
  deposits_after = rows.sum(row => row.after.deposits)
  "Withdrawals refused in the replay: {withdrawals_before} before, {withdrawals_after} after.\n"
    + "Deposits refused in the replay: {deposits_before} before, {deposits_after} after.\n"
    + rows.map(harm_note).join("")
}

fn harm_note(row: Row) -> Text {
  before = row.before.total()
  after = row.after.total()
  if after <= before { return "" }

  name = row.delivery.agent
  safe_line("{name} would refuse more customers in all: {before} before, {after} after.")
}

// As a table of one cell, a note has its name made safe to print just as it is in the list.
fn safe_line(note: Str) -> Text { unicode.format_table([[note]], [:left]) }
