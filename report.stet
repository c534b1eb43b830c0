// A plan as text for people.

pub module

import unicode
import ./kiosk_cash { Delivery, Plan }

// A row for each agent, and then the totals.
pub fn delivery_list(plan: Plan) -> Text {
  var rows: List<List<Text>> = [["Agent", "Bundles", "Cash", "Refused before", "After", "Minimum"]]
  for delivery in plan.deliveries {
    rows.push([
      delivery.agent,
      "{delivery.bundles}",
      delivery.cash.text().with_commas(),
      "{delivery.refused_before}",
      "{delivery.refused_after}",
      minimum_note(delivery),
    ])
  }

  unicode.format_table(rows, [:left, :right, :right, :right, :right]) + "\n" + totals(plan)
}

// A row for each award, in the order that they were made.
pub fn explanation(plan: Plan) -> Text {
  if plan.awards.is_empty() { return "Nothing was awarded beyond the minimums.\n" }

  var rows: List<List<Text>> = [["Award", "Agent", "Bundles", "Refusals prevented"]]
  for index, award in plan.awards {
    name = plan.deliveries[award.agent].agent
    rows.push(["{index + 1}", name, "{award.lot.bundles}", "{award.lot.gain}"])
  }

  unicode.format_table(rows, [:right, :left, :right, :right])
}

fn minimum_note(delivery: Delivery) -> Text {
  short = delivery.shortfall
  minimum = delivery.for_minimum + short.cannot_pay + short.van_empty
  if minimum == 0 { return "" }

  var note = "{minimum}"
  if short.cannot_pay > 0 { note.add(", {short.cannot_pay} short (can't pay)") }
  if short.van_empty > 0 { note.add(", {short.van_empty} short (van empty)") }
  note
}

fn totals(plan: Plan) -> Text {
  delivered = plan.deliveries.sum(delivery => delivery.bundles)
  before = plan.deliveries.sum(delivery => delivery.refused_before)
  after = plan.deliveries.sum(delivery => delivery.refused_after)
  "Bundles: {delivered} delivered, {plan.kept_back} kept back.\n"
    + "Withdrawals refused in the replay: {before} before, {after} after.\n"
}
