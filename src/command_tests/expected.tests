// What the command should print for a model's plan and for drawn sheets. It shares no code with
// report.stet or main.stet. Tables are written `unpadded`.
import ../drawn_sheets { DrawnRequests, DrawnSheet }
import ../model { ModelAgent, ModelAward, ModelPlan, model_bundle }
import ../replay { Agent }
import ./running {
  no_ids_warning, no_requests_warning, no_times_warning, overfilled_warning, repeats_warning,
  sheet_warning, short_history_warning,
}

// Puts a bar between a table's cells in place of the padding, which the fixed samples check.
pub fn unpadded(output: Str) -> Text {
  var text: Text = output
  while text.contains("   ") { text = text.replace("   ", "  ") }
  text.replace("\n  ", "\n").replace("  ", "|")
}

pub fn money_text(hundredths: Int) -> Text {
  "{(hundredths / 100).with_commas()}.{(hundredths % 100).zero_pad(2)}"
}

pub fn expected_list(model: ModelPlan, loaded: Int, unit: Int, allowed: Int? = none) -> Text {
  withdrawals_before = model.agents.sum(agent => agent.withdrawals_before())
  withdrawals_after = model.agents.sum(agent => agent.withdrawals_after())
  deposits_before = model.agents.sum(agent => agent.deposits_before())
  deposits_after = model.agents.sum(agent => agent.deposits_after())
  collected = model.agents.sum(agent => agent.collected)
  "Agent|Bundles|Cash|"
    + (if allowed is none { "" } else { "Collect|Collected cash|" })
    + "Withdrawals refused|After|Deposits refused|After|Minimum\n"
    + model.agents.map(agent => expected_row(agent, unit, allowed is not none)).join("")
    + "\nBundles: {loaded - model.kept_back} delivered, {model.kept_back} kept back.\n"
    + (if allowed is some(most) {
      "Bundles collected: {collected} of {most} allowed.\n"
    } else {
      ""
    })
    + "Withdrawals refused in the replay: {withdrawals_before} before, {withdrawals_after} after.\n"
    + "Deposits refused in the replay: {deposits_before} before, {deposits_after} after.\n"
    + model.agents.map(expected_harm).join("")
}

fn expected_row(agent: ModelAgent, unit: Int, is_collecting: Bool) -> Text {
  cash = money_text(agent.bundles * model_bundle * unit)
  var row = "{agent.name}|{agent.bundles}|{cash}"
  if is_collecting {
    row.add("|{agent.collected}|{money_text(agent.collected * model_bundle * unit)}")
  }

  row.add("|{agent.withdrawals_before()}|{agent.withdrawals_after()}")
  row.add("|{agent.deposits_before()}|{agent.deposits_after()}")
  if agent.minimum > 0 { row.add("|{agent.minimum}") }
  if agent.cannot_pay() > 0 { row.add(", {agent.cannot_pay()} short (can't pay)") }
  if agent.van_empty() > 0 { row.add(", {agent.van_empty()} short (van empty)") }
  row + "\n"
}

fn expected_harm(agent: ModelAgent) -> Text {
  before = agent.turned_away(agent.collected - agent.bundles).size
  after = agent.turned_away(0).size
  line = "{agent.name} would refuse more customers in all: {before} before, {after} after.\n"
  if after > before { line } else { "" }
}

// This goes by what each till holds after the whole trip, and not by who has a minimum.
pub fn expected_flags(model: ModelPlan, limit: Int, unit: Int) -> Text {
  var flags = ""
  for agent in model.agents {
    till = agent.till_with(-agent.collected)
    if agent.bundles > 0 and till > limit {
      cash = money_text(till * unit)
      flags.add("{agent.name}'s minimum takes their cash to {cash}, above the cash limit.\n")
    }
  }

  flags
}

pub fn expected_awards(model: ModelPlan) -> Text {
  if model.awards.is_empty() { return "\nNothing was awarded beyond the minimums.\n" }
  expected_lots("Award", model.awards, model)
}

pub fn expected_collections(model: ModelPlan) -> Text {
  if model.collections.is_empty() { return "\nNothing was collected.\n" }
  expected_lots("Collection", model.collections, model)
}

fn expected_lots(heading: Str, awards: [ModelAward], model: ModelPlan) -> Text {
  var text = "\n{heading}|Agent|Bundles|Refusals prevented\n"
  for index, award in awards {
    text.add("{index + 1}|{model.agents[award.agent].name}|{award.bundles}|{award.gain}\n")
  }

  text
}

pub fn expected_sheet_warnings(
  agents: [Agent],
  listed: DrawnSheet,
  requests: DrawnRequests,
) -> Text {
  var warnings =
    expected_multiline("agents", listed) + expected_multiline("requests", requests.sheet)
  if not requests.sheet.text.lower_ascii().contains("time") { warnings.add(no_times_warning) }
  if not requests.has_ids { warnings.add(no_ids_warning) }
  if requests.repeats > 0 {
    warnings.add(repeats_warning(requests.repeats.with_noun("repeated row")))
  }

  for agent in agents {
    present = agent.days.count(day => not day.is_empty())
    absent = requests.date_count - present
    if present == 0 {
      warnings.add(no_requests_warning(agent.name))
    } else if absent > present {
      warnings.add(short_history_warning(agent.name, present, requests.date_count))
    }
  }

  warnings
}

fn expected_multiline(file: Str, sheet: DrawnSheet) -> Text {
  first = sheet.multiline_rows.first() else return ""
  count = sheet.multiline_rows.size
  rows = if count == 1 { "row has" } else { "rows have" }
  sheet_warning(file, "{count} {rows} a cell of several lines, first on line {first}")
}

pub fn expected_overfilled(model: ModelPlan, limit: Int, unit: Int) -> Text {
  model.agents
    .filter(agent => agent.for_minimum > 0 and agent.till_with(0) > limit)
    .map(agent => overfilled_warning(agent.name, money_text(agent.till_with(0) * unit)))
    .join("")
}
