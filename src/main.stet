// kiosk-cash AGENTS REQUESTS --bundles N --bundle-value AMOUNT [--count-deposits] [--collect N]
//   [--cash-limit AMOUNT] [--explain]
import cli
import io
import system
import ../kiosk_cash { Agent, Plan, Till, Trip, Van }
import ../report
import ../sheets { AgentsSheet, RequestsSheet }
import ./written { WrittenAmount }

type WrittenBundle = WrittenAmount where it.value >= 0.01, "must be at least 0.01"

// Shares a van's bundles of cash among mobile money agents, and prints the delivery list.
data Options {
  agents: cli.File,  // CSV with the columns agent, cash, balance and minimum
  requests: cli.File,  // CSV with the columns agent, date, kind and amount, and maybe time and id
  bundles: Size,  // how many bundles are loaded
  bundle_value: WrittenBundle,  // the cash in each bundle
  count_deposits: Bool,  // award cash only where it also lowers the total of all refusals
  collect: Size?,  // also buy up to N bundles of surplus cash, which turns on --count-deposits
  cash_limit: WrittenAmount?,  // fill no till above this, except to deliver a minimum
  explain: Bool,  // also list the awards beyond the minimums, and any collections, in order
}

Options is cli.Cli {
  agents as "AGENTS",
  requests as "REQUESTS",
  bundle_value as "--bundle-value AMOUNT",
  cash_limit as "--cash-limit AMOUNT"
}

const no_times = "there's no time column, so the rows' order decides"
const no_ids = "there's no id column, so any repeated rows count twice"

data InputError { message: Text }

fn load(options: Options) -> List<Agent> {
  load_history(load_agents(options.agents.path()), options.requests.path())
}

fn load_agents(path: Path) -> List<Agent> {
  read_sheet(path, sheet => {
    AgentsSheet { agents, multiline_rows } = sheets.read_agents_sheet(sheet)
    warn_of_multiline_rows(path, multiline_rows)
    agents
  })
}

fn load_history(agents: [Agent], path: Path) -> List<Agent> {
  read_sheet(path, sheet => {
    RequestsSheet { history, date_count, multiline_rows } =
      sheets.read_requests_sheet(agents, sheet)
    warn_of_multiline_rows(path, multiline_rows)
    if not sheets.has_times(sheet) { warn(path, no_times) }
    if not sheets.has_ids(sheet) { warn(path, no_ids) }
    if history.repeats > 0 {
      warn(path, "left out {history.repeats.with_noun("repeated row")}")
    }

    for agent in history.agents {
      if thin_history(agent, date_count) is some(message) { warn(path, message) }
    }

    history.agents
  })
}

// Few requests mean few refusals, which the list can't tell from a well stocked till.
fn thin_history(agent: Agent, date_count: Size) -> Text? {
  if agent.days.is_empty() { return "{agent.name} has no requests" }
  if agent.days.size * 2 >= date_count { return none }
  "{agent.name} has requests on only {agent.days.size} of {date_count} dates"
}

fn warn_of_multiline_rows(path: Path, first_lines: [Int]) {
  line = first_lines.first() else return
  rows_have = first_lines.size.with_noun("row has", "rows have")
  warn(path, "{rows_have} a cell of several lines, first on line {line}")
}

fn warn(path: Path, message: Str) {
  io.print_error("kiosk-cash: {path}: warning: {system.unquoted_line(message)}")
}

// Whatever goes wrong, the message names the file.
fn read_sheet<E: Shown>(path: Path, parse: fn(Str) -> List<Agent> fails E) -> List<Agent> {
  sheet = io.read_text(path) catch e { fail InputError { message: "{e.unquoted()}" } }
  parse(sheet) catch e { fail InputError { message: "{path}: {e}" } }
}

// The van only delivers, unless it's given --collect.
type Outcome = deliveries(Plan) | trip(Trip)

fn outcome_for(agents: [Agent], options: Options) -> Outcome {
  van = Van { bundles: options.bundles, bundle_value: options.bundle_value.value }
  cash_limit = options.cash_limit?.value
  match options.collect {
    some(allowed) => :trip(kiosk_cash.plan_trip(agents, van, allowed, cash_limit))
    none => :deliveries(kiosk_cash.plan(agents, van, options.count_deposits, cash_limit))
  }
}

fn Outcome.plan(self) -> read Plan {
  match self {
    :deliveries(plan) => plan
    :trip(trip) => trip.plan
  }
}

fn Outcome.list(self) -> Text {
  match self {
    :deliveries(plan) => report.delivery_list(plan)
    :trip(trip) => report.trip_list(trip)
  }
}

fn Outcome.explanation(self) -> Text {
  match self {
    :deliveries(plan) => report.explanation(plan)
    :trip(trip) => report.trip_explanation(trip)
  }
}

fn warn_of_overfilled_tills(agents: [Agent], tills: [Till]) {
  for till in tills {
    name = system.unquoted_line(agents[till.agent].name)
    cash = till.cash.text().with_commas()
    io.print_error(
      "kiosk-cash: warning: {name}'s minimum takes their cash to {cash}, above --cash-limit"
    )
  }
}

fn main() -> u8 {
  options = cli.read<Options>("kiosk-cash") catch e { return cli.report(e) }
  agents = load(options) catch e {
    return io.report(2, "kiosk-cash: {system.unquoted_line(e.message)}")
  }

  outcome = outcome_for(agents, options)
  overfilled = kiosk_cash.overfilled_tills(agents, outcome.plan(), options.cash_limit?.value)
  warn_of_overfilled_tills(agents, overfilled)

  var output = outcome.list() + report.overfilled_notes(outcome.plan(), overfilled)
  if options.explain { output.add("\n" + outcome.explanation()) }

  // With `with_stdout` or a print, a closed pipe would end the program with no message.
  io.write_stdout(output) catch e {
    return io.report(3, "kiosk-cash: the output is incomplete: {e}")
  }

  0
}
