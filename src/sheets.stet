// Reads a distributor's two CSV sheets: the agents, and their past requests.
import csv
import time
import unicode
import ./replay { Agent, Amount, Day, Kind, Request }

// The minimum's column is required even if it's empty, so that a misspelled heading can't quietly
// cost the villages their cash.
data AgentRow { agent: Name, cash: Amount, balance: Amount, minimum: Size? }

data RequestRow {
  agent: Name,
  date: time.Date,
  time: time.TimeOfDay = midnight,
  kind: Kind,
  amount: Amount,
}

type Name = Text where not it.is_blank(), "can't be blank"

AgentRow is csv.Csv
RequestRow is csv.Csv

const midnight = time.TimeOfDay.from_ms_since_midnight(0)

data Visit { date: time.Date, time: time.TimeOfDay, request: Request }

pub data NameError { line: Int, name: Text, problem: NameProblem }

pub table NameProblem | message: Str {
  repeated            | "is listed twice"
  unknown             | "isn't in the list of agents"
}

pub NameError is Shown {
  fn text(self) -> Text { "agent: {@name} {@problem.message}, on line {@line}" }
}

// Returns the agents in the sheet's order, with no past days.
pub fn read_agents(sheet: Str) -> List<Agent> {
  var agents = List<Agent>(), names = Set<Text>()
  each_row<AgentRow>(sheet, (row, line) => {
    name = row.agent
    if not names.add(unicode.name_key(name)) { fail NameError { line, name, problem: :repeated } }
    agents.push(Agent { name, cash: row.cash, balance: row.balance, minimum: row.minimum else 0 })
  })

  agents
}

// Returns the agents with the sheet's requests as their past days.
pub fn with_history(agents: [Agent], sheet: Str) -> List<Agent> {
  var visits = Map.of(agents, agent => (unicode.name_key(agent.name), List<Visit>()))
  each_row<RequestRow>(sheet, (row, line) => {
    edit theirs = visits.get(unicode.name_key(row.agent))
      else fail NameError { line, name: row.agent, problem: :unknown }
    request = Request { kind: row.kind, amount: row.amount }
    theirs.push(Visit { date: row.date, time: row.time, request })
  })

  agents.map(agent => {
    theirs = visits.get(unicode.name_key(agent.name)) else panic("every agent has an entry")
    Agent { ..agent, days: days_of(theirs) }
  })
}

// The sort is stable, so requests with the same time, or with no times, keep the sheet's order.
fn days_of(visits: [Visit]) -> List<Day> {
  in_order = visits.sorted_by(visit => (visit.date, visit.time))
  in_order.chunks_by(visit => visit.date).map(day => day.map(visit => visit.request))
}

// Passes each row, and the number of its line, to `handle`.
fn each_row<Row: csv.Csv + Owned, E>(sheet: Str, handle: fn(Row, Int) fails E) {
  options = csv.RecordOptions { allow_missing: ["time"], trim_cells: true }
  var reader = csv.named_reader(sheet, ',')
  reader.rename_columns(name => name.trim().lower_ascii())

  // Decoding would notice a missing column too, but not in a sheet that has no rows.
  for column in csv.column_names<Row>() {
    if not reader.names.has(column) and not options.allow_missing.has(column) {
      fail csv.RecordError { column, line: 1, message: "is missing" }
    }
  }

  while reader.next() {
    if reader.row.all(cell => cell.is_blank()) { continue }
    handle(reader.decode<Row>(options), reader.line)
  }
}
