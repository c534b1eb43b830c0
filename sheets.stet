// Reads a distributor's two CSV sheets: the agents, and their past requests.
//
// To plan, call `read_agents` and then `with_history`. To warn of a sheet that may mislead, as the
// command does, call `read_agents_sheet` and `read_requests_sheet` instead, and ask `has_times` and
// `has_ids`.

pub module

import csv
import time
import unicode
import ./kiosk_cash { Agent, Request }
import ./src/days { Past, count_dates, past_of }
import ./src/ledger { Entry, Ledger, CustomerVisit }
import ./src/rows { RowReader, has_column }
import ./src/written { WrittenAmount, WrittenDate, WrittenKind, WrittenTime, trim_id }

// The minimum's column is required even if it's empty, so that a misspelled heading can't quietly
// cost the villages their cash.
data AgentRow { agent: Name, cash: WrittenAmount, balance: WrittenAmount, minimum: Size? }

data RequestRow {
  agent: Name,
  date: WrittenDate,
  time: WrittenTime = WrittenTime { value: midnight },
  kind: WrittenKind,
  amount: WrittenAmount,
}

type Name = Text where not it.is_blank(), "can't be blank"

AgentRow is csv.Csv
RequestRow is csv.Csv

const midnight = time.TimeOfDay.from_ms_since_midnight(0)

pub data History {
  agents: List<Agent>,
  repeats: Int,  // rows that were left out, because an earlier one had their agent, date and id
}

pub data AgentsSheet {
  agents: List<Agent>,
  multiline_rows: List<Int>,  // the first line of each row that has a cell of several lines
}

// This is kept apart from `History`, since a new field there would break a caller's pattern that
// lists them all.
pub data RequestsSheet {
  history: History,
  date_count: Size,           // how many different dates the sheet has, over all its agents
  multiline_rows: List<Int>,  // as in `AgentsSheet`
}

pub type IdError = ledger.IdError

pub data NameError { line: Int, name: Text, problem: NameProblem }

pub table NameProblem | message: Str {
  repeated            | "is listed twice"
  unknown             | "isn't in the list of agents"
  ambiguous           | "is the name of more than one agent"
}

pub NameError is Shown {
  fn text(self) -> Text { "agent: {@name} {@problem.message}, on line {@line}" }
}

// Returns the agents in the sheet's order, with no past days.
pub fn read_agents(sheet: Str) -> List<Agent> fails NameError | csv.ParseError | csv.RecordError {
  read_agents_sheet(sheet).agents
}

// Returns the agents, and the rows whose cells of several lines may have swallowed others.
pub fn read_agents_sheet(sheet: Str) -> AgentsSheet
    fails NameError | csv.ParseError | csv.RecordError {
  var agents = List<Agent>(), names = Set<Text>()
  var reader = RowReader<AgentRow>.open(sheet)
  while reader.next() is some(row) {
    line = reader.line()
    name = row.agent
    if not names.add(unicode.name_key(name)) { fail NameError { line, name, problem: :repeated } }
    agents.push(Agent {
      name,
      cash: row.cash.value,
      balance: row.balance.value,
      minimum: row.minimum else 0,
    })
  }

  AgentsSheet { agents, multiline_rows: reader.multiline_rows }
}

// Returns the agents with the sheet's requests as their past days, in place of any that they had.
pub fn with_history(agents: [Agent], sheet: Str) -> List<Agent>
    fails NameError | IdError | csv.ParseError | csv.RecordError {
  read_history(agents, sheet).agents
}

// Returns the agents with their past days, and how many rows were left out as repeats.
pub fn read_history(agents: [Agent], sheet: Str) -> History
    fails NameError | IdError | csv.ParseError | csv.RecordError {
  read_requests_sheet(agents, sheet).history
}

// Returns the history, and what shows whether it's complete: how many dates the sheet covers, and
// the rows whose cells of several lines may have swallowed others.
pub fn read_requests_sheet(agents: [Agent], sheet: Str) -> RequestsSheet
    fails NameError | IdError | csv.ParseError | csv.RecordError {
  roster = Roster.new(agents)
  var ledgers = List.filled(agents.size, Ledger.new()), repeats = 0
  var reader = RowReader<RequestRow>.open(sheet, optional_columns: ["time"])
  while reader.next() is some(row) {
    position = roster.position_of(row.agent, reader.line())

    // The id isn't a field of the row, since decoding a column that's missing is slow.
    entry = Entry { visit: row.visit(), id: trim_id(reader.cell("id") else "") }
    if not ledgers[position].add(entry, reader.line()) { repeats += 1 }
  }

  pasts = ledgers.map(ledger => past_of(ledger.visits))
  date_count = count_dates(pasts)
  history = History { agents: with_pasts(agents, pasts), repeats }
  RequestsSheet { history, date_count, multiline_rows: reader.multiline_rows }
}

// Without a time column, `with_history` goes by the rows' order. That's wrong for a sheet whose
// times are under another heading, so tell whoever supplied it.
pub fn has_times(sheet: Str) -> Bool fails csv.ParseError { has_column(sheet, "time") }

// Without an id column, `with_history` counts every row, repeated or not. That's wrong for
// overlapping exports whose ids are under another heading, so tell of this too.
pub fn has_ids(sheet: Str) -> Bool fails csv.ParseError { has_column(sheet, "id") }

// The positions of the agents who go by each name. A caller's agents may share one.
data Roster { positions: Map<Text, List<Int>> }

fn Roster.new(agents: [Agent]) -> Roster {
  var positions = Map<Text, List<Int>>()
  for position, agent in agents {
    positions.get_or_insert(unicode.name_key(agent.name), []).push(position)
  }

  Roster { positions }
}

fn Roster.position_of(self, name: Str, line: Int) -> Int {
  matches = @positions.get(unicode.name_key(name))
    else fail NameError { line, name, problem: :unknown }
  [position] = matches else fail NameError { line, name, problem: :ambiguous }
  position
}

fn RequestRow.visit(self) -> CustomerVisit {
  request = Request { kind: @kind.value, amount: @amount.value }
  CustomerVisit { date: @date.value, time: @time.value, request }
}

fn with_pasts(agents: [Agent], take pasts: List<Past>) -> List<Agent> {
  var with_days = List<Agent>()
  for position, past in take pasts {
    with_days.push(Agent { ..agents[position], days: past.days })
  }

  with_days
}
