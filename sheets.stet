// Reads a distributor's two CSV sheets: the agents, and their past requests.

pub module

import csv
import time
import unicode
import ./kiosk_cash { Agent, Day, Request }
import ./src/days { by_day }
import ./src/ledger { Entry, Ledger, CustomerVisit }
import ./src/rows { RowReader, has_column }
import ./src/written { WrittenAmount, WrittenDate, WrittenKind, WrittenTime }

// The minimum's column is required even if it's empty, so that a misspelled heading can't quietly
// cost the villages their cash.
data AgentRow { agent: Name, cash: WrittenAmount, balance: WrittenAmount, minimum: Size? }

data RequestRow {
  agent: Name,
  date: WrittenDate,
  time: WrittenTime = WrittenTime { value: midnight },
  kind: WrittenKind,
  amount: WrittenAmount,
}

type Name = Text where not it.is_blank(), "can't be blank"

AgentRow is csv.Csv
RequestRow is csv.Csv

const midnight = time.TimeOfDay.from_ms_since_midnight(0)

pub data History {
  agents: List<Agent>,
  repeats: Int,  // rows that were left out, because an earlier one had their agent, date and id
}

pub data AgentsSheet {
  agents: List<Agent>,
  multiline_rows: List<Int>,  // the first line of each row that has a cell of several lines
}

// This is kept apart from `History`, since a new field there would break a caller's pattern that
// lists them all.
pub data RequestsSheet {
  history: History,
  date_count: Size,           // how many different dates the sheet has, over all its agents
  multiline_rows: List<Int>,  // as in `AgentsSheet`
}

pub type IdError = ledger.IdError

pub data NameError { line: Int, name: Text, problem: NameProblem }

pub table NameProblem | message: Str {
  repeated            | "is listed twice"
  unknown             | "isn't in the list of agents"
  ambiguous           | "is the name of more than one agent"
}

pub NameError is Shown {
  fn text(self) -> Text { "agent: {@name} {@problem.message}, on line {@line}" }
}

// Returns the agents in the sheet's order, with no past days.
pub fn read_agents(sheet: Str) -> List<Agent> fails NameError | csv.ParseError | csv.RecordError {
  read_agents_sheet(sheet).agents
}

// Does the same, and adds what's needed to judge whether the sheet is complete.
pub fn read_agents_sheet(sheet: Str) -> AgentsSheet
    fails NameError | csv.ParseError | csv.RecordError {
  var agents = List<Agent>(), names = Set<Text>()
  var reader = RowReader<AgentRow>.open(sheet)
  while reader.next() is some(row) {
    line = reader.line()
    name = row.agent
    if not names.add(unicode.name_key(name)) { fail NameError { line, name, problem: :repeated } }
    agents.push(Agent {
      name,
      cash: row.cash.value,
      balance: row.balance.value,
      minimum: row.minimum else 0,
    })
  }

  AgentsSheet { agents, multiline_rows: reader.multiline_rows }
}

// Returns the agents with the sheet's requests as their past days, in place of any that they had.
pub fn with_history(agents: [Agent], sheet: Str) -> List<Agent>
    fails NameError | IdError | csv.ParseError | csv.RecordError {
  read_history(agents, sheet).agents
}

// Does the same, and also says how many rows were repeats.
pub fn read_history(agents: [Agent], sheet: Str) -> History
    fails NameError | IdError | csv.ParseError | csv.RecordError {
  read_requests_sheet(agents, sheet).history
}

// Does the same, and adds what's needed to judge whether the sheet is complete.
pub fn read_requests_sheet(agents: [Agent], sheet: Str) -> RequestsSheet
    fails NameError | IdError | csv.ParseError | csv.RecordError {
  var positions = Map<Text, List<Int>>()
  for position, agent in agents {
    positions.get_or_insert(unicode.name_key(agent.name), []).push(position)
  }

  var ledgers = List.filled(agents.size, Ledger.new()), repeats = 0
  var reader = RowReader<RequestRow>.open(sheet, optional_columns: ["time"])
  while reader.next() is some(row) {
    line = reader.line()
    matches = positions.get(unicode.name_key(row.agent))
      else fail NameError { line, name: row.agent, problem: :unknown }
    [position] = matches else fail NameError { line, name: row.agent, problem: :ambiguous }
    request = Request { kind: row.kind.value, amount: row.amount.value }
    visit = CustomerVisit { date: row.date.value, time: row.time.value, request }

    // The id isn't a field of the row, since decoding a column that's missing is slow.
    id = unicode.trim_where(reader.cell("id") else "", is_id_space)
    if not ledgers[position].add(Entry { visit, id }, line) { repeats += 1 }
  }

  var with_days = List<Agent>(), dates = Set<time.Date>()
  for position, agent in agents {
    days = by_day(ledgers[position].visits)
    dates.extend(days.map(day => day[0].date))
    with_days.push(Agent { ..agent, days: days.map(requests_of) })
  }

  history = History { agents: with_days, repeats }
  RequestsSheet { history, date_count: dates.size, multiline_rows: reader.multiline_rows }
}

// Without a time column, `with_history` goes by the rows' order. That's wrong for a sheet whose
// times are under another heading, so tell whoever supplied it.
pub fn has_times(sheet: Str) -> Bool fails csv.ParseError { has_column(sheet, "time") }

// Without an id column, `with_history` counts every row, repeated or not. That's wrong for
// overlapping exports whose ids are under another heading, so tell of this too.
pub fn has_ids(sheet: Str) -> Bool fails csv.ParseError { has_column(sheet, "id") }

// Unicode doesn't count its two zero-width spaces as white space.
fn is_id_space(c: Char) -> Bool { c.is_space() or c is '\u{200b}' | '\u{feff}' }

fn requests_of(day: [CustomerVisit]) -> Day { day.map(visit => visit.request) }
