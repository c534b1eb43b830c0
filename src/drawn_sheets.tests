// Writes agents out as CSV, in any of the ways that should read back as those agents. It starts
// from the answer and scrambles it, so it has no sorting or grouping that could share a mistake.
import random { Rng }
import ./replay { Agent, Request }

// Names that need quotes, that begin alike, or that differ only by an accent.
pub const names: List<Text> = ["Ada", "Ada, Ltd", "Bo", "Bo \"2\"", "Réné", "Rene", "Hill Village"]

// Both lists are in order. Neighbors differ in just one part, or have parts that disagree on order.
const dates: List<Text> = [
  "2025-12-31", "2026-01-31", "2026-12-30", "2026-12-31", "2027-01-01", "2027-01-02", "2027-02-02",
  "9999-12-31",
]

const times: List<Text> = [
  "00:00", "00:00:00.001", "00:59", "09:05", "09:05:09", "09:05:10", "09:30", "10:00", "12:00",
  "21:05", "23:59:59.999",
]

// The last is what's left between two ditto marks.
const long_notes: List<Text> = [
  "\n",
  "by the bridge\nopen late",
  "a\r\n\r\nb\r\n",
  "\nHill,0,9000,2,",
]

// `multiline_rows` has the first line of each row that takes up more than one.
pub data DrawnSheet { text: Text, multiline_rows: List<Int> = [] }

fn DrawnSheet.add_row(edit self, cells: [Text], line_end: Str) {
  row = cells.join(",")
  if row.lines().size > 1 { @multiline_rows.push(@text.count("\n") + 1) }
  @text.add(row + line_end)
}

pub fn agents_sheet(edit rng: Rng, agents: [Agent]) -> DrawnSheet {
  rows: List<List<Text>> = agents.map(agent => {
    minimum = if agent.minimum == 0 and rng.chance(0.5) { "" } else { "{agent.minimum}" }
    row: List<Text> = [agent.name, "{agent.cash}", "{agent.balance}", minimum]
    row
  })

  sheet_of(edit rng, ["agent", "cash", "balance", "minimum"], rows)
}

data Row { agent: Text, date: Text, time: Text, request: Request, id: Text }

pub data DrawnRequests { sheet: DrawnSheet, has_ids: Bool, repeats: Int, date_count: Int }

// The only order that's kept is that of rows with the same agent, date and time. An empty day has
// no rows, so it won't be read back.
pub fn requests_sheet(edit rng: Rng, agents: [Agent]) -> DrawnRequests {
  has_times = rng.chance(0.75)
  has_ids = rng.chance(0.5)
  var ties = List<List<Row>>()
  for agent in agents {
    their_dates = some_in_order(edit rng, dates, agent.days.size)
    for index, day in agent.days {
      tie_count = if has_times { rng.between(1, times.size) } else { 1 }
      var start = 0
      for tie, time in some_in_order(edit rng, times, tie_count) {
        share = rng.between(0, (day.size - start + 1) / 2)
        end = if tie == tie_count - 1 { day.size } else { start + share }
        ties.push(List.filled_by(end - start, i => {
          id = if has_ids and rng.chance(0.7) { id_for(start + i) } else { "" }
          Row { agent: agent.name, date: their_dates[index], time, request: day[start + i], id }
        }))

        start = end
      }
    }
  }

  originals = interleaved(edit rng, ties)
  rows = with_repeats(edit rng, originals)
  headings: List<Text> = [
    "agent",
    "date",
    "kind",
    "amount",
    if has_times { "time" } else { "memo" },
    "id",
  ]

  cells = rows.map(row => request_cells(edit rng, row))
  sheet = sheet_of(edit rng, headings[..if has_ids { 6 } else { 5 }], cells)
  date_count = dates.count(date => rows.any(row => row.date == date))
  DrawnRequests { sheet, has_ids, repeats: rows.size - originals.size, date_count }
}

// Every agent's every day uses the same ids, and neighbors differ only in case.
fn id_for(position: Int) -> Text { "{if position % 2 == 0 { "t" } else { "T" }}{position / 2}" }

// Copies some rows that have ids to any later place, and often to the end.
fn with_repeats(edit rng: Rng, originals: [Row]) -> List<Row> {
  var rows = copy originals
  if rows.is_empty() { return rows }

  for _ in 0..rng.below(rows.size + 2) {
    at = rng.below(rows.size)
    if rows[at].id == "" { continue }
    rows.insert(if rng.chance(0.3) { rows.size } else { rng.between(at + 1, rows.size) }, rows[at])
  }

  rows
}

fn request_cells(edit rng: Rng, row: Row) -> List<Text> {
  kind = in_any_case(edit rng, row.request.kind.name)
  amount = "{row.request.amount}"
  [
    respelled(edit rng, row.agent),
    row.date,
    kind,
    if rng.chance(0.5) { amount.without_trailing_zeros() } else { amount },
    if rng.chance(0.5) { row.time.trim_prefix("0") } else { row.time },
    some_spaces(edit rng) + row.id + some_spaces(edit rng),
  ]
}

const id_spaces: List<Text> = [
  " ",
  "\t",
  "\n",
  "\u{a0}",
  "\u{2009}",
  "\u{3000}",
  "\u{200b}",
  "\u{feff}",
]

fn some_spaces(edit rng: Rng) -> Text {
  count = if rng.chance(0.3) { rng.between(1, 4) } else { 0 }
  List.filled_by(count, _ => id_spaces[rng.below(id_spaces.size)]).join("")
}

fn in_any_case(edit rng: Rng, word: Str) -> Text {
  var mixed = ""
  for letter in word.chars {
    mixed.add(if rng.chance(0.3) { "{letter}".upper_ascii() } else { "{letter}" })
  }

  mixed
}

fn respelled(edit rng: Rng, name: Str) -> Text {
  match rng.below(5) {
    0 => name.upper_ascii().replace("é", "É")
    1 => name.lower_ascii()
    2 => name.replace("é", "e\u{301}")
    else => name
  }
}

fn some_in_order(edit rng: Rng, choices: [Text], count: Int) -> List<Text> {
  var kept = copy choices
  while kept.size > count { _ = kept.remove(rng.below(kept.size)) }
  kept
}

// Merges the queues at random, keeping the order within each.
fn interleaved(edit rng: Rng, queues: [List<Row>]) -> List<Row> {
  var turns = List<Int>()
  for index, queue in queues { turns.grow_by(queue.size, index) }
  rng.shuffle(edit turns)

  var taken = List.filled(queues.size, 0), rows = List<Row>()
  for turn in turns {
    rows.push(queues[turn][taken[turn]])
    taken[turn] += 1
  }

  rows
}

// Writes the columns that have headings in any order, with two more that should be ignored. Those
// may hold line breaks, even among the headings, and so may a blank row.
fn sheet_of(edit rng: Rng, headings: [Text], rows: [List<Text>]) -> DrawnSheet {
  var columns = List.filled_by(headings.size + 2, column => column)
  rng.shuffle(edit columns)
  line_end = if rng.chance(0.5) { "\n" } else { "\r\n" }
  break_chance = [0.0, 0.03, 0.4][rng.below(3)]

  var sheet = DrawnSheet { text: if rng.chance(0.2) { "\u{feff}" } else { "" } }
  header = headings.map(heading => respelled(edit rng, heading))
  for row in [header] + rows {
    notes: List<Text> = [note(edit rng, break_chance), "other " + note(edit rng, break_chance)]
    values = row[..headings.size] + notes
    sheet.add_row(columns.map(column => cell(edit rng, values[column])), line_end)
    if rng.chance(0.05) {
      blanks = columns.map(_ => cell(edit rng, if rng.chance(break_chance) { "\n" } else { "" }))
      sheet.add_row(blanks[..blanks.size * rng.below(2)], line_end)
    }
  }

  sheet
}

fn note(edit rng: Rng, break_chance: F64) -> Text {
  if rng.chance(break_chance) { long_notes[rng.below(long_notes.size)] } else { "note" }
}

fn cell(edit rng: Rng, text: Str) -> Text {
  padded = if rng.chance(0.1) { " {text} " } else { "{text}" }
  needs_quotes = text.has(',') or text.has('"') or text.has('\n')
  if needs_quotes or rng.chance(0.1) { "\"" + padded.replace("\"", "\"\"") + "\"" } else { padded }
}
