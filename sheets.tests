import random
import ./src/drawn_sheets { agents_sheet, names, requests_sheet }
import ./src/helpers { day }
import ./src/replay { Day, Money }

const agents_header = "agent,cash,balance,minimum\n"
const requests_header = "agent,date,time,kind,amount\n"

fn histories(sheet: Str) -> List<List<Day>> {
  with_history(read_agents(agents_header + "Ada,0,0,\nBo,0,0,\n"), sheet).map(agent => agent.days)
}

fn agents_error(rows: Str) -> Text {
  _ = read_agents(agents_header + rows) catch e { return "{e}" }
  "accepted"
}

fn requests_error(rows: Str) -> Text {
  _ = histories(requests_header + rows) catch e { return "{e}" }
  "accepted"
}

test "agents are read as a spreadsheet saves them" {
  sheet = "Phone, Agent,Balance,Cash,Minimum\r\n1,\"Ada, Ltd\",20.50,7,2\r\n,,,,\r\n2, Bo ,0,0,\r\n"
  expect read_agents(sheet) == [
    Agent { name: "Ada, Ltd", cash: 7, balance: 20.5, minimum: 2 },
    Agent { name: "Bo", cash: 0, balance: 0 },
  ]
}

test "requests are grouped by agent and date, in order of time and then of line" {
  rows = """
    Ada,2027-01-05,08:00,withdrawal,4
    Ada,2027-01-04,17:00,withdrawal,3
    Bo,2027-01-04,12:00,deposit,9
    ADA,2027-01-04,09:30:15,deposit,2
    Ada,2027-01-04,09:30:15,withdrawal,1
    """
  expect histories(requests_header + rows) == [[day([2, -1, -3]), day([-4])], [day([9])]]
}

test "9:30 comes before 10:00, and ties with 09:30" {
  rows = """
    Bo,2027-01-04,10:00,deposit,4
    Bo,2027-01-04,09:30,deposit,1
    Bo,2027-01-04,9:30,deposit,2
    Bo,2027-01-04,09:30,deposit,3
    """
  expect histories(requests_header + rows) == [[], [day([1, 2, 3, 4])]]
}

test "without a time column, a day's requests keep the sheet's order" {
  sheet = "agent,date,kind,amount\nBo,2027-01-04,deposit,2\nBo,2027-01-04,withdrawal,1\n"
  expect histories(sheet) == [[], [day([2, -1])]]
}

test "times are compared to the millisecond" {
  rows = """
    Bo,2027-01-04,09:00:00.001,deposit,3
    Bo,2027-01-04,09:00:00.0009,deposit,1
    Bo,2027-01-04,09:00,deposit,2
    """
  expect histories(requests_header + rows) == [[], [day([1, 2, 3])]]
}

// With many amounts, any two rows that change places will show. With few, whole rows repeat, and
// each still has to count. Some days are long, since a sort may be stable only on short lists.
fn random_day(edit rng: random.Rng) -> Day {
  amounts = if rng.chance(0.25) { 2 } else { 1_000_000 }
  size = rng.between(1, if rng.chance(0.1) { 120 } else { 6 })
  List.filled_by(size, _ => Request {
    kind: if rng.chance(0.5) { :withdrawal } else { :deposit },
    amount: Money.units(rng.below(amounts)),
  })
}

test "every request lands once, in its agent's day and in its place" (seed: u64) {
  var rng = random.new(seed)
  agents = rng.sample(names, rng.between(0, names.size)).map(name => Agent {
    name,
    cash: Money.units(rng.below(1_000_000)),
    balance: Money.units(rng.below(1_000_000)),
    minimum: rng.below(3),
    days: List.filled_by(rng.below(7), _ => random_day(edit rng)),
  })

  listed = read_agents(agents_sheet(edit rng, agents).text)
  requests = requests_sheet(edit rng, agents)
  expect with_history(listed, requests.sheet.text) == agents
  expect read_history(listed, requests.sheet.text).repeats == requests.repeats
}

test "a row isn't given to two agents who share a name" {
  twins = [Agent { name: "Ada", cash: 0, balance: 0 }, Agent { name: "ADA", cash: 9, balance: 9 }]
  sheet = requests_header + "Ada,2027-01-04,09:00,withdrawal,5"
  expect with_history(twins, sheet) fails NameError { line: 2, .. }
}

// A caller's agents needn't have come from `read_agents`, so names may repeat or be missing.
test "a row goes to the one agent with its name, or is refused" (seed: u64) {
  var rng = random.new(seed)
  spellings: List<Text> = ["Ada", "ADA", "Bo", "bo", "Cy"]
  listed = List.filled_by(rng.below(5), _ => spellings[rng.below(spellings.size)])
  named = List.filled_by(rng.below(4), _ => spellings[rng.below(spellings.size)])
  agents = listed.map(name => Agent { name, cash: 0, balance: 0 })
  sheet = requests_header + named.map(name => "{name},2027-01-04,09:00,deposit,1\n").join("")

  unclear = named.find_where(row => listed.count(name => name.equals_no_case_ascii(row)) != 1)
  if unclear is some(index) {
    expect with_history(agents, sheet) fails NameError { line, .. } and line == index + 2
  } else {
    expect with_history(agents, sheet).map(agent => agent.days.sum(requests => requests.size))
      == listed.map(name => named.count(row => name.equals_no_case_ascii(row)))
  }
}

test "a missing column is refused, even if there are no rows" {
  expect read_agents("agent,cash,balance,minimun") fails csv.RecordError { column: "minimum", .. }
  expect histories("") fails csv.RecordError { column: "agent", .. }
}

test "a missing column is reported on the headings' line" {
  expect read_agents("\n\nagent,cash,balance\n") fails csv.RecordError { line: 3, .. }
}

test "a repeated heading is refused, even that of a column that's ignored" {
  repeated = each("cash", "Cash", "note", "Note")
  expect read_agents("agent,cash,balance,minimum,note,{repeated}") fails csv.ParseError {
    kind: :duplicate_column,
    ..,
  }
}

test agents_error {
  "Ada,0,0,\nada,0,0,"       => "agent: ada is listed twice, on line 3"
  " ,0,0,"                   => "agent: can't be blank, on line 2"
  "Ada,-1,0,"                => "cash: must be 0 to 10000000000000000, with at most 2 decimal places and no marks between thousands, on line 2"
  "Ada,0,0.001,"             => "balance: must be 0 to 10000000000000000, with at most 2 decimal places and no marks between thousands, on line 2"
  "Ada,0,10000000000000001," => "balance: must be 0 to 10000000000000000, with at most 2 decimal places and no marks between thousands, on line 2"
  "Ada,0,0,-1"               => "minimum: must be at least 0, and not too large, on line 2"
  "Ada,0"                    => "a row has a different number of cells than the header, on line 2"
}

test requests_error {
  "Cy,2027-01-04,09:00,deposit,1"  => "agent: Cy isn't in the list of agents, on line 2"
  "Bo,2027-02-30,09:00,deposit,1"  => "date: must be a date, such as 2026-01-02, on line 2"
  "Bo,2027-01-04,,deposit,1"       => "time: must be a time of day, such as 09:30, on line 2"
  "Bo,2027-01-04,09:00,deposit,-1" => "amount: must be 0 to 10000000000000000, with at most 2 decimal places and no marks between thousands, on line 2"
  "Bo,2027-01-04,09:00,loan,1"     => "kind: must be one of the allowed values (withdrawal, deposit), on line 2"
}

const id_header = "agent,date,time,kind,amount,id\n"

test "a repeat may spell its values differently, and have any spaces around its id" {
  repeat = each(
    "BO,2027-01-04,9:00:00,Deposit,200.00,T1",
    "Bo,2027-01-04 0:00:00,09:00,deposit,200, T1\t",
    "Bo,2027-01-04,09:00,deposit,200,\u{a0}T1\u{a0}",
  )

  expect histories(id_header + "Bo,2027-01-04,09:00,deposit,200,T1\n" + repeat)
    == [[], [day([200])]]
}

test "ids that aren't exactly the same, or are blank, are different requests" {
  (id, other) = each(
    ("T1", "t1"),
    ("7", "007"),
    ("7", "7.0"),
    ("T 1", "T1"),
    ("123", "\u{feff}00123"),
    ("T\u{200b}1", "T1"),
    ("T1\u{200d}", "T1"),
    ("\u{2060}T1", "T1"),
    ("\u{200b} \u{feff}", "\u{200b} \u{feff}"),
    ("", ""),
    (" ", " "),
    ("\u{a0}", "\u{a0}"),
  )
  rows = "Bo,2027-01-04,09:00,deposit,1,{id}\nBo,2027-01-04,09:00,deposit,1,{other}"
  expect histories(id_header + rows) == [[], [day([1, 1])]]
}

test "a row that disagrees with its id's first row is refused, with both lines" {
  changed = each("09:00:00.001,deposit,1", "09:00,withdrawal,1", "09:00,deposit,1.01")
  space = each(" ", "\u{200b}", "\u{feff}")
  rows = """
    Ada,2027-01-04,08:00,deposit,5,T1
    Bo,2027-01-04,09:00,deposit,1,T1

    Bo,2027-01-04,09:00,deposit,1,T1
    Bo,2027-01-04,{changed},{space}T1
    """
  expect histories(id_header + rows) fails IdError { id: "T1", first_line: 3, line: 6 }
}

test "ids work without a time column, under a heading in any case" {
  sheet = """
    ID,agent,date,kind,amount
    a,Bo,2027-01-04,deposit,2
    b,Bo,2027-01-04,withdrawal,1
    a,Bo,2027-01-04,deposit,2
    """
  expect histories(sheet) == [[], [day([2, -1])]]
}

fn multiline_requests(sheet: Str) -> List<Int> {
  read_requests_sheet([Agent { name: "Bo", cash: 0, balance: 0 }], sheet).multiline_rows
}

test "a line break is noticed in a column that's read, and in its heading" {
  row = "Bo,2027-01-04,09:00,deposit,1,T1\n"
  expect multiline_requests(id_header + row + row.replace("T1", "\"T1\n\"")) == [3]
  expect multiline_requests(id_header + row.replace("Bo", "\"\nBo\"")) == [2]
  expect multiline_requests("\n" + id_header.replace("id", "\"id\n\"") + row) == [2]
}
