// One agent's requests, each counted once however many exports it appears in.
import time
import ./replay { Request }

pub data Visit { date: time.Date, time: time.TimeOfDay, request: Request }

// A row of the sheet. Its id is blank if it has none.
pub data Entry { visit: Visit, id: Text }

pub data IdError { id: Text, first_line: Int, line: Int }

pub IdError is Shown {
  fn text(self) -> Text {
    "id: {@id} has a different time, kind or amount on line {@line} than on line {@first_line}"
  }
}

// Where a request was first seen: its position among the visits, and its line in the sheet.
data First { at: Size, line: Int }

pub type Ledger {
  pub readonly visits: List<Visit> = [],
  firsts: Map<(time.Date, Text), First> = Map(),
}

pub fn Ledger.new() -> Ledger { Ledger {} }

// Returns false, and leaves the visits alone, if the entry repeats an earlier one.
pub fn Ledger.add(edit self, entry: Entry, line: Int) -> Bool fails IdError {
  if not entry.id.is_blank() {
    key = (entry.visit.date, entry.id)
    if @firsts.get(key) is some(first) {
      if @visits[first.at] == entry.visit { return false }
      fail IdError { id: entry.id, first_line: first.line, line }
    }

    @firsts[key] = First { at: @visits.size, line }
  }

  @visits.push(entry.visit)
  true
}
