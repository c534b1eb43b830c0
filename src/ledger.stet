// One agent's requests, each counted once however many exports it appears in.
import time
import ./replay { Request }

pub data CustomerVisit { date: time.Date, time: time.TimeOfDay, request: Request }

// A row of the sheet. Its id is blank if it has none.
pub data Entry { visit: CustomerVisit, id: Text }

pub data IdError { id: Text, first_line: Int, line: Int }

pub IdError is Shown {
  fn text(self) -> Text {
    "id: {@id} has a different time, kind or amount on line {@line} than on line {@first_line}"
  }
}

// Where a request was first seen: its position among the visits, and its line in the sheet.
data First { at: Size, line: Int }

pub type Ledger {
  pub readonly visits: List<CustomerVisit> = [],
  firsts: Map<(time.Date, Text), First> = Map(),
  entries: ProofOnly<List<Entry>> = proof_only([]),  // all that were accepted, repeats included
}
  claim @visits == counted(@entries)

  // `firsts` has just the ids that were accepted, and leads to their visits.
  claim every key, first in @firsts {
    first.at < @visits.size and any entry in @entries {
      not entry.id.is_blank() and key == (entry.visit.date, entry.id)
    }
  }

  claim every entry in @entries {
    entry.id.is_blank()
      or (@firsts.get((entry.visit.date, entry.id)) is some(first)
        and @visits.get(first.at) == entry.visit)
  }

pub fn Ledger.new() -> Ledger { Ledger {} }

// Returns false, and leaves the visits alone, if the entry repeats an earlier one.
pub fn Ledger.add(edit self, entry: Entry, line: Int) -> Bool fails IdError {
  claim fails == any earlier in old @entries {
    is_same_request(earlier, entry) and earlier.visit != entry.visit
  }

  claim if fails { identical(self, old self) }
  claim if succeeds {
    @entries == old @entries + [entry] and result == not is_repeat(entry, old @entries)
  }

  // A copy of a row that has an id is never refused, and never changes what's replayed.
  claim if not entry.id.is_blank() and (old @entries).has(entry) {
    succeeds and @visits == old @visits
  }

  // No customer is lost for want of an id.
  claim if entry.id.is_blank() { succeeds and @visits == old @visits + [entry.visit] }

  if not entry.id.is_blank() {
    key = (entry.visit.date, entry.id)
    if @firsts.get(key) is some(first) {
      if @visits[first.at] != entry.visit {
        fail IdError { id: entry.id, first_line: first.line, line }
      }

      @entries = proof_only(@entries + [entry])
      return false
    }

    @firsts[key] = First { at: @visits.size, line }
  }

  @visits.push(entry.visit)
  @entries = proof_only(@entries + [entry])
  true
}

// The visits of the entries that repeat no earlier one, in order.
spec fn counted(entries: [Entry]) -> [CustomerVisit] {
  last = entries.last() else return []
  earlier = entries[..entries.size - 1]
  if is_repeat(last, earlier) { counted(earlier) } else { counted(earlier) + [last.visit] }
}

spec fn is_repeat(entry: Entry, earlier: [Entry]) -> Bool {
  any other in earlier { is_same_request(other, entry) }
}

spec fn is_same_request(a: Entry, b: Entry) -> Bool {
  not a.id.is_blank() and a.id == b.id and a.visit.date == b.visit.date
}
