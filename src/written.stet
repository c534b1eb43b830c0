// Values as people write them, in a sheet or on the command line.
import csv
import time
import unicode
import ./replay { Amount, Kind, Money }

pub data WrittenAmount { value: Amount }

pub WrittenAmount is Shown {
  fn text(self) -> Text { @value.text() }
}

pub WrittenAmount is FromText {
  misfit =
    "must be 0 to 10000000000000000, with at most 2 decimal places and no marks between thousands"

  fn read(text: Str) -> WrittenAmount? {
    // In many countries 10.000 is ten thousand, but `Money.read` would take it for ten.
    if text.cut('.').1?.size == 3 { return none }

    // A spreadsheet that writes 1.23E+11 has dropped the other digits.
    if text.has('e') or text.has('E') { return none }
    WrittenAmount { value: try Amount.of(try Money.read(text)) }
  }
}

// Unicode doesn't count its two zero-width spaces as white space.
pub fn trim_id(text: Str) -> Str {
  unicode.trim_where(text, c => c.is_space() or c is '\u{200b}' | '\u{feff}')
}

pub data WrittenKind { value: Kind }

pub WrittenKind is Shown {
  fn text(self) -> Text { @value.name }
}

pub WrittenKind is FromText {
  misfit = "must be one of the allowed values (withdrawal, deposit)"

  fn read(text: Str) -> WrittenKind? {
    WrittenKind { value: try Kind.all.first_where(kind => kind.name.equals_no_case_ascii(text)) }
  }
}

pub data WrittenTime { value: time.TimeOfDay }

pub WrittenTime is Shown {
  fn text(self) -> Text { @value.text() }
}

pub WrittenTime is FromText {
  misfit = "must be a time of day, such as 09:30"

  fn read(text: Str) -> WrittenTime? {
    value = time.TimeOfDay.parse(text) else time.TimeOfDay.parse("0{text}")
    WrittenTime { value: try value }
  }
}

pub data WrittenDate { value: time.Date }

pub WrittenDate is Shown {
  fn text(self) -> Text { @value.text() }
}

pub WrittenDate is FromText {
  misfit = "must be a date, such as 2026-01-02"

  // A spreadsheet may put midnight after a date, and that hour too may have one digit.
  fn read(text: Str) -> WrittenDate? {
    // The usual spellings are tried first, as that's much faster.
    plain = text.strip_suffix(" 00:00:00")
      else text.strip_suffix("T00:00:00")
      else text.strip_suffix(" 0:00:00")
      else text
    value =
      time.Date.parse(plain) else csv_date(text) else csv_date(text.replace("0:00:00", "00:00:00"))
    WrittenDate { value: try value }
  }
}

data DateCell { date: time.Date }

DateCell is csv.Csv

// Reads a date in any way that the CSV library does, such as 2027-01-04Z.
fn csv_date(text: Str) -> time.Date? {
  quoted = "\"" + text.replace("\"", "\"\"") + "\""
  cells = csv.decode<DateCell>("date\n{quoted}", ',') catch _ { return none }
  cells.first()?.date
}
