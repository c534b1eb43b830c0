// Values as people write them, in a sheet or on the command line.
import time
import unicode
import ./replay { Amount, Kind, Money }

pub data WrittenAmount { value: Amount }

pub WrittenAmount is Shown {
  fn text(self) -> Text { @value.text() }
}

pub WrittenAmount is FromText {
  misfit =
    "must be 0 to 10000000000000000, with at most 2 decimal places and no marks between thousands"

  fn read(text: Str) -> WrittenAmount? {
    // In many countries 10.000 is ten thousand, but `Money.read` would take it for ten.
    if text.cut('.').1?.size == 3 { return none }

    // A spreadsheet that writes 1.23E+11 has dropped the other digits.
    if text.has('e') or text.has('E') { return none }
    WrittenAmount { value: try Amount.of(try Money.read(text)) }
  }
}

// Unicode doesn't count its two zero-width spaces as white space.
pub fn trim_id(text: Str) -> Str {
  unicode.trim_where(text, c => c.is_space() or c is '\u{200b}' | '\u{feff}')
}

pub data WrittenKind { value: Kind }

pub WrittenKind is Shown {
  fn text(self) -> Text { @value.name }
}

pub WrittenKind is FromText {
  misfit = "must be one of the allowed values (withdrawal, deposit)"

  fn read(text: Str) -> WrittenKind? {
    WrittenKind { value: try Kind.all.first_where(kind => kind.name.equals_no_case_ascii(text)) }
  }
}

pub data WrittenTime { value: time.TimeOfDay }

pub WrittenTime is Shown {
  fn text(self) -> Text { @value.text() }
}

pub WrittenTime is FromText {
  misfit = "must be a time of day, such as 09:30"

  fn read(text: Str) -> WrittenTime? {
    value = time.TimeOfDay.parse(text) else time.TimeOfDay.parse("0{text}")
    WrittenTime { value: try value }
  }
}

pub data WrittenDate { value: time.Date }

pub WrittenDate is Shown {
  fn text(self) -> Text { @value.text() }
}

pub WrittenDate is FromText {
  misfit = "must be a date, such as 2026-01-02"

  // A date is written as 2027-01-04. Midnight or a time zone may follow it, but not both. Any other
  // time is refused, since ignoring it could replay the day in the wrong order.
  fn read(text: Str) -> WrittenDate? {
    date = text.first_bytes("2027-01-04".size)
    suffix = text[date.size..]
    if not (suffix.is_empty() or is_midnight(suffix) or is_time_zone(suffix)) { return none }
    WrittenDate { value: try time.Date.parse(date) }
  }
}

// Spreadsheets put this after a date. Its seconds may end in a point and any number of zeros.
fn is_midnight(suffix: Str) -> Bool {
  fraction = suffix.strip_prefix(" 00:00:00")
    else suffix.strip_prefix("T00:00:00")
    else suffix.strip_prefix(" 0:00:00")
    else suffix.strip_prefix("T0:00:00")
    else return false
  digits = fraction.strip_prefix(".") else return fraction.is_empty()
  digits.bytes.all(digit => digit == '0')
}

// Z, or an offset from -23:59 to +23:59. The date is taken as it's written, whatever the zone.
fn is_time_zone(suffix: Str) -> Bool {
  offset = suffix.strip_prefix("+") else suffix.strip_prefix("-") else return suffix == "Z"
  offset.size == "03:00".size and time.TimeOfDay.parse(offset) is not none
}
