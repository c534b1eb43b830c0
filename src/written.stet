// Amounts as people write them, in a sheet or on the command line.
import ./replay { Amount, Money }

pub data WrittenAmount { value: Amount }

pub WrittenAmount is Shown {
  fn text(self) -> Text { @value.text() }
}

pub WrittenAmount is FromText {
  misfit = "must be 0 to 10000000000000000, with at most 2 decimal places"

  fn read(text: Str) -> WrittenAmount? {
    // In many countries 10.000 is ten thousand, but `Money.read` would take it for ten.
    if text.cut('.').1?.size == 3 { return none }

    // A spreadsheet that writes 1.23E+11 has dropped the other digits.
    if text.has('e') or text.has('E') { return none }
    WrittenAmount { value: try Amount.of(try Money.read(text)) }
  }
}
