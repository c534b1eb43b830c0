// Reads the rows of any sheet as records. Headings match in any case and order, cells are trimmed,
// and blank rows are skipped.
import csv
import unicode

pub type RowReader<Row: csv.Csv + Owned> {
  reader: csv.Reader,
  options: csv.RecordOptions,

  // The first line of each row so far that has a cell of several lines. Two ditto marks make one
  // cell of the rows between them.
  pub readonly multiline_rows: List<Int>,
}

// Fails unless each of the row's fields has a column, apart from the `optional_columns`.
pub fn RowReader.open(sheet: Str, optional_columns: [Str] = []) -> RowReader<Row> {
  reader = reader_of(sheet)

  // Decoding would notice a missing column too, but not in a sheet that has no rows.
  for column in csv.column_names<Row>() {
    if not reader.names.has(column) and not optional_columns.has(column) {
      fail csv.RecordError { column, line: reader.line, message: "is missing" }
    }
  }

  // This reads the headings afresh, as `reader_of` trims a line break from either end of one.
  var multiline_rows = List<Int>()
  if is_multiline(csv.named_reader(sheet, ',').names) { multiline_rows.push(reader.line) }

  options = csv.RecordOptions { allow_missing: optional_columns, trim_cells: true }
  RowReader { reader, options, multiline_rows }
}

// Returns none at the end of the sheet.
pub fn RowReader.next(edit self) -> Row? {
  while @reader.next() {
    if is_multiline(@reader.row) { @multiline_rows.push(@reader.line) }
    if not @reader.row.all(cell => cell.is_blank()) { return @reader.decode<Row>(@options) }
  }

  none
}

// The line on which the latest row begins.
pub fn RowReader.line(self) -> Int { @reader.line }

// The latest row's cell, untrimmed, or none if the sheet has no such column.
pub fn RowReader.cell(self, column: Str) -> Str? { @reader.get(column) }

pub fn has_column(sheet: Str, column: Str) -> Bool { reader_of(sheet).names.has(column) }

fn is_multiline(row: [Text]) -> Bool { row.any(cell => cell.has('\n')) }

fn reader_of(sheet: Str) -> csv.Reader {
  var reader = csv.named_reader(sheet, ',')
  reader.rename_columns(heading => unicode.name_key(heading))
  reader
}
