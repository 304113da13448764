// Splits CSV text into its heading row and the rows of its regions, skipping blank ones.
import csv
import unicode
import ./file_problem { Problem }

// The first row that isn't blank. Misplaced quotes aren't refused here, since in "Kreis";"Miete"
// they only look wrong because the separator isn't a comma.
pub type HeadingRow =
  | parsed(cells: List<Text>, line: Int)
  | misquoted(raw_text: Text, error: csv.ParseError)

pub fn HeadingRow.has(self, byte: u8) -> Bool {
  match self {
    :parsed(cells, _) => cells.any(cell => cell.bytes.has(byte))
    :misquoted(raw_text, _) => raw_text.bytes.has(byte)
  }
}

// Returns the heading row, and a reader to pass to next_region_row.
pub fn start_reading(text: Str) -> (HeadingRow, csv.Reader) {
  spec rows = filled_rows(csv.without_bom(text, true))
  claim if succeeds { reads_commas(result.1) }
  claim if succeeds and result.0 is :parsed(_, _) {
    rows.size > 0 and filled_rows(result.1.remaining()) == rows[1..]
  }

  // A named_reader would refuse a blank row for its width, or take one for the headings.
  var reader = csv.reader(text, ',')
  has_row = next_filled_row(edit reader) catch e {
    if e.kind is not :bare_quote | :text_after_quote { fail Problem.not_csv(e) }
    raw_text = text.lines()[reader.line - 1..e.line].join("\n")
    return (:misquoted(raw_text, e), reader)
  }

  if not has_row { fail Problem.no_header }
  (:parsed(reader.row, reader.line), reader)
}

// A row has to keep to one line, since two ditto marks make one cell of all that's between them.
pub fn next_region_row(edit reader: csv.Reader) -> Bool {
  proved require reads_commas(reader)

  has_row = next_filled_row(edit reader) catch e {
    // The stray quote is on the row's first line, though the reader only stumbled on a later one.
    if e.line > reader.line { fail Problem.runs_on(reader.line) }
    fail Problem.not_csv(e)
  }

  if has_row and reader.row.any(cell => cell.has('\n')) { fail Problem.runs_on(reader.line) }
  has_row
}

// Skips blank rows, which a spreadsheet exports as lines of commas. Returns false at the end.
fn next_filled_row(edit reader: csv.Reader) -> Bool {
  proved require reads_commas(reader)
  spec rows = filled_rows((old reader).remaining())
  claim reads_commas(reader)
  claim if succeeds { result == (rows.size > 0) }
  claim if succeeds and result {
    filled_rows(reader.remaining()) == rows[1..]
      and reader.row.size == rows[0].size
      and every at, cell in reader.row { cell.bytes == rows[0][at] }
  }

  while reader.next() {
    invariant reads_commas(reader) and filled_rows(reader.remaining()) == rows

    if reader.row.any(cell => not unicode.trim(cell).is_empty()) { return true }
  }

  false
}

// The cells of each row that isn't blank, by the CSV library's own definition of a table.
pub spec fn filled_rows(text: [u8]) -> List<List<List<u8>>> {
  csv.table_of(text, ',').filter(row => is_filled(row))
}

spec fn is_filled(row: [List<u8>]) -> Bool {
  // Every real cell is within this size, but a spec has to say so before it can call trim.
  any cell in row {
    cell.size <= 1 << 48 and cell.utf8() is some(text) and not unicode.trim(text).is_empty()
  }
}

pub spec fn is_one_line(row: [List<u8>]) -> Bool {
  every cell in row { not cell.has('\n') }
}

pub spec fn reads_commas(reader: csv.Reader) -> Bool {
  reader.separator_byte() == ',' and not reader.is_exact()
}
