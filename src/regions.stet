// Reads the regions and their values from CSV.
import csv
import unicode
import ./numbers { Number }

// `value` is none if it's missing.
pub data Region { name: Text, value: Number? }

// The headings that the names and the values were read from.
pub data Columns { name: Text, value: Text }

pub data Dataset { columns: Columns, regions: List<Region> }

// Where a file keeps its names and values, and how else it marks a missing one.
pub data Layout {
  name_column: Text? = none,
  value_column: Text? = none,
  missing_marks: List<Text> = [],
}

pub type Problem =
  | no_header
  | other_separator
  | unclear_columns(headings: List<Text>)
  | no_such_column(name: Text, headings: List<Text>)
  | runs_on(line: Int)
  | no_name(line: Int)
  | repeated_name(line: Int, name: Text, first_line: Int)
  | not_a_number(line: Int, cell: Text)

pub Problem is Shown {
  fn text(self) -> Text {
    match self {
      :no_header => "the first line has to be headings. If the values' heading isn't a word, give it with --value"
      :other_separator => "a heading has a semicolon or a tab. Save the file with commas between its columns, or if it has them, give --value"
      :unclear_columns(headings) =>
        "choose two columns with --name and --value. The file has: {headings.join(", ")}"
      :no_such_column(name, headings) =>
        "there's no column named \"{name}\". The file has: {headings.join(", ")}"
      :runs_on(line) => "line {line}: a cell runs on to the next line. Check its quotes"
      :no_name(line) => "line {line}: the region has no name"
      :repeated_name(line, name, first_line) => "line {line}: {name} is also on line {first_line}"
      :not_a_number(line, cell) =>
        "line {line}: \"{cell}\" isn't a number. If it means no data, name it with --missing"
    }
  }
}

pub fn read(text: Str, layout: Layout) -> Dataset {
  // No region is lost, either by skipping its row or inside another row's cell.
  spec rows = filled_rows(csv.without_bom(text, true))
  claim if succeeds {
    result.regions.size == rows.size - 1 and every at in 1..rows.size { is_one_line(rows[at]) }
  }

  // A named_reader would refuse a blank row for its width, or take one for the headings.
  var reader = csv.reader(text, ',')
  headings = read_headings(edit reader, text, layout)
  (name_at, value_at) = find_columns(headings, layout)

  var regions = List<Region>(), line_of_name = Map<Text, Int>()
  while next_region_row(edit reader) {
    invariant regions.size < rows.size
      and filled_rows(reader.remaining()) == rows[regions.size + 1..]
    invariant every at in 1..regions.size + 1 { is_one_line(rows[at]) }

    line = reader.line
    if reader.row.size != headings.size { fail csv.ParseError { line, kind: :wrong_cell_count } }

    name = unicode.trim(reader.row[name_at])
    if name.is_empty() { fail Problem.no_name(line) }
    if line_of_name.get(name) is some(first) { fail Problem.repeated_name(line, name, first) }
    line_of_name[name] = line

    value = read_value(reader.row[value_at], layout.missing_marks, line)
    regions.push(Region { name, value })
  }

  Dataset { columns: Columns { name: headings[name_at], value: headings[value_at] }, regions }
}

// The cells of each row that isn't blank, by the CSV library's own definition of a table.
spec fn filled_rows(text: [u8]) -> List<List<List<u8>>> {
  csv.table_of(text, ',').filter(row => is_filled(row))
}

spec fn is_filled(row: [List<u8>]) -> Bool {
  // Every real cell is within this size, but a spec has to say so before it can call trim.
  any cell in row {
    cell.size <= 1 << 48 and cell.utf8() is some(text) and not unicode.trim(text).is_empty()
  }
}

spec fn is_one_line(row: [List<u8>]) -> Bool {
  every cell in row { not cell.has('\n') }
}

spec fn reads_commas(reader: csv.Reader) -> Bool {
  reader.separator_byte() == ',' and not reader.is_exact()
}

// Skips blank rows, which a spreadsheet exports as lines of commas. Returns false at the end.
fn next_filled_row(edit reader: csv.Reader) -> Bool {
  proved require reads_commas(reader)
  spec rows = filled_rows((old reader).remaining())
  claim reads_commas(reader)
  claim if succeeds { result == (rows.size > 0) }
  claim if succeeds and result {
    filled_rows(reader.remaining()) == rows[1..]
      and reader.row.size == rows[0].size
      and every at, cell in reader.row { cell.bytes == rows[0][at] }
  }

  while reader.next() {
    invariant reads_commas(reader) and filled_rows(reader.remaining()) == rows

    if reader.row.any(cell => not unicode.trim(cell).is_empty()) { return true }
  }

  false
}

// A row has to keep to one line, since two ditto marks make one cell of all that's between them.
fn next_region_row(edit reader: csv.Reader) -> Bool {
  proved require reads_commas(reader)

  has_row = next_filled_row(edit reader) catch e {
    // The stray quote is on the row's first line, though the reader only stumbled on a later one.
    if e.line > reader.line { fail Problem.runs_on(reader.line) }
    fail e
  }

  if has_row and reader.row.any(cell => cell.has('\n')) { fail Problem.runs_on(reader.line) }
  has_row
}

fn read_headings(edit reader: csv.Reader, text: Str, layout: Layout) -> List<Text> {
  proved require reads_commas(reader)

  has_headings = next_filled_row(edit reader) catch e {
    // In "Kreis";"Miete", the quotes only look wrong because the separator isn't a comma.
    if e.kind is :bare_quote | :text_after_quote {
      check_separator(text.lines()[reader.line - 1..e.line], layout)
    }

    fail e
  }

  if not has_headings { fail Problem.no_header }
  check_separator(reader.row, layout)  // Trimming would hide a tab at a heading's edge.

  headings = reader.row.map(cell => "{unicode.trim(cell)}")
  named = headings.filter(heading => not heading.is_empty())
  if Set.of(named).size < named.size {
    fail csv.ParseError { line: reader.line, kind: :duplicate_column }
  }

  headings
}

// A file of semicolons or tabs can have one comma on every line, and so pass for two columns.
fn check_separator(headings: [Str], layout: Layout) {
  if layout.value_column is none and headings.any(text => text.has(';') or text.has('\t')) {
    fail Problem.other_separator
  }
}

// Returns the positions of the names and of the values. The values' column has to be named if the
// file has more than two, since a column of ids would make a plausible legend.
fn find_columns(headings: [Text], layout: Layout) -> (Int, Int) {
  name_at = if layout.name_column is some(name) { find_column(headings, name) } else { 0 }
  value_at = match layout.value_column {
    some(name) => find_column(headings, name)
    none if headings.size == 2 => 1 - name_at
    none => fail Problem.unclear_columns(headings)
  }

  if name_at == value_at { fail Problem.unclear_columns(headings) }

  // Without this, a file that has no headings would silently lose its first region.
  if layout.value_column is none and looks_like_value(headings[value_at], layout.missing_marks) {
    fail Problem.no_header
  }

  (name_at, value_at)
}

// A value may be one that can't be read, such as $950 or 3500+.
fn looks_like_value(cell: Str, missing_marks: [Text]) -> Bool {
  has_letter = cell.chars.any(c => unicode.is_letter(c))
  not has_letter or is_marked_missing(cell, missing_marks) or Number.read(cell) is not none
}

fn find_column(headings: [Text], name: Str) -> Int {
  headings.find_where(heading => heading == unicode.trim(name))
    else fail Problem.no_such_column(name, headings)
}

fn is_marked_missing(cell: Str, missing_marks: [Text]) -> Bool {
  cell.lower_ascii() is "" | "na" | "n/a" or missing_marks.any(mark => unicode.trim(mark) == cell)
}

// Returns none if the cell says that the value is missing.
fn read_value(cell: Str, missing_marks: [Text], line: Int) -> Number? {
  // A blank or a mark never becomes a number, and a number is missing only if the editor marked it.
  claim if unicode.trim(cell) is "" | "NA" | "N/A" or missing_marks.any(mark => mark == cell) {
    succeeds and result is none
  }

  claim if succeeds and result is some(value) { number_in(cell) == value }
  claim if number_in(cell) is some(value)
      and not missing_marks.any(mark => number_in(mark) == value) {
    succeeds and result == value
  }

  // A marked number never gets a band, however it's written.
  claim if succeeds and result is some(value) {
    missing_marks.all(mark => number_in(mark) != value)
  }

  // A cell that can't be read is never passed off as missing.
  claim if succeeds and number_in(cell) is none {
    unicode.trim(cell).lower_ascii() is "" | "na" | "n/a"
      or missing_marks.any(mark => unicode.trim(mark) == unicode.trim(cell))
  }

  trimmed = unicode.trim(cell)
  if is_marked_missing(trimmed, missing_marks) { return none }

  number = Number.read(trimmed) else fail Problem.not_a_number(line, trimmed)

  // A mark such as -999 may have been exported as -999.0.
  if missing_marks.any(mark => number_in(mark) == number) { none } else { number }
}

fn number_in(text: Str) -> Number? { Number.read(unicode.trim(text)) }
