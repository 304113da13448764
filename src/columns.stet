// Chooses the columns that hold the regions' names and values.
import unicode
import ./file_problem { Problem }
import ./rows { HeadingRow }
import ./values { looks_like_value }

// Where a file keeps its names and values, and how else it marks a missing one.
pub data Layout {
  name_column: Text? = none,
  value_column: Text? = none,
  missing_marks: List<Text> = [],
}

// The headings that the names and the values were read from.
pub data Columns { name: Text, value: Text }

// All of a file's headings, and the positions of the two that were chosen.
pub data Header { headings: List<Text>, name_at: Int, value_at: Int }

pub fn Header.columns(self) -> Columns {
  Columns { name: @headings[@name_at], value: @headings[@value_at] }
}

pub fn choose_columns(row: HeadingRow, layout: Layout) -> Header {
  claim if succeeds { row is :parsed(_, _) }

  value_column = layout.value_column else return infer_columns(row, layout)
  headings = headings_in(row)
  name_at = find_name_column(headings, layout)
  value_at = find_column(headings, value_column)
  if name_at == value_at { fail Problem.unclear_columns(headings) }
  Header { headings, name_at, value_at }
}

// These are all the rules for a file with no --value, in the order that they're blamed.
fn infer_columns(row: HeadingRow, layout: Layout) -> Header {
  claim if succeeds { row is :parsed(_, _) }

  // A file of semicolons or tabs can have one comma on every line, and so pass for two columns.
  // This looks at the untrimmed row, since a tab may be at a heading's edge.
  if row.has(';') or row.has('\t') { fail Problem.other_separator }

  headings = headings_in(row)
  name_at = find_name_column(headings, layout)

  // A guess among more columns could pick one of ids, which would make a plausible legend.
  if headings.size != 2 { fail Problem.unclear_columns(headings) }
  value_at = 1 - name_at

  // Without this, a file that has no headings would silently lose its first region.
  if looks_like_value(headings[value_at], layout.missing_marks) { fail Problem.no_header }
  Header { headings, name_at, value_at }
}

fn headings_in(row: HeadingRow) -> List<Text> {
  claim if succeeds { row is :parsed(_, _) }

  match row {
    :misquoted(_, error) => fail Problem.not_csv(error)
    :parsed(cells, line) => {
      headings = cells.map(cell => "{unicode.trim(cell)}")
      named = headings.filter(heading => not heading.is_empty())
      if Set.of(named).size < named.size { fail Problem.repeated_heading(line) }
      headings
    }
  }
}

fn find_name_column(headings: [Text], layout: Layout) -> Int {
  if layout.name_column is some(name) { find_column(headings, name) } else { 0 }
}

fn find_column(headings: [Text], name: Str) -> Int {
  headings.find_where(heading => heading == unicode.trim(name))
    else fail Problem.no_such_column(name, headings)
}
