// Reads the regions and their values from CSV.
import csv
import unicode
import ./columns { Columns, Layout, choose_columns }
import ./file_problem { Problem }
import ./numbers { Number }
import ./rows { filled_rows, is_one_line, next_region_row, start_reading }
import ./values { read_value }

// `value` is none if it's missing.
pub data Region { name: Text, value: Number? }

pub data Dataset { columns: Columns, regions: List<Region> }

pub fn read(text: Str, layout: Layout) -> Dataset fails Problem {
  // No region is lost, either by skipping its row or inside another row's cell.
  spec rows = filled_rows(csv.without_bom(text, true))
  claim if succeeds {
    result.regions.size == rows.size - 1 and every at in 1..rows.size { is_one_line(rows[at]) }
  }

  (heading_row, below_headings) = start_reading(text)
  header = choose_columns(heading_row, layout)

  var reader = below_headings, regions = List<Region>(), line_of_name = Map<Text, Int>()
  while next_region_row(edit reader) {
    invariant regions.size < rows.size
      and filled_rows(reader.remaining()) == rows[regions.size + 1..]
    invariant every at in 1..regions.size + 1 { is_one_line(rows[at]) }

    line = reader.line
    if reader.row.size != header.headings.size { fail Problem.wrong_cell_count(line) }

    name = unicode.trim(reader.row[header.name_at])
    if name.is_empty() { fail Problem.no_name(line) }
    if line_of_name.get(name) is some(first) { fail Problem.repeated_name(line, name, first) }
    line_of_name[name] = line

    value = read_value(reader.row[header.value_at], layout.missing_marks, line)
    regions.push(Region { name, value })
  }

  Dataset { columns: header.columns(), regions }
}
