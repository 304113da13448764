// Reads a cell as a number, or as a missing value.
import unicode
import ./file_problem { Problem }
import ./numbers { Number }

// Returns none if the cell says that the value is missing.
pub fn read_value(cell: Str, missing_marks: [Text], line: Int) -> Number? {
  // A blank or a mark never becomes a number, and a number is missing only if the editor marked it.
  claim if unicode.trim(cell) is "" | "NA" | "N/A" or missing_marks.any(mark => mark == cell) {
    succeeds and result is none
  }

  claim if succeeds and result is some(value) { number_in(cell) == value }
  claim if number_in(cell) is some(value)
      and not missing_marks.any(mark => number_in(mark) == value) {
    succeeds and result == value
  }

  // A marked number never gets a band, however it's written.
  claim if succeeds and result is some(value) {
    missing_marks.all(mark => number_in(mark) != value)
  }

  // A cell that can't be read is never passed off as missing.
  claim if succeeds and number_in(cell) is none {
    unicode.trim(cell).lower_ascii() is "" | "na" | "n/a"
      or missing_marks.any(mark => unicode.trim(mark) == unicode.trim(cell))
  }

  trimmed = unicode.trim(cell)
  if is_marked_missing(trimmed, missing_marks) { return none }

  number = Number.read(trimmed) else fail Problem.not_a_number(line, trimmed)

  // A mark such as -999 may have been exported as -999.0.
  if missing_marks.any(mark => number_in(mark) == number) { none } else { number }
}

fn number_in(text: Str) -> Number? { Number.read(unicode.trim(text)) }

fn is_marked_missing(cell: Str, missing_marks: [Text]) -> Bool {
  cell.lower_ascii() is "" | "na" | "n/a" or missing_marks.any(mark => unicode.trim(mark) == cell)
}

// A value may be one that can't be read, such as $950 or 3500+.
pub fn looks_like_value(cell: Str, missing_marks: [Text]) -> Bool {
  has_letter = cell.chars.any(c => unicode.is_letter(c))
  not has_letter or is_marked_missing(cell, missing_marks) or Number.read(cell) is not none
}
