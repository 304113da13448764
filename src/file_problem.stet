// Lists every reason for refusing what a file holds, and words each one.
import csv

pub type Problem =
  | not_utf8
  | not_csv(csv.ParseError)
  | no_header
  | other_separator
  | repeated_heading(line: Int)
  | unclear_columns(headings: List<Text>)
  | no_such_column(name: Text, headings: List<Text>)
  | runs_on(line: Int)
  | wrong_cell_count(line: Int)
  | no_name(line: Int)
  | repeated_name(line: Int, name: Text, first_line: Int)
  | not_a_number(line: Int, cell: Text)

pub Problem is Shown {
  fn text(self) -> Text {
    match self {
      :not_utf8 => "the file isn't UTF-8"
      :not_csv(error) => "{error}"
      :no_header => "the first line has to be headings. If the values' heading isn't a word, give it with --value"
      :other_separator => "a heading has a semicolon or a tab. Save the file with commas between its columns, or if it has them, give --value"
      :repeated_heading(line) => "two columns have the same name, on line {line}"
      :unclear_columns(headings) =>
        "choose two columns with --name and --value. The file has: {headings.join(", ")}"
      :no_such_column(name, headings) =>
        "there's no column named \"{name}\". The file has: {headings.join(", ")}"
      :runs_on(line) => "line {line}: a cell runs on to the next line. Check its quotes"
      :wrong_cell_count(line) =>
        "a row has a different number of cells than the header, on line {line}"
      :no_name(line) => "line {line}: the region has no name"
      :repeated_name(line, name, first_line) => "line {line}: {name} is also on line {first_line}"
      :not_a_number(line, cell) =>
        "line {line}: \"{cell}\" isn't a number. If it means no data, name it with --missing"
    }
  }
}
