import random

fn known(name: Str, value: Int) -> Region { Region { name, value: Number.of_units(value, 0) } }
fn missing(name: Str) -> Region { Region { name, value: none } }

test "zero is a value, and a blank isn't" {
  expect read("region,rent\nAsh,0\nElm,\nFir, NA \nOak,n/a\n", Layout {}).regions
    == [known("Ash", 0), missing("Elm"), missing("Fir"), missing("Oak")]
}

test "a spreadsheet's export is read" {
  text = "\u{feff}region, rent\r\n\"Ash, North\",\"1,200\"\r\n,\r\n Elm ,950\r\n"
  expect read(text, Layout { value_column: "rent" }).regions
    == [known("Ash, North", 1200), known("Elm", 950)]
}

test "a line of spaces, or a blank row above the headings, is skipped" {
  expect read(each("town,rent\nAsh,950\n \n", ",\ntown,rent\nAsh,950\n"), Layout {}).regions
    == [known("Ash", 950)]
}

test "a mark for missing values matches as text or as a number" {
  text = "region,rent\nAsh,..\nElm,-999.0\nFir,999\n"
  expect read(text, Layout { missing_marks: ["..", "-999"] }).regions
    == [missing("Ash"), missing("Elm"), known("Fir", 999)]
}

test "a mark or a heading that's copied from the file with its spaces still matches" {
  expect read("town, rent\nAsh, -999\n", Layout { missing_marks: [" -999"] }).regions
    == [missing("Ash")]
  expect read("town,rent\nAsh,: \n", Layout { missing_marks: [": "] }).regions == [missing("Ash")]
  expect read("town, rent\nAsh, 950\n", Layout { value_column: " rent" }).regions
    == [known("Ash", 950)]
}

test "columns are chosen by their headings" {
  expect read("id,rent,town\n7,950,Ash\n", Layout {
    name_column: "town",
    value_column: "rent",
  }).regions == [known("Ash", 950)]

  expect read("rent,town\n950,Ash\n", Layout { name_column: "town" }).regions == [known("Ash", 950)]
}

test "columns aren't guessed" {
  expect read(
    each("rent\n950\n", "town,id,rent\nAsh,7,950\n"),
    Layout {},
  ) fails Problem.unclear_columns(_)
  expect read("rent,town\n", Layout { value_column: "rent" }) fails Problem.unclear_columns(_)
  expect read("town,rent\n", Layout { value_column: "pay" }) fails Problem.no_such_column("pay", _)
}

test "only a blank heading may be repeated" {
  layout = Layout { value_column: "rent" }
  expect read("town,rent, rent\n", layout) fails Problem.repeated_heading(1)
  expect read("town,rent,,\nAsh,950,,\n", layout).regions == [known("Ash", 950)]
}

test "a first line of data isn't taken for headings" {
  expect read(each("", "Ash,950\nElm,800\n", "Ash,\nElm,800\n"), Layout {}) fails Problem.no_header
  expect read("town,2026\nAsh,950\n", Layout { value_column: "2026" }).regions
    == [known("Ash", 950)]
}

test "a first region isn't lost because its value is badly written" {
  expect read("Ash,{each("$950", "3500+", "..")}\nElm,800\n", Layout {}) fails Problem.no_header
}

test "a bad row is refused with its line" {
  expect read("town,rent\nAsh,1\nElm,9S0\n", Layout {}) fails Problem.not_a_number(3, "9S0")
  expect read("town,rent\nAsh,1\n\nAsh,2\n", Layout {}) fails Problem.repeated_name(4, "Ash", 2)
  expect read("town,rent\n,1\n", Layout {}) fails Problem.no_name(2)
  expect read("town,rent\nAsh,1,200\n", Layout {}) fails Problem.wrong_cell_count(2)
}

// A drawn file, and the regions that it stands for.
data Sample { rows: List<List<Text>>, layout: Layout, regions: List<Region> }

fn pick(edit rng: random.Rng, texts: [Str]) -> Text { texts[rng.below(texts.size)] }

fn draw_sample(edit rng: random.Rng) -> Sample {
  mark = pick(edit rng, ["-999", "9999", ":", "no data"])
  var rows: List<List<Text>> = [["town", "rent", "id"]]
  var regions = List<Region>()
  for id in 0..rng.below(8) {
    name = "Ward {id}"
    if rng.below(3) == 0 {
      rows.push([name, pick(edit rng, [mark, "", "NA"]), "{id}"])
      regions.push(missing(name))
    } else {
      rent = 600 * rng.below(4)
      rows.push([name, rent.with_commas(), "{id}"])
      regions.push(known(name, rent))
    }
  }

  var columns = [0, 1, 2]
  rng.shuffle(edit columns)
  Sample {
    rows: rows.map(row => columns.map(at => row[at])),
    layout: Layout { name_column: "town", value_column: "rent", missing_marks: [mark] },
    regions,
  }
}

fn as_csv(rows: [List<Text>]) -> Text {
  var out = csv.Writer.for_programs(',')
  for row in rows { out.write_row(row) }
  out.take_text()
}

fn spaces(edit rng: random.Rng) -> Text { pick(edit rng, ["", " ", "  ", "\t", "\u{a0}"]) }
fn pad(edit rng: random.Rng, edit text: Text) { text = spaces(edit rng) + text + spaces(edit rng) }

test "spaces around any cell or option change nothing" (seed: u64) {
  var rng = random.new(seed)
  var sample = draw_sample(edit rng)
  for edit row in sample.rows {
    for edit cell in row { pad(edit rng, edit cell) }
  }

  for edit mark in sample.layout.missing_marks { pad(edit rng, edit mark) }
  if edit sample.layout.name_column is some(name) { pad(edit rng, edit name) }
  if edit sample.layout.value_column is some(name) { pad(edit rng, edit name) }
  expect read(as_csv(sample.rows), sample.layout)
    == Dataset { columns: Columns { name: "town", value: "rent" }, regions: sample.regions }
}

test "a first line is taken for headings just when it has a word over the values" (seed: u64) {
  var rng = random.new(seed)
  signs = ["0", "950", "٣", ",", ".", " ", "-", "−", "+", "<", "%", "$", "€", "*"]
  value = List.filled_by(rng.below(6), _ => pick(edit rng, signs)).join("")
  expect read(as_csv([["Ash", value], ["Elm", "800"]]), Layout {}) fails Problem.no_header

  heading = value + pick(edit rng, ["rent", "Ø", "家賃"])
  expect read(as_csv([["town", heading], ["Elm", "800"]]), Layout {}).regions == [known("Elm", 800)]

  // The editor can vouch for any heading by naming it.
  expect read(as_csv([["town", value], ["Elm", "800"]]), Layout { value_column: value }).regions
    == [known("Elm", 800)]
}

test "blank rows change nothing, and any other row has to fit the headings" (seed: u64) {
  var rng = random.new(seed)
  var sample = draw_sample(edit rng)
  for _ in 0..=rng.below(4) {
    blank = List.filled_by(1 + rng.below(5), _ => spaces(edit rng))
    sample.rows.insert(rng.below(sample.rows.size + 1), blank)
  }

  text = as_csv(sample.rows)
  expect read(text, sample.layout).regions == sample.regions

  misfit = pick(edit rng, ["1", "1,2", "1,2,3,4", ",,,4"])
  expect read(text + misfit, sample.layout) fails Problem.wrong_cell_count(_)
}

// Writes the rows as some program might, with or without needless quotes, CRs and a byte-order
// mark.
fn export(edit rng: random.Rng, rows: [List<Text>], separator: Str) -> Text {
  quotes_all = rng.below(3) == 0
  ending = pick(edit rng, ["\n", "\r\n"])
  lines = rows.map(
    row => row
      .map(cell => {
        if quotes_all or cell.contains(separator) or cell.has('\n') { "\"{cell}\"" } else { cell }
      })
      .join(separator)
  )
  pick(edit rng, ["", "\u{feff}", ending]) + lines.join(ending) + pick(edit rng, ["", ending])
}

test "a file is read rightly if commas separate it, and is otherwise refused" (seed: u64) {
  var rng = random.new(seed)
  headings: List<Text> = [
    pick(edit rng, ["", "town", "town, ward", "town\nor ward"]),
    pick(edit rng, ["rent", "rent, net", "rent,\nnet", "rent, net, net"]),
  ]
  name = pick(edit rng, ["Ash", "Ash, North", "Ash; North", "Ash\tNorth"])
  rent = 650 * rng.below(4)
  rows: List<List<Text>> = [headings, [name, rent.with_commas()]]
  expect read(export(edit rng, rows, ","), Layout {}).regions == [known(name, rent)]
  for separator in [";", "\t"] {
    expect read(export(edit rng, rows, separator), Layout {}) fails Problem.other_separator
  }
}

test "a semicolon or a tab anywhere in the headings needs the values' column named" (seed: u64) {
  var rng = random.new(seed)
  var headings: List<Text> = ["town", "net\nrent"]
  edit marked = headings[rng.below(2)]
  at = rng.below(marked.size + 1)
  marked.insert(at, pick(edit rng, [";", "\t"]))

  text = export(edit rng, [headings, ["Ash", "950"]], ",")
  expect read(text, Layout {}) fails Problem.other_separator
  expect read(text, Layout { name_column: headings[0] }) fails Problem.other_separator
  expect read(text, Layout { value_column: headings[1] }).regions == [known("Ash", 950)]
}

test "a semicolon or a tab that's above or below the headings isn't blamed" {
  expect read("\t,\t\ntown,rent\nAsh,950\n", Layout {}).regions == [known("Ash", 950)]
  damaged = each("\t\ntown,\"rent\"s\nAsh;,1\n", "town,\"rent\nAsh;,1\n", "town,rent\rAsh;,1\r")
  expect read(damaged, Layout {}) fails Problem.not_csv(_)
}

test "whatever its quotes, a file that's accepted has a region for each line that isn't blank" {
  notes = ["", "ONS", `"`, `""`, `"ONS`, `ONS"`, `"ONS, 2026"`, `"""`, `""""`]
  names = ["Ash", "Bay", "Cam"]
  (note_at, ending) = (each(0..3), each("\n", "\r\n", "\n,,\n"))
  for code in 0..notes.size.pow(names.size) {
    var rows: List<List<Text>> = [["town", "rent"]]
    rows[0].insert(note_at, "note")
    for at, name in names {
      var row: List<Text> = [name, "950"]
      row.insert(note_at, notes[code / notes.size.pow(at) % notes.size])
      rows.push(row)
    }

    lines = rows.map(row => row.join(","))
    found = read(lines.join(ending), Layout { name_column: "town", value_column: "rent" }) catch _ {
      expect lines.any(line => line.count("\"") % 2 == 1)
      continue
    }

    expect found.regions == names.map(name => known(name, 950))
  }
}

test "a row of several lines is refused at its first, whatever else is wrong with it" (seed: u64) {
  var rng = random.new(seed)
  var sample = draw_sample(edit rng)

  // A heading or a blank row may take more than one line.
  sample.rows[0][rng.below(3)].add(pick(edit rng, ["", "\n", "\r\n"]))
  sample.rows.insert(rng.below(sample.rows.size + 1), ["", pick(edit rng, ["", "\n", " \r\n\n"])])
  above = as_csv(sample.rows)
  expect read(above, sample.layout).regions == sample.regions

  var row = List.filled_by(1 + rng.below(4), _ => pick(edit rng, ["", "Ward 0", "Elm", "950"]))
  row[rng.below(row.size)] = pick(edit rng, ["Ward 0", "950"])
  edit broken = row[rng.below(row.size)]
  at = rng.below(broken.size + 1)
  broken.insert(at, pick(edit rng, ["\n", "\r\n", "\n\n"]))

  text = above + as_csv([row]).trim_suffix("\r\n") + pick(edit rng, ["", "\n", "x\n", ",x\"\n"])
  _ = read(text, sample.layout) catch Problem(problem) {
    expect problem == :runs_on(above.count("\n") + 1)
    return
  }

  panic("the file was accepted")
}

test "a quote that's never closed is reported as that, and a lone CR doesn't end a line" {
  expect read("town,rent\nAsh,\"\nElm,1\n", Layout {}) fails Problem.not_csv(csv.ParseError {
    line: 2,
    kind: :unclosed_quote,
  })

  expect read("town,rent\n\"Ash\rNorth\",1\n", Layout {}).regions == [known("Ash\rNorth", 1)]
}
