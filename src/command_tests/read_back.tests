// Runs the command on drawn requests, and reads back what it prints with none of the program's
// code. The first two tests take only the boundaries, and work out the rest of both outputs from
// them.
import csv
import random
import server/scenarios { CommandResult, run_command }
import ./helpers { run_on, with_tool }

// Its numbers are in thousandths.
data Request {
  step: Int,
  band_count: Int,
  required: List<Required>,
  values: List<Int?>,
  is_closed: Bool = false,
}

// `places` is how many it has to be printed with, if it's only given once.
data Required { number: Int, typed: Text, places: Int }

type Thousandths = Decimal(3)
type Rows = List<List<Text>>

// Numbers crowd together, and are often zero, on a step or halfway between two.
fn draw_number(edit rng: random.Rng, step: Int) -> Int {
  match rng.below(8) {
    0 => 0
    1..=3 => (rng.below(25) - 12) * step / 2
    else => rng.below(12 * step) - 6 * step
  }
}

// Types the number with any count of zeros after it, and sometimes in one of its odder forms.
fn draw_required(edit rng: random.Rng, number: Int) -> Required {
  if rng.below(5) == 0 {
    typed = ["{number}e-3", "{Thousandths.units(number)}0E0"][rng.below(2)]
    return Required { number, typed, places: fewest_places(number) }
  }

  places = fewest_places(number) + [0, 0, 0, 1, 2, 20][rng.below(6)]
  sign = if number < 0 { "-" } else if number == 0 { ["", "-"][rng.below(2)] } else { "" }
  digits = with_places(number.abs(), places)
  typed = match rng.below(5) {
    0 => "{sign}{digits}"
    1 if number >= 0 => "+{digits}"
    2 if places == 0 => "{sign}{digits}."
    3 if digits.starts_with("0.") => "{sign}{digits[1..]}"
    else => "{sign}{digits.replace(",", "")}"
  }

  Required { number, typed, places }
}

fn draw_request(edit rng: random.Rng) -> Request {
  step = 10.pow(rng.below(7))
  var required = List<Required>(), values = List<Int?>()
  for _ in 0..rng.below(4) {
    number = draw_number(edit rng, step)
    required.push(draw_required(edit rng, number))
  }

  band_count = max(required.size + rng.below(5), 1)
  if rng.below(4) == 0 and required.first() is some(again) {
    required.push(draw_required(edit rng, again.number))
  }

  if rng.below(3) > 0 { values.append([-900 * step, 1200 * step]) }
  for _ in 0..rng.below(20) {
    values.push(if rng.below(5) == 0 { none } else { draw_number(edit rng, step) })
  }

  rng.shuffle(edit values)
  Request { step, band_count, required, values }
}

fn written(number: Int) -> Text {
  Thousandths.units(number).text().without_trailing_zeros().with_commas()
}

fn fewest_places(number: Int) -> Int { (written(number).cut('.').1 else "").size }

fn with_places(number: Int, places: Int) -> Text {
  point = if places > 0 and number % 1000 == 0 { "." } else { "" }
  "{written(number)}{point}{"0".repeat(places - fewest_places(number))}"
}

fn Request.required_numbers(self) -> List<Int> {
  Set.of(@required.map(boundary => boundary.number)).keys().sorted()
}

fn Request.boundary_text(self, number: Int) -> Text {
  typed = @required.filter(boundary => boundary.number == number).map(boundary => boundary.places)
  with_places(number, typed.max() else fewest_places(number))
}

fn Request.input(self) -> Text {
  var input = "region,value\n"
  for at, value in @values {
    spellings: List<Text> = match value {
      some(known) => ["{Thousandths.units(known)}", "\"{written(known)}\"", " {known}E-3 "]
      none => ["", "NA", " n/a "]
    }

    input.add("r{at},{spellings[at % 3]}\n")
  }

  input
}

fn Request.arguments(self) -> Text {
  boundaries = @required.map(boundary => " -r {boundary.typed}").join("")
  "- -p {written(@step)} -b {@band_count}{boundaries}{if @is_closed { " --closed-labels" } else { "" }}"
}

fn Request.figure(self, value: Int) -> Int {
  value.sign() * ((value.abs() + @step / 2) / @step) * @step
}

fn Request.figures(self) -> List<Int> {
  @values.filter_map(value => value.map(known => @figure(known)))
}

fn Request.figure_text(self, value: Int) -> Text {
  text = Thousandths.units(@figure(value)).text().with_commas()
  text[..text.size - min("{@step}".size - 1, 3)].trim_suffix(".")
}

// Counts the groupings, by choosing for each gap between figures whether it has a boundary.
fn Request.ways(self) -> Int {
  figures = Set.of(@figures()).keys().sorted()
  var unplaced = @required_numbers()
  var by_boundaries = List.filled_by(@band_count, count => Int(count == 0 and figures.size > 0))
  for at in 1..figures.size {
    forced = unplaced.find_where(boundary => figures[at - 1] < boundary <= figures[at])
    if forced is some(position) { _ = unplaced.remove(position) }
    by_boundaries = List.filled_by(@band_count, count => {
      with_one = by_boundaries.get(count - 1) else 0
      if forced is none { with_one + by_boundaries[count] } else { with_one }
    })
  }

  if unplaced.is_empty() { by_boundaries[@band_count - 1] } else { 0 }
}

// Bands are numbered from 1.
fn band(boundaries: [Int], figure: Int) -> Int {
  1 + boundaries.count(boundary => boundary <= figure)
}

fn Request.text_in_legend(self, boundaries: [Int], boundary: Int) -> Text {
  is_chosen = not @required_numbers().has(boundary)
  if is_chosen and (@is_closed or boundaries.any(each => @boundary_text(each).has('.'))) {
    with_places(boundary, fewest_places(@step))
  } else {
    @boundary_text(boundary)
  }
}

fn Request.label(self, boundaries: [Int], number: Int) -> Text {
  texts = boundaries.map(boundary => @text_in_legend(boundaries, boundary))
  if boundaries.is_empty() { return "Any value" }
  if number == 1 { return "Under {texts[0]}" }
  low = texts[number - 2]
  if number > boundaries.size { return "{low} or more" }
  if not @is_closed { return "{low} to under {texts[number - 1]}" }

  // Walks up the steps, from below the band, for as long as the next one is in it.
  var end = @figure(boundaries[number - 2]) - @step
  while band(boundaries, end + @step) <= number { end += @step }
  if end == boundaries[number - 2] { low } else { "{low} to {@figure_text(end)}" }
}

// Returns the label of the lowest range that the required boundaries alone leave with no figure.
fn Request.empty_label(self) -> Text? {
  required = @required_numbers()
  as_refused = Request { ..self, is_closed: false }
  filled = @figures().map(figure => band(required, figure))
  for number in 1..=required.size + 1 {
    if filled.size > 0 and not filled.has(number) { return as_refused.label(required, number) }
  }

  none
}

fn Request.legend_rows(self, boundaries: [Int]) -> Rows {
  var rows: Rows = [["Band", "Label", "Regions"]]
  for number in 1..=@band_count {
    size = @figures().count(figure => band(boundaries, figure) == number)
    rows.push(["{number}", @label(boundaries, number), "{size}"])
  }

  if @values.has(none) {
    rows.push(["No data", "{@values.count(value => value is none)}"])
  }

  rows
}

fn Request.contested_rows(self, legends: [List<Int>]) -> Rows {
  var rows: Rows = [["Region", "Figure"] + letters[..legends.size]]
  for figure in Set.of(@figures()).keys().sorted() {
    bands = legends.map(boundaries => "{band(boundaries, figure)}")
    for at, value in @values {
      if value is some(known) and @figure(known) == figure and Set.of(bands).size > 1 {
        rows.push(["r{at}", @figure_text(known)] + bands)
      }
    }
  }

  rows
}

fn Request.rounding_rows(self) -> Rows {
  var rows: Rows = [["Region", "Value", "Figure", "Boundary"]]
  for at, value in @values {
    known = value else continue
    for boundary in @required_numbers() {
      if (known < boundary) != (@figure(known) < boundary) {
        rows.push(["r{at}", written(known), @figure_text(known), @boundary_text(boundary)])
      }
    }
  }

  rows
}

fn Request.columns_and_extremes(self) -> List<Text> {
  figures = @figures().sorted()
  var lines: List<Text> = [`Columns: names from "region", values from "value"`]
  for (end, figure) in [("Lowest", figures[0]), ("Highest", figures[figures.size - 1])] {
    first = @values.find_where(value => value.map(known => @figure(known)) == figure)
      else panic("a region has it")
    lines.push("{end} figure: {@figure_text(figure)} (r{first})")
  }

  lines
}

fn Request.csv_rows(self, legends: [List<Int>]) -> Rows {
  columns = letters[..legends.size].flat_map(letter => ["band_{letter}", "label_{letter}"])
  var rows: Rows = [["region", "figure"] + columns + ["depends_on_choice"]]
  for at, value in @values {
    if value is some(known) {
      bands = legends.map(boundaries => band(boundaries, @figure(known)))
      var row: List<Text> = ["r{at}", @figure_text(known)]
      for choice, number in bands { row.append(["{number}", @label(legends[choice], number)]) }
      rows.push(row + [if Set.of(bands).size > 1 { "yes" } else { "no" }])
    } else {
      rows.push(["r{at}", ""] + legends.flat_map(_ => ["", "No data"]) + ["no"])
    }
  }

  rows
}

const letters: List<Text> = ["A", "B", "C"]

// Splits the table below a section's title, whose columns are at least two spaces apart.
fn cells(section: Str) -> Rows {
  section.lines()[1..].map(
    line => line.split_text("  ").filter(cell => not cell.is_blank()).map(cell => "{cell.trim()}")
  )
}

// Each label but the first starts with a boundary.
fn boundaries_in(section: Str, band_count: Int) -> List<Int> {
  cells(section)[2..band_count + 1].map(row => {
    number = Thousandths.read(row[1].cut(' ').0.replace(",", "")) else panic("it's a number")
    number.units
  })
}

fn check_outputs(request: Request) {
  comparison = run_command(request.arguments(), input: request.input())
  for_map = run_command("{request.arguments()} --csv", input: request.input())
  if request.ways() == 0 {
    expect comparison is CommandResult { exit_code: 1, stdout: "", .. } and for_map == comparison
    expect comparison.stderr.split('"').get(1) == request.empty_label()
    return
  }

  expect comparison.exit_code == 0 and for_map.exit_code == 0
  sections = comparison.stdout.split_text("\n\n").list()
  offered = min(request.ways(), 3)
  legends = sections[..offered].map(section => boundaries_in(section, request.band_count))
  for at, boundaries in legends {
    expect sections[at].starts_with("Legend {letters[at]} (")
    expect cells(sections[at]) == request.legend_rows(boundaries)
    expect cells(sections[at]).all(row => row.last() != "0")
    expect boundaries.is_sorted() and request.required.all(each => boundaries.has(each.number))
  }

  groupings = legends.map(boundaries => request.figures().map(figure => band(boundaries, figure)))
  expect Set.of(groupings).size == offered
  if offered == 1 {
    expect sections[1].trim() == "There's no other way to group these figures."
  } else {
    contested = request.contested_rows(legends)
    expect sections[offered].contains(" of {(contested.size - 1).with_noun("region")}:\n")
    expect cells(sections[offered]) == contested
  }

  expect sections[sections.size - 1] == request.columns_and_extremes().join("\n") + "\n"
  rounded_across: List<Rows> = [request.rounding_rows()]
  listed = sections[offered + 1..sections.size - 1]
  expect listed.map(section => cells(section)) == rounded_across.filter(rows => rows.size > 1)
  expect csv.rows(for_map.stdout, ',') == request.csv_rows(legends)

  // Whichever output the editor asks for, she's told once of the regions that round across.
  expect for_map.stderr == listed.map(section => "{section}\n").join("") and comparison.stderr == ""
}

test "every cell of the comparison and the CSV follows from the printed boundaries" (seed: u64)
    with scenarios {
  var rng = random.new(seed)
  request = draw_request(edit rng)
  with_tool(() => check_outputs(request))
}

// Returns the cells of both outputs, without those that label a band.
fn all_but_labels(request: Request) -> Rows {
  comparison = run_command(request.arguments(), input: request.input()).stdout
  for_map = run_command("{request.arguments()} --csv", input: request.input()).stdout
  var rows = without_labels(csv.rows(for_map, ','))
  for section in comparison.split_text("\n\n") {
    if section.starts_with("Legend") {
      rows.push([section.lines()[0]])
      rows.append(without_labels(cells(section)))
    } else {
      rows.push([section])
    }
  }

  rows
}

// The first row has the headings. The comparison's row for "No data" is shorter, and is kept whole.
fn without_labels(rows: Rows) -> Rows {
  rows.map(row => List.filled_by(row.size, at => {
    is_label = row.size == rows[0].size and rows[0][at].lower_ascii().starts_with("label")
    if is_label { "" } else { row[at] }
  }))
}

test "closed labels follow from the printed boundaries too, and nothing else changes" (seed: u64)
    with scenarios {
  var rng = random.new(seed)
  request = draw_request(edit rng)
  closed = Request { ..request, is_closed: true }
  with_tool(() => {
    check_outputs(closed)
    expect all_but_labels(closed) == all_but_labels(request)
  })
}

// The last test works out no label. It compares each figure with those that were printed, as a
// newspaper's reader would.
fn as_read(printed: Str) -> Thousandths {
  Thousandths.read(printed.replace(",", "")) else panic("a reader can read it")
}

fn agrees(label: Str, figure: Thousandths) -> Bool {
  match label.words().list() {
    ["Under", high] => figure < as_read(high)
    [low, "to", "under", high] => as_read(low) <= figure < as_read(high)
    [low, "or", "more"] => as_read(low) <= figure
    else => false
  }
}

test "what's printed keeps every rule" (seed: u64) with scenarios {
  var rng = random.new(seed)
  step = 10.pow(rng.below(7))
  band_count = 2 + rng.below(4)
  required = Thousandths.units(rng.below(8 * step) - 4 * step)

  // The first five values make the brief possible. The rest crowd together, or are missing.
  var values: List<Int?> = [-90 * step, -20 * step, 0, 20 * step, 90 * step]
  for _ in 0..rng.below(20) {
    values.push(if rng.below(5) == 0 { none } else { rng.below(12 * step) - 6 * step })
  }

  var input = "region,value\n"
  for at, value in values {
    input.add("r{at},{value.map(units => Thousandths.units(units).text()) else ""}\n")
  }

  options = "-p {Thousandths.units(step)} -b {band_count} -r {required} --csv"
  rows = csv.rows(run_on(input, options).stdout, ',')[1..]
  expect rows.size == values.size

  // There's one legend if the required boundary is the only one, or each figure needs a band.
  distinct = Set.of(rows.map(row => row[1]).filter(figure => figure != "")).size
  band_columns: List<Int> = if band_count == 2 or band_count == distinct { [2] } else { [2, 4, 6] }

  for column in band_columns {
    labels = Set.of(rows.map(row => row[column + 1])).keys().filter(label => label != "No data")
    expect labels.size == band_count
    expect labels.any(
      label => label.words().first() is some(low) and low != "Under" and as_read(low) == required
    )

    for at, row in rows {
      if values[at] is some(value) {
        figure = as_read(row[1])
        expect figure.units % step == 0 and 2 * (figure.units - value).abs() <= step
        expect labels.filter(label => agrees(label, figure)) == [row[column + 1]]
      } else {
        expect row[1] == "" and row[column] == "" and row[column + 1] == "No data"
      }
    }
  }

  for row in rows {
    is_settled = band_columns.all(column => row[column] == row[2])
    expect row[2 + 2 * band_columns.size] == if is_settled { "no" } else { "yes" }
  }
}
