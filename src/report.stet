// Words the legends on offer for an editor to compare.
import unicode
import ./atlas { Atlas }
import ./columns { Columns }
import ./labels { LabelForm, band_number, is_label_of, labels_of, letter, missing_label }
import ./legend { Legend }
import ./offer { Choice }

pub fn comparison(map: Atlas, columns: Columns, form: LabelForm) -> Text {
  var sections = List<Text>()
  if map.limits.is_any_given() { sections.push(limits_section(map)) }
  for at, choice in map.offer.choices { sections.push(legend_section(map, at, choice, form)) }
  sections.push(contested_section(map))
  if rounding_section(map) is some(section) { sections.push(section) }
  sections.push(columns_and_extremes_section(map, columns))
  sections.join("\n")
}

fn limits_section(map: Atlas) -> Text {
  known = map.offer.brief.known_count()
  var halves = List<Text>()
  if map.limits.minimum is some(limit) {
    halves.push("at least {limit.as_minimum(known).decimal().with_commas()}")
  }

  if map.limits.maximum is some(limit) {
    halves.push("at most {limit.as_maximum(known).decimal().with_commas()}")
  }

  var section = "Regions in a band: {halves.join(", ")}\n"
  for crowd in map.crowds() {
    sharing =
      "{crowd.regions.with_commas()} regions share the figure {map.scale.figure_text(crowd.figure)}"
    section.add("Over the limit: {sharing}, so they have a band to themselves.\n")
  }

  section
}

fn legend_section(map: Atlas, at: Int, choice: Choice, form: LabelForm) -> Text {
  rows = [["Band", "Label", "Regions"]] + legend_rows(choice.legend, map, form)
  styles = choice.styles.map(style => style.name).join(", ")
  kind = if styles.is_empty() { "runner-up" } else { styles[..] }
  heading = "Legend {letter(at)} ({kind}): fit {choice.fit / 10}.{choice.fit % 10}%"
  "{heading}\n{unicode.format_table(rows, [:right, :left, :right])}"
}

fn legend_rows(legend: Legend, map: Atlas, form: LabelForm) -> List<List<Text>> {
  // There's a row for each band, in order, and then one that counts the missing values, if any.
  spec unknown = legend.brief.figures.count(figure => figure is none)
  claim result.size == legend.bands.size + Int(unknown > 0)
  claim every at in 0..legend.bands.size { is_band_row(result[at], legend, at, map, form) }
  claim if unknown > 0 {
    result[legend.bands.size] is ["", "No data", count] and count == decimal_with_commas(unknown)
  }

  band_labels = labels_of(legend, map.scale, map.required, form)
  var rows =
    List.filled_by(legend.bands.size, at => band_row(legend, at, band_labels[at], map, form))
  missing = legend.brief.figures.count(figure => figure is none)
  if missing > 0 { rows.push(["", missing_label, missing.with_commas()]) }
  rows
}

fn band_row(legend: Legend, at: Int, label: Text, map: Atlas, form: LabelForm) -> List<Text> {
  require 0 <= at < legend.bands.size
  claim if is_label_of(label, legend.bands[at], map.scale, map.required, form) {
    is_band_row(result, legend, at, map, form)
  }

  [band_number(at), label, legend.size_of(at).with_commas()]
}

// The row has the band's number, its label, and how many figures fit that label, which isn't zero.
spec fn is_band_row(row: [Text], legend: Legend, at: Int, map: Atlas, form: LabelForm) -> Bool {
  band = legend.bands.get(at) else return false
  size = legend.brief.count_in(band)
  row is [number, label, count]
    and number == signed_decimal(at + 1)
    and is_label_of(label, band, map.scale, map.required, form)
    and count == decimal_with_commas(size)
    and size > 0
}

const no_other_way = "There's no other way to group these figures.\n"

const no_other_way_within_limits =
  "There's no other way to group these figures within the limits.\n"

fn contested_section(map: Atlas) -> Text {
  claim every other: Legend {
    if (result == no_other_way or result == no_other_way_within_limits)
        and other.brief == map.offer.brief {
      other.band_of == map.offer.choices[0].legend.band_of
    }
  }

  claim if result == no_other_way { not map.limits.is_any_given() }

  choices = map.offer.choices
  if choices.size == 1 {
    return if map.limits.is_any_given() { no_other_way_within_limits } else { no_other_way }
  }

  contested = contested_regions(map)
  var rows: List<List<Text>> = [
    ["Region", "Figure"] + List.filled_by(choices.size, at => letter(at)),
  ]
  for region in contested { rows.push(contested_row(map, region)) }

  heading = "The choice of legend changes the band of {contested.size.with_noun("region")}:"
  "{heading}\n{unicode.format_table(rows, [:left, :right])}"
}

// Returns the regions whose color depends on the choice, lowest figure first.
fn contested_regions(map: Atlas) -> List<Int> {
  claim every region: Int { result.has(region) == map.offer.depends_on_choice(region) }
  claim result.all_distinct(region => region)

  List
    .filled_by(map.regions.size, region => region)
    .filter(region => map.offer.is_contested(region))
    .sorted_by(region => map.offer.brief.figures[region] else panic("it has a band"))
}

fn contested_row(map: Atlas, region: Int) -> List<Text> {
  require 0 <= region < map.regions.size
  claim result.size == 2 + map.offer.choices.size
  claim result[0] == map.regions[region].name and map.is_figure_text(result[1], region)
  claim every at, choice in map.offer.choices {
    if choice.legend.band_of[region] is some(band) { result[2 + at] == signed_decimal(band + 1) }
  }

  bands = map.offer.choices.map(choice => band_number(choice.legend.band_of[region]))
  [map.regions[region].name, map.figure_text(region)] + bands
}

pub fn rounding_section(map: Atlas) -> Text? {
  var rows: List<List<Text>> = [["Region", "Value", "Figure", "Boundary"]]
  for at, region in map.regions {
    value = region.value else continue
    for boundary in map.rounded_across(at) {
      rows.push([region.name, "{value}", map.figure_text(at), "{boundary}"])
    }
  }

  if rows.size == 1 { return none }
  heading = "Rounding takes these across a required boundary. Their bands follow their figures:"
  "{heading}\n{unicode.format_table(rows, [:left, :right, :right, :right])}"
}

// A wrong column, a totals row or a code for no data would show up here.
fn columns_and_extremes_section(map: Atlas, columns: Columns) -> Text {
  (lowest, highest) = map.extreme_regions()
  "Columns: names from \"{as_cell(columns.name)}\", values from \"{as_cell(columns.value)}\"\n"
    + "Lowest figure: {figure_and_name(map, lowest)}\n"
    + "Highest figure: {figure_and_name(map, highest)}\n"
}

fn figure_and_name(map: Atlas, region: Int) -> Text {
  require 0 <= region < map.regions.size

  "{map.figure_text(region)} ({as_cell(map.regions[region].name)})"
}

// Shows the file's text just as the tables do, with U+FFFD for each control character.
fn as_cell(text: Str) -> Text { unicode.format_table([[text]], []).trim_suffix("\n") }
