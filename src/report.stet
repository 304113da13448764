// Words the legends on offer for an editor to compare, and as a table for a mapping tool.
import csv
import unicode
import ./atlas { Atlas }
import ./labels { label, missing_label }
import ./offer { Choice }

pub fn comparison(map: Atlas) -> Text {
  var sections = List<Text>()
  for at, choice in map.offer.choices { sections.push(legend_section(map, at, choice)) }
  sections.push(contested_section(map))
  if rounding_section(map) is some(section) { sections.push(section) }
  sections.join("\n")
}

fn letter(choice: Int) -> Text { "{Char(u8('A' + choice))}" }

// Bands are numbered from 1, lowest first.
fn band_number(band: Int?) -> Text {
  if band is some(at) { "{at + 1}" } else { "" }
}

fn legend_section(map: Atlas, at: Int, choice: Choice) -> Text {
  var rows: List<List<Text>> = [["Band", "Label", "Regions"]]
  for position, band in choice.legend.bands {
    size = choice.legend.size_of(position)
    rows.push([band_number(position), label(band, map.scale), size.with_commas()])
  }

  missing = choice.legend.band_of.count(band => band is none)
  if missing > 0 { rows.push(["", missing_label, missing.with_commas()]) }

  styles = choice.styles.map(style => style.name).join(", ")
  kind = if styles.is_empty() { "runner-up" } else { styles[..] }
  heading = "Legend {letter(at)} ({kind}): fit {choice.fit / 10}.{choice.fit % 10}%"
  "{heading}\n{unicode.format_table(rows, [:right, :left, :right])}"
}

fn contested_section(map: Atlas) -> Text {
  choices = map.offer.choices
  if choices.size == 1 { return "There's no other way to group these figures.\n" }

  contested = List
    .filled_by(map.regions.size, region => region)
    .filter(region => map.offer.is_contested(region))
    .sorted_by(region => map.offer.brief.figures[region] else panic("it has a band"))

  var rows: List<List<Text>> = [
    ["Region", "Figure"] + List.filled_by(choices.size, at => letter(at)),
  ]
  for region in contested {
    bands = choices.map(choice => band_number(choice.legend.band_of[region]))
    rows.push([map.regions[region].name, map.figure_text(region)] + bands)
  }

  heading = "The choice of legend changes the band of {contested.size.with_noun("region")}:"
  "{heading}\n{unicode.format_table(rows, [:left, :right])}"
}

fn rounding_section(map: Atlas) -> Text? {
  var rows: List<List<Text>> = [["Region", "Value", "Figure", "Boundary"]]
  for at, region in map.regions {
    value = region.value else continue
    for boundary in map.rounded_across(at) {
      rows.push([region.name, "{value}", map.figure_text(at), "{boundary}"])
    }
  }

  if rows.size == 1 { return none }
  heading = "Rounding takes these across a required boundary. Their bands follow their figures:"
  "{heading}\n{unicode.format_table(rows, [:left, :right, :right, :right])}"
}

// Returns CSV with a row for each region. Names are unaltered, since they're joined to a map's.
pub fn region_table(map: Atlas) -> Text {
  var out = csv.Writer.for_programs(',', line_ending: :lf)
  out.write_cell("region")
  out.write_cell("figure")
  for at in 0..map.offer.choices.size {
    out.write_cell("band_{letter(at)}")
    out.write_cell("label_{letter(at)}")
  }

  out.write_cell("depends_on_choice")
  out.end_row()

  for at, region in map.regions {
    out.write_cell(region.name)
    out.write_cell(map.figure_text(at))
    for choice in map.offer.choices {
      band = choice.legend.band_of[at]
      out.write_cell(band_number(band))
      out.write_cell(band.map(own => label(choice.legend.bands[own], map.scale)) else missing_label)
    }

    out.write_cell(if map.offer.is_contested(at) { "yes" } else { "no" })
    out.end_row()
  }

  out.take_text()
}
