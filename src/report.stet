// Words the legends on offer for an editor to compare.
import unicode
import ./atlas { Atlas }
import ./labels { band_number, label, letter, missing_label }
import ./offer { Choice }

pub fn comparison(map: Atlas) -> Text {
  var sections = List<Text>()
  for at, choice in map.offer.choices { sections.push(legend_section(map, at, choice)) }
  sections.push(contested_section(map))
  if rounding_section(map) is some(section) { sections.push(section) }
  sections.join("\n")
}

fn legend_section(map: Atlas, at: Int, choice: Choice) -> Text {
  var rows: List<List<Text>> = [["Band", "Label", "Regions"]]
  for position, band in choice.legend.bands {
    size = choice.legend.size_of(position)
    rows.push([band_number(position), label(band, map.scale), size.with_commas()])
  }

  missing = choice.legend.band_of.count(band => band is none)
  if missing > 0 { rows.push(["", missing_label, missing.with_commas()]) }

  styles = choice.styles.map(style => style.name).join(", ")
  kind = if styles.is_empty() { "runner-up" } else { styles[..] }
  heading = "Legend {letter(at)} ({kind}): fit {choice.fit / 10}.{choice.fit % 10}%"
  "{heading}\n{unicode.format_table(rows, [:right, :left, :right])}"
}

fn contested_section(map: Atlas) -> Text {
  choices = map.offer.choices
  if choices.size == 1 { return "There's no other way to group these figures.\n" }

  contested = List
    .filled_by(map.regions.size, region => region)
    .filter(region => map.offer.is_contested(region))
    .sorted_by(region => map.offer.brief.figures[region] else panic("it has a band"))

  var rows: List<List<Text>> = [
    ["Region", "Figure"] + List.filled_by(choices.size, at => letter(at)),
  ]
  for region in contested {
    bands = choices.map(choice => band_number(choice.legend.band_of[region]))
    rows.push([map.regions[region].name, map.figure_text(region)] + bands)
  }

  heading = "The choice of legend changes the band of {contested.size.with_noun("region")}:"
  "{heading}\n{unicode.format_table(rows, [:left, :right])}"
}

fn rounding_section(map: Atlas) -> Text? {
  var rows: List<List<Text>> = [["Region", "Value", "Figure", "Boundary"]]
  for at, region in map.regions {
    value = region.value else continue
    for boundary in map.rounded_across(at) {
      rows.push([region.name, "{value}", map.figure_text(at), "{boundary}"])
    }
  }

  if rows.size == 1 { return none }
  heading = "Rounding takes these across a required boundary. Their bands follow their figures:"
  "{heading}\n{unicode.format_table(rows, [:left, :right, :right, :right])}"
}
