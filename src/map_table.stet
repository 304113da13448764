// Writes the table that a mapping tool draws the map from.
import csv
import ./atlas { Atlas }
import ./labels {
  LabelForm, are_labels_of, band_number, is_label_of, labels_of, letter, missing_label,
  reader_agrees,
}
import ./legend { Legend }
import ./reading { belongs_under }
import ./scale { rounded_is_on_step }

// Returns CSV with a row for each region. Names are unaltered, since they're joined to a map's.
pub fn region_table(map: Atlas, form: LabelForm) -> Text {
  claim is_region_table(result, map, form)

  labels_by_legend =
    map.offer.choices.map(choice => labels_of(choice.legend, map.scale, map.required, form))
  var out = csv.Writer.for_programs(',', line_ending: :lf)
  headings = region_headings(map.offer.choices.size)
  out.write_row(headings)
  spec var rows: List<List<Text>> = [headings]
  proof csv.written_table_grows(out.pending_text(), "", rows, 0, out)

  for region in 0..map.regions.size {
    invariant rows.size == region + 1 and csv.is_written_table(out.pending_text(), rows, ',', false)
    invariant every done in 0..region { is_region_row(rows[done + 1], map, done, form) }

    row = region_row(map, region, labels_by_legend, form)
    spec written = out.pending_text()
    out.write_row(row)
    spec rows = rows + [row]
    proof csv.written_table_grows(out.pending_text(), written, rows, region + 1, out)
  }

  // The rows that were written are the sheet that the claim asks for.
  prove is_table_of(Sheet { rows }, out.pending_text(), map, form)
  out.take_text()
}

spec data Sheet { rows: List<List<Text>> }

// Read as CSV, the text is a row of headings and then each region's row, in order.
pub spec fn is_region_table(text: [u8], map: Atlas, form: LabelForm) -> Bool {
  any sheet: Sheet { is_table_of(sheet, text, map, form) }
}

spec fn is_table_of(sheet: Sheet, text: [u8], map: Atlas, form: LabelForm) -> Bool {
  csv.is_written_table(text, sheet.rows, ',', false)
    and sheet.rows.size == map.regions.size + 1
    and every region in 0..map.regions.size {
      is_region_row(sheet.rows[region + 1], map, region, form)
    }
}

fn region_headings(choice_count: Int) -> List<Text> {
  var headings: List<Text> = ["region", "figure"]
  for at in 0..choice_count { headings.append(["band_{letter(at)}", "label_{letter(at)}"]) }
  headings.push("depends_on_choice")
  headings
}

fn region_row(
  map: Atlas,
  region: Int,
  labels_by_legend: [List<Text>],
  form: LabelForm,
) -> List<Text> {
  require 0 <= region < map.regions.size
  proved require labels_by_legend.size == map.offer.choices.size
  proved require every at, choice in map.offer.choices {
    are_labels_of(labels_by_legend[at], choice.legend, map.scale, map.required, form)
  }

  claim is_region_row(result, map, region, form)

  var row: List<Text> = [map.regions[region].name, map.figure_text(region)]
  spec figure = row[1]
  for at, choice in map.offer.choices {
    invariant row.size == 2 + 2 * at and row[0] == map.regions[region].name and row[1] == figure

    band = choice.legend.band_of[region]
    number = band_number(band)
    label = if band is some(own) { labels_by_legend[at][own] } else { "{missing_label}" }

    prove are_band_cells(number, label, figure, choice.legend, region, map, form) by {
      if band is some(own) and map.offer.brief.figures[region] is some(units) {
        // The figure is on a step, so it can't be in the gap after a closed label's end.
        if map.regions[region].value is some(value) {
          rounded_is_on_step(map.scale, units, value.amount())
        }

        reader_agrees(figure, units, label, choice.legend.bands[own], map.scale, map.required, form)
      }
    }

    row.push(number)
    row.push(label)
  }

  row.push(if map.offer.is_contested(region) { "yes" } else { "no" })
  row
}

spec fn is_region_row(row: [Text], map: Atlas, region: Int, form: LabelForm) -> Bool {
  opaque

  require 0 <= region < map.regions.size

  row.size == 3 + 2 * map.offer.choices.size
    and row[0] == map.regions[region].name
    and map.is_figure_text(row[1], region)
    and row[row.size - 1] == (if map.offer.depends_on_choice(region) { "yes" } else { "no" })
    and every at, choice in map.offer.choices {
      are_band_cells(row[2 + 2 * at], row[3 + 2 * at], row[1], choice.legend, region, map, form)
    }
}

// The number and the label are both those of the region's band, and its printed figure doesn't
// contradict the label.
spec fn are_band_cells(
  number: [u8],
  label: [u8],
  figure: [u8],
  legend: Legend,
  region: Int,
  map: Atlas,
  form: LabelForm,
) -> Bool {
  opaque
  if not 0 <= region < legend.band_of.size { return false }
  band = legend.band_of[region] else return number == "" and label == "No data"
  number == signed_decimal(band + 1)
    and is_label_of(label, legend.bands[band], map.scale, map.required, form)
    and belongs_under(figure, label)
}
