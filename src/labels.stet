// Words the names of legends and bands.
part proofs/labels

import ./amounts { Amount, equals_chain, equals_keep_order }
import ./legend { Band, Legend, admits }
import ./numbers { same_amount_same_number }
import ./reading { Bounds, as_read, belongs_under, bounds_in, spells }
import ./scale { Scale, no_step_between }
import ./typed { TypedNumber, as_printed, has_typed_places }

// How a band between two boundaries is labeled.
pub type LabelForm =
  | half_open  // 900 to under 1,200
  | closed     // 900 to 1,199

pub const missing_label = "No data"

pub fn letter(choice: Int) -> Text { "{Char(u8('A' + choice))}" }

// Bands are numbered from 1, lowest first.
pub fn band_number(band: Int?) -> Text {
  if band is some(at) { "{at + 1}" } else { "" }
}

// Returns each band's label. If the labels are closed, or any boundary shows a decimal point, the
// chosen boundaries match the figures.
pub fn labels_of(
  legend: Legend,
  scale: Scale,
  required: [TypedNumber],
  form: LabelForm,
) -> List<Text> {
  claim are_labels_of(result, legend, scale, required, form)

  has_point =
    legend.boundaries.any(boundary => boundary_text(boundary, scale, required, 0).has('.'))
  min_places = if form is :closed or has_point { scale.figure_places() } else { 0 }
  legend.bands.map(band => match form {
    :half_open => half_open_label(band, scale, required, min_places)
    :closed => closed_label(band, scale, required, min_places)
  })
}

// Each label says which side its boundaries are on, so no figure can seem to fit two.
pub fn half_open_label(band: Band, scale: Scale, required: [TypedNumber], min_places: Int) -> Text {
  claim is_label_of(result, band, scale, required, :half_open)

  from = band.from.map(boundary => boundary_text(boundary, scale, required, min_places))
  below = band.below.map(boundary => boundary_text(boundary, scale, required, min_places))
  proof words_of_labels(from else "", below else "")
  match (from, below) {
    (none, none) => "Any value"
    (none, some(high)) => "Under {high}"
    (some(low), some(high)) => "{low} to under {high}"
    (some(low), none) => "{low} or more"
  }
}

fn closed_label(band: Band, scale: Scale, required: [TypedNumber], min_places: Int) -> Text {
  claim is_label_of(result, band, scale, required, :closed)

  // The lowest and highest bands have an open end, and are worded alike in both forms.
  Band { from: some(start), below: some(next_start) } =
    band else return half_open_label(band, scale, required, min_places)
  end = scale.figure_below(next_start)
  low = boundary_text(start, scale, required, min_places)
  high = scale.figure_text(end)
  proof words_of_labels(low, high)

  // The two texts read as one number just when they are one, and then the start reads as the end.
  prove as_read(low) is some(from)
      and as_read(high) is some(to)
      and from.equals(to) == (start == end)
      and (start != end or from.equals(scale.amount(end))) by {
    if as_read(low) is some(from) and as_read(high) is some(to) {
      equals_keep_order(from, scale.amount(start), to, scale.amount(end))
      equals_keep_order(to, scale.amount(end), from, scale.amount(start))
    }
  }

  if start == end { low } else { "{low} to {high}" }
}

// A required boundary has the places that were typed, and a chosen one has at least `min_places`.
fn boundary_text(boundary: Int, scale: Scale, required: [TypedNumber], min_places: Int) -> Text {
  claim not result.has(' ') and is_bound(as_read(result), boundary, scale, required)

  number = scale.number(boundary)
  text = as_printed(required, number, min_places).text()
  prove is_bound(as_read(text), boundary, scale, required) by {
    if as_read(text) is some(seen) {
      equals_chain(seen, number.amount(), scale.amount(boundary))

      // A required boundary with this value is this very Number, so as_typed didn't miss it.
      prove every typed in required {
        if typed.number.amount().equals(seen) { typed.number == number }
      } by {
        equals_chain(typed.number.amount(), seen, number.amount())
        same_amount_same_number(typed.number, number)
      }
    }
  }

  text
}

pub spec fn are_labels_of(
  texts: [Text],
  legend: Legend,
  scale: Scale,
  required: [TypedNumber],
  form: LabelForm,
) -> Bool {
  texts.size == legend.bands.size
    and every at, band in legend.bands { is_label_of(texts[at], band, scale, required, form) }
}

// The text reads as this band's bounds, and shows a required one with its typed places.
pub spec fn is_label_of(
  text: [u8],
  band: Band,
  scale: Scale,
  required: [TypedNumber],
  form: LabelForm,
) -> Bool {
  bounds_in(text) is some(bounds)
    and is_bound(bounds.from, band.from, scale, required)
    and if form is :closed and band.from is not none and band.below is some(next_start) {
      ends_short_of(bounds, next_start, scale) and text.has(' ') != is_one_number(bounds)
    } else {
      bounds.end is none and is_bound(bounds.below, band.below, scale, required)
    }
}

spec fn ends_short_of(bounds: Bounds, boundary: Int, scale: Scale) -> Bool {
  bounds.below is none and bounds.end is some(end) and any last: Int {
    scale.is_last_step_below(last, boundary) and end.equals(scale.amount(last))
  }
}

spec fn is_one_number(bounds: Bounds) -> Bool {
  bounds.from is some(from) and bounds.end is some(end) and from.equals(end)
}

spec fn is_bound(seen: Amount?, boundary: Int?, scale: Scale, required: [TypedNumber]) -> Bool {
  match boundary {
    some(units) => seen is some(amount)
      and amount.equals(scale.amount(units))
      and has_typed_places(amount, required)
    none => seen is none
  }
}

// A reader who has only the printed figure and label puts the figure in the band just when the
// program does.
pub proof fn reader_agrees(
  figure_text: [u8],
  figure: Int,
  label_text: [u8],
  band: Band,
  scale: Scale,
  required: [TypedNumber],
  form: LabelForm,
) {
  require spells(figure_text, scale.amount(figure)),
    is_label_of(label_text, band, scale, required, form)
  require form is :half_open or scale.is_on_step(figure)
  claim belongs_under(figure_text, label_text) == admits(band, figure)

  if as_read(figure_text) is some(seen) and bounds_in(label_text) is some(bounds) {
    if bounds.from is some(from) and band.from is some(units) {
      equals_keep_order(seen, scale.amount(figure), from, scale.amount(units))
    }

    if bounds.below is some(below) and band.below is some(units) {
      equals_keep_order(seen, scale.amount(figure), below, scale.amount(units))
    }

    if bounds.end is some(end) and band.below is some(units) {
      prove every last: Int {
        if scale.is_last_step_below(last, units) and end.equals(scale.amount(last)) {
          end.is_below(seen) == (figure >= units)
        }
      } by {
        equals_keep_order(end, scale.amount(last), seen, scale.amount(figure))
        no_step_between(scale, figure, last, units)
      }
    }
  }
}
