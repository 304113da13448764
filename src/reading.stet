// What a reader takes printed text to mean, for claims. It shares no code with the printing.
import ./amounts { Amount }

pub spec fn are_digits(text: [u8]) -> Bool {
  every byte in text { '0' <= byte <= '9' }
}

pub spec fn signed(is_negative: Bool, count: Int) -> Int {
  if is_negative { -count } else { count }
}

// Reads a number such as -1,187.43. It skips commas before the point, wherever they are.
pub spec fn as_read(text: [u8]) -> Amount? {
  opaque
  is_negative = text.first() == '-'
  point = text.find('.') else text.size
  whole = text[Int(is_negative)..point].filter(byte => byte != ',')
  fraction = text[min(point + 1, text.size)..]
  if whole.size == 0 or not are_digits(whole + fraction) { return none }
  Amount {
    count: signed(is_negative, value_of_digits(whole + fraction, 10)),
    exponent: -fraction.size,
  }
}

// The text is one word, which reads as exactly this amount.
pub spec fn spells(text: [u8], amount: Amount) -> Bool {
  not text.has(' ') and as_read(text) is some(seen) and seen.equals(amount)
}

// A label includes its `from` and its `end`, and leaves out its `below`.
pub spec data Bounds { from: Amount?, below: Amount?, end: Amount? = none }

pub spec fn bounds_in(label: [u8]) -> Bounds? {
  opaque
  match label.parts(' ') {
    ["Any", "value"] => Bounds { from: none, below: none }
    ["Under", below] => Bounds { from: none, below: try as_read(below) }
    [from, "to", "under", below] => Bounds { from: try as_read(from), below: try as_read(below) }
    [from, "to", end] => Bounds { from: try as_read(from), below: none, end: try as_read(end) }
    [only] => Bounds { from: try as_read(only), below: none, end: try as_read(only) }
    [from, "or", "more"] => Bounds { from: try as_read(from), below: none }
    else => none
  }
}

// A reader would say that this figure belongs under this label.
pub spec fn belongs_under(figure: [u8], label: [u8]) -> Bool {
  as_read(figure) is some(seen)
    and bounds_in(label) is some(bounds)
    and not (bounds.from is some(from) and seen.is_below(from))
    and not (bounds.below is some(below) and not seen.is_below(below))
    and not (bounds.end is some(end) and end.is_below(seen))
}
