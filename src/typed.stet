// Keeps the decimal places that a required boundary was typed with. They only affect its printing.
import ./numbers { Number }
import ./reading { spells }

pub type TypedNumber { pub readonly number: Number, pub readonly places: Int }
  claim @places >= 0 and @places >= -@number.exponent

// Returns the one of `required` that's this number. If several are, it has the most places.
pub fn as_typed(required: [TypedNumber], number: Number) -> TypedNumber? {
  required.filter(typed => typed.number == number).max_by(typed => typed.places)
}

pub TypedNumber is Equal

pub TypedNumber is Shown {
  fn text(self) -> Text {
    claim spells(result, @number.amount())

    @number.with_places(@places)
  }
}

pub TypedNumber is FromText {
  misfit = "must be a number, such as 1187.43"

  // One with an exponent gets the fewest places that write it out.
  fn read(text: Str) -> TypedNumber? {
    number = try Number.read(text)
    has_exponent = text.lower_ascii().has('e')
    typed_places = if has_exponent { 0 } else { (text.cut('.').1 else "").size }
    TypedNumber { number, places: max(typed_places, -number.exponent) }
  }
}
