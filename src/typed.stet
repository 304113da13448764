// Keeps the decimal places that a required boundary was typed with. They only affect its printing.
import ./amounts { Amount }
import ./numbers { Number }
import ./reading { as_read, spells }

pub type TypedNumber { pub readonly number: Number, pub readonly places: Int }
  claim @places >= 0 and @places >= -@number.exponent

// If what a reader sees is a required number, it has the most places that it was typed with.
pub spec fn has_typed_places(seen: Amount, required: [TypedNumber]) -> Bool {
  every typed in required {
    if typed.number.amount().equals(seen) {
      typed.places <= -seen.exponent and any longest in required {
        longest.number == typed.number and longest.places == -seen.exponent
      }
    }
  }
}

// Returns the one of `required` that's this number. If several are, it has the most places.
pub fn as_typed(required: [TypedNumber], number: Number) -> TypedNumber? {
  required.filter(typed => typed.number == number).max_by(typed => typed.places)
}

// Gives the number its typed places if it's one of `required`, and otherwise at least `min_places`.
pub fn as_printed(required: [TypedNumber], number: Number, min_places: Int) -> TypedNumber {
  as_typed(required, number)
    else TypedNumber { number, places: max(max(min_places, -number.exponent), 0) }
}

pub TypedNumber is Equal

pub TypedNumber is Shown {
  fn text(self) -> Text {
    claim spells(result, @number.amount())
    claim as_read(result) is some(seen) and -seen.exponent == @places

    @number.with_places(@places)
  }
}

pub TypedNumber is FromText {
  misfit = "must be a number, such as 1187.43"

  // One with an exponent gets the fewest places that write it out.
  fn read(text: Str) -> TypedNumber? {
    // One with no plus sign, exponent or bare point has the value and places that a reader sees.
    claim if result is some(typed) and as_read(text) is some(seen) {
      typed.number.amount().equals(seen) and typed.places == -seen.exponent
    }

    number = try Number.read(text)
    has_exponent = text.lower_ascii().has('e')
    typed_places = if has_exponent { 0 } else { (text.cut('.').1 else "").size }
    TypedNumber { number, places: max(typed_places, -number.exponent) }
  }
}
