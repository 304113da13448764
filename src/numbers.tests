fn reprinted(text: Str) -> Text? { Number.read(text).map(number => number.text()) }

test "numbers are read as spreadsheets and scripts write them" {
  expect reprinted("950") == "950"
  expect reprinted("+1187.430") == "1,187.43"
  expect reprinted("-1,234,567.5") == "-1,234,567.5"
  expect reprinted(".5") == "0.5"
  expect reprinted("007") == "7"
  expect reprinted("1.2e-05") == "0.000012"
  expect reprinted("1.2E+3") == "1,200"
}

test "what isn't plainly a number is refused" {
  expect Number.read(each("", "-", ".", "+-1", "-+1", "1.2.3", "$5", "5%", "1 000", "٣")) is none
}

test "an exponent is a short whole number" {
  expect Number.read(each("e5", "1e", "1e1.5", "1e1000", "1e-1000", "inf", "nan")) is none
}

test "a decimal comma isn't taken for a thousands separator" {
  expect Number.read(each("12,5", "0,125", "1234,567", ",123", "1,2345", "1.234,5")) is none
}

test "zero has no sign" {
  expect Number.read(each("-0", "0.00", "0e9")) == Number.of_units(0, 0)
}

test "places are padded, and never cut" {
  expect Number.of_units(-5, -1).with_places(2) == "-0.50"
  expect Number.of_units(0, -2).with_places(2) == "0.00"
  expect Number.of_units(118_743, -2).with_places(0) == "1,187.43"
  expect Number.of_units(12, 3).with_places(-3) == "12,000"
}

type SmallExponent = Int where -20 <= it <= 20

test "what's printed reads back the same" (
  units: Int,
  exponent: SmallExponent,
  places: SmallExponent,
) {
  number = Number.of_units(units, exponent)
  expect Number.read(number.with_places(places)) == number
  expect Number.read("{units}e{exponent}") == number
}

test "a sign, a bare point and an exponent are read exactly, in any mix" (
  whole: u32,
  thousandths: u8,
  exponent: SmallExponent,
) {
  fraction = Int(thousandths).zero_pad(3)
  spellings: List<(Text, Int)> = [
    (".{fraction}", Int(thousandths)),
    ("{whole}", 1000 * Int(whole)),
    ("{whole}.", 1000 * Int(whole)),
    ("{Int(whole).with_commas()}.{fraction}", 1000 * Int(whole) + thousandths),
  ]
  for (digits, units) in spellings {
    for (sign, factor) in [("", 1), ("+", 1), ("-", -1)] {
      expect Number.read("{sign}{digits}") == Number.of_units(factor * units, -3)
      expect Number.read("{sign}{digits}E{exponent}")
        == Number.of_units(factor * units, exponent - 3)
    }
  }
}

test "numbers compare by their values" (a: i16, b: i16) {
  shift = each(0..3)
  expect Number.of_units(a, shift).is_below(Number.of_units(b, 0)) == (Int(a) * 10.pow(shift) < b)
  expect Number.of_units(b, 0).is_below(Number.of_units(a, shift)) == (b < Int(a) * 10.pow(shift))
}

fn steps_in(text: Str, step: Int) -> Int? {
  (Number.read(text) else panic("that's a number")).steps(step)
}

test steps_in {
  "2.675", -2 => 268
  "-2.5", 0   => -3
  "0.5", 0    => 1
  "0.05", 0   => 0
  "1200", -1  => 12_000
  "0", -999   => 0
  "1e19", 0   => none
}
