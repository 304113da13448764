// These tests call the real Python.

fn number(text: Str) -> Number { Number.read(text) else panic("that's a number") }

fn printed(value: Str, precision: Str) -> Text {
  scale = Scale(number(precision), [])
  scale.figure_text(scale.figures([number(value)])[0] else panic("it's known"))
}

test "halves round away from zero, as written and not as floats" {
  expect printed("2.675", "0.01") == "2.68"
  expect printed("0.5", "1") == "1"
  expect printed("-2.5", "1") == "-3"
  expect printed("1250", "100") == "1,300"
}

test "a figure shows all its places, and no negative zero" {
  expect printed("5", "0.01") == "5.00"
  expect printed("-0.04", "0.1") == "0.0"
}

test "a long number is rounded once" { expect printed("0.4{"9".repeat(5000)}", "1") == "0" }

test "a figure has at most 18 digits" {
  expect printed("-999999999999999999.4", "1") == "-999,999,999,999,999,999"
  expect printed(each("999999999999999999.5", "-1e18", "1e999"), "1") fails TooManyDigits { .. }
}

test "missing values keep their places" {
  expect Scale(number("1"), []).figures([none, number("0"), none, number("7.5")])
    == [none, 0, none, 8]
}

test "a required boundary keeps digits that the figures don't have" {
  required = [number("1187.43"), number("0")]
  scale = Scale(number("10"), required)
  expect scale.exactly(required) == [118_743, 0]
  expect scale.figures([number("1186")]) == [119_000]
  expect scale.figure_text(119_000) == "1,190"
}

type Places = Int where 0 <= it <= 6

test "rounding agrees with whole-number arithmetic" (thousandths: i32, dropped: Places) {
  step = 10.pow(dropped)
  rounded = Int(thousandths).sign() * ((Int(thousandths).abs() + step / 2) / step) * step
  expect number(printed("{thousandths}e-3", "1e{dropped - 3}")) == Number.of_units(rounded, -3)
}

test "figures that are misrounded, swapped, left out or added are refused" {
  wrong: List<List<Int?>> = [
    [20, -70],   // a half that goes to the even step
    [25, -74],   // not rounded
    [30, 70],    // a lost sign
    [-70, 30],   // another region's
    [30, none],  // said to be too long
    [30],
    [30, -70, 0],
    [],
  ]
  Rounding.count_units.answer_next(:ok(wrong[each(0..8)]))
  expect Scale(number("10"), []).figures([number("25"), none, number("-74")]) fails WrongRounding {}
}

test "a figure that's too long can't be passed off as a shorter one" {
  Rounding.count_units.answer_next(:ok([
    each(0, 999_999_999_999_999_999, 1_000_000_000_000_000_000),
  ]))
  expect printed(each("1e18", "1e30"), "1") fails WrongRounding {}
}

test "a required boundary that's rounded or dropped is refused" {
  required = [number("1187.43")]
  wrong: List<List<Int?>> = [[118_700], []]
  Rounding.count_units.answer_next(:ok(wrong[each(0, 1)]))
  expect Scale(number("1"), required).exactly(required) fails WrongRounding {}
}

test "Python's rounding passes the check at every size" (high: Int, low: u64) {
  value = number("{high}.{low}")
  for step in -22..22 {
    _ = Scale { step, unit: step - 2 }.figures([value]) catch TooManyDigits(_) { [] }
  }

  expect Scale { step: 22, unit: 0 }.figures([value]) == [0]
}
