// These tests call the real Python.

fn number(text: Str) -> Number { Number.read(text) else panic("that's a number") }

fn printed(value: Str, precision: Str) -> Text {
  scale = Scale(number(precision), [])
  scale.figure_text(scale.figures([number(value)])[0] else panic("it's known"))
}

test "halves round away from zero, as written and not as floats" {
  expect printed("2.675", "0.01") == "2.68"
  expect printed("0.5", "1") == "1"
  expect printed("-2.5", "1") == "-3"
  expect printed("1250", "100") == "1,300"
}

test "a figure shows all its places, and no negative zero" {
  expect printed("5", "0.01") == "5.00"
  expect printed("-0.04", "0.1") == "0.0"
}

test "a long number is rounded once" { expect printed("0.4{"9".repeat(5000)}", "1") == "0" }

test "a figure has at most 18 digits" {
  expect printed("-999999999999999999.4", "1") == "-999,999,999,999,999,999"
  expect printed(each("999999999999999999.5", "-1e18", "1e999"), "1") fails TooManyDigits { .. }
}

test "missing values keep their places" {
  expect Scale(number("1"), []).figures([none, number("0"), none, number("7.5")])
    == [none, 0, none, 8]
}

test "a required boundary keeps digits that the figures don't have" {
  required = [number("1187.43"), number("0")]
  scale = Scale(number("10"), required)
  expect scale.exactly(required) == [118_743, 0]
  expect scale.figures([number("1186")]) == [119_000]
  expect scale.figure_text(119_000) == "1,190"
}

type Places = Int where 0 <= it <= 6

test "rounding agrees with whole-number arithmetic" (thousandths: i32, dropped: Places) {
  step = 10.pow(dropped)
  rounded = Int(thousandths).sign() * ((Int(thousandths).abs() + step / 2) / step) * step
  expect number(printed("{thousandths}e-3", "1e{dropped - 3}")) == Number.of_units(rounded, -3)
}
