// Runs the command on numbers near the limit of 18 digits.
import random
import server/scenarios { CommandResult, run_command }
import ./helpers { bad_input, run_on, success, with_tool }

test "a required boundary's zeros don't count toward the 18 digits" with scenarios {
  input = "region,density\nAsh,50\nBay,90\nCam,12000\n"
  expected = """
    Legend A (balanced, tightest, roundest): fit 99.9%
    Band  Label                         Regions
       1  Under 94.50000000000000000          2
       2  94.50000000000000000 or more        1

    There's no other way to group these figures.

    Columns: names from "region", values from "density"
    Lowest figure: 50 (Ash)
    Highest figure: 12,000 (Cam)
    """
  expect run_on(input, "-p 1 -b 2 -r 94.50000000000000000") == success(expected)
}

test "a precision that's too fine makes a figure too long" with scenarios {
  with_tool(() => {
    expect run_command("rents.csv -p 1e-16")
      == bad_input("420 has more than 18 digits when it's counted in steps of 0.0000000000000001")
  })
}

test "a long average is blamed for the digits that it adds to a figure" with scenarios {
  input = "region,density\nAsh,50\nBay,90\nCam,12000\n"
  expect run_on(input, "-p 1 -b 2 -r 94.28571428571429") == bad_input(
    "the required boundary 94.28571428571429 takes a figure or boundary past 18 digits. Give it with fewer places"
  )
}

test "a value that rounds up to 19 digits is blamed, and not the boundary" with scenarios {
  input = "region,value\nAsh,0\nBay,999999999999999999.5\n"
  expect run_on(input, "--precision 1 --bands 2 --require 0.50") == bad_input(
    "999,999,999,999,999,999.5 has more than 18 digits when it's counted in steps of 0.1"
  )
}

test "at the edge of 18 digits, the number that has to change is quoted" with scenarios {
  nines = "999,999,999,999,999,999"
  too_long = "has more than 18 digits when it's counted in steps of"
  too_fine = "takes a figure or boundary past 18 digits. Give it with fewer places"
  cases: List<(Text, Text, Text)> = [
    ("-p 1 -r 0.50", "{nines}.4", "the required boundary 0.50 {too_fine}"),
    ("-p 1 -r 0.50", "{nines}.5", "{nines}.5 {too_long} 0.1"),
    ("-p 1 -r 0.5", "9{nines.replace(",", "")}9.5", "99,{nines}.5 {too_long} 0.1"),
    ("-p 1 -r {nines}.5", "0", "the required boundary {nines}.5 {too_fine}"),
    ("-p 1 -r 1e-18", "1", "the required boundary 0.000000000000000001 {too_fine}"),

    // Here the precision is at fault, or a boundary that has no decimal places.
    ("-p 1e-19 -r 0.5", "0", "0.5 {too_long} 0.0000000000000000001"),
    ("-p 1000 -r 5", "1e18", "1,000,000,000,000,000,000 {too_long} 1"),
  ]
  for (options, value, message) in cases {
    expect run_on("a,b\nAsh,\"{value}\"\n", options) == bad_input(message)
  }
}

// The last test draws its numbers. Whether a refusal blames the right one is found by running the
// command again with the required boundaries' decimal places left off.
data Numeral { whole: Text, fraction: Text }

fn Numeral.text(self) -> Text { "{@whole}.{@fraction}".trim_suffix(".") }
fn Numeral.needed_places(self) -> Int { "1{@fraction}".trim_chars("0").size - 1 }

fn Numeral.equals(self, other: Numeral) -> Bool {
  @whole == other.whole and @fraction[..@needed_places()] == other.fraction[..other.needed_places()]
}

// There are few to choose from, so that boundaries often tie or are the same number.
fn draw_fraction(edit rng: random.Rng) -> Text {
  digits = ["3", "7"][rng.below(2)].repeat([0, 1, 14, 14, 19][rng.below(5)])
  digits + "0".repeat([0, 0, 2, 20][rng.below(4)])
}

fn run_with(precision: Str, value: Str, required: [Text]) -> CommandResult {
  run_command("- -p {precision} -b 2 -r {required.join(" -r ")}", input: "a,b\nAsh,\"{value}\"\n")
}

// Of the boundaries that are the same number as this one, returns the longest.
fn quoted(boundary: Numeral, required: [Numeral]) -> Text {
  required.filter(each => each.equals(boundary)).map(each => each.text()).max_by(text => text.size)
    else boundary.text()
}

test "a boundary's places are blamed just when the request would fit without them" (seed: u64)
    with scenarios {
  var rng = random.new(seed)
  precision = ["0.001", "0.1", "1", "10", "1000"][rng.below(5)]
  var required = List.filled_by(1 + rng.below(4), _ => Numeral {
    whole: ["0", "90", "-94"][rng.below(3)],
    fraction: draw_fraction(edit rng),
  })

  // Only one number is large. It's the value, or else the first boundary.
  whole = "{["", "-"][rng.below(2)]}{"12{"0".repeat(3 + rng.below(19))}".with_commas()}"
  is_value = rng.below(2) == 0
  large = Numeral { whole, fraction: if is_value { "" } else { draw_fraction(edit rng) } }
  if not is_value { required.insert(0, large) }
  value = if is_value { whole[..] } else { "0" }

  var finest = required[0]
  for boundary in required {
    if boundary.needed_places() > finest.needed_places() { finest = boundary }
  }

  with_tool(() => {
    given = run_with(precision, value, required.map(boundary => boundary.text()))
    shortened = run_with(precision, value, required.map(boundary => boundary.whole))
    if shortened.exit_code == 2 {
      expect given.exit_code == 2
      expect given.stderr.starts_with("legends: {large.text()} has more than 18 digits when")
    } else if given.exit_code == 2 {
      expect given.stderr.starts_with("legends: the required boundary {quoted(finest, required)} ")
      expect given.stderr.ends_with("Give it with fewer places\n")
    }
  })
}
