// Runs the command on numbers near the limit of 18 digits. Whether a refusal blames the right one
// is found by running it again with the required boundaries' decimal places left off.
import random
import server/scenarios { CommandResult, run_command }
import ./command_tests/helpers { with_tool }

data Numeral { whole: Text, fraction: Text }

fn Numeral.text(self) -> Text { "{@whole}.{@fraction}".trim_suffix(".") }
fn Numeral.needed_places(self) -> Int { "1{@fraction}".trim_chars("0").size - 1 }

fn Numeral.equals(self, other: Numeral) -> Bool {
  @whole == other.whole and @fraction[..@needed_places()] == other.fraction[..other.needed_places()]
}

// There are few to choose from, so that boundaries often tie or are the same number.
fn draw_fraction(edit rng: random.Rng) -> Text {
  digits = ["3", "7"][rng.below(2)].repeat([0, 1, 14, 14, 19][rng.below(5)])
  digits + "0".repeat([0, 0, 2, 20][rng.below(4)])
}

fn run_with(precision: Str, value: Str, required: [Text]) -> CommandResult {
  run_command("- -p {precision} -b 2 -r {required.join(" -r ")}", input: "a,b\nAsh,\"{value}\"\n")
}

// Of the boundaries that are the same number as this one, returns the longest.
fn quoted(boundary: Numeral, required: [Numeral]) -> Text {
  required.filter(each => each.equals(boundary)).map(each => each.text()).max_by(text => text.size)
    else boundary.text()
}

test "a boundary's places are blamed just when the request would fit without them" (seed: u64)
    with scenarios {
  var rng = random.new(seed)
  precision = ["0.001", "0.1", "1", "10", "1000"][rng.below(5)]
  var required = List.filled_by(1 + rng.below(4), _ => Numeral {
    whole: ["0", "90", "-94"][rng.below(3)],
    fraction: draw_fraction(edit rng),
  })

  // Only one number is large. It's the value, or else the first boundary.
  whole = "{["", "-"][rng.below(2)]}{"12{"0".repeat(3 + rng.below(19))}".with_commas()}"
  is_value = rng.below(2) == 0
  large = Numeral { whole, fraction: if is_value { "" } else { draw_fraction(edit rng) } }
  if not is_value { required.insert(0, large) }
  value = if is_value { whole[..] } else { "0" }

  var finest = required[0]
  for boundary in required {
    if boundary.needed_places() > finest.needed_places() { finest = boundary }
  }

  with_tool(() => {
    given = run_with(precision, value, required.map(boundary => boundary.text()))
    shortened = run_with(precision, value, required.map(boundary => boundary.whole))
    if shortened.exit_code == 2 {
      expect given.exit_code == 2
      expect given.stderr.starts_with("legends: {large.text()} has more than 18 digits when")
    } else if given.exit_code == 2 {
      expect given.stderr.starts_with("legends: the required boundary {quoted(finest, required)} ")
      expect given.stderr.ends_with("Give it with fewer places\n")
    }
  })
}
