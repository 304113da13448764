// Runs the command with --min-regions and --max-regions.
import server/scenarios { CommandResult, run_command }
import ./main

fn check_run(options: Str, input: Str, expected: CommandResult) {
  scenarios.run(main.main, autostart: false, () => {
    expect run_command("- {options}", input: input) == expected
  })
}

fn check_prints(options: Str, input: Str, lines: Str) {
  check_run(options, input, CommandResult { stdout: "{lines}\n" })
}

fn check_refuses(options: Str, input: Str, reason: Str) {
  check_run(options, input, CommandResult {
    exit_code: 1,
    stderr: "legends: no legend is possible: {reason}\n",
  })
}

const minimum_fails = "the minimum number of regions in a band can't be kept."
const maximum_fails = "the maximum number of regions in a band can't be kept."
const three_regions = "region,value\nAsh,3\nBay,8\nCam,14\n"

test "the CSV has the legends that keep the limits, and no added lines" with scenarios {
  input = "region,value\nAsh,0\nBay,4\nCam,12\nDee,45\nElm,700\nFen,\n"
  expected = """
    region,figure,band_A,label_A,band_B,label_B,depends_on_choice
    Ash,0,1,Under 30,1,Under 10,no
    Bay,4,1,Under 30,1,Under 10,no
    Cam,12,1,Under 30,2,10 or more,yes
    Dee,45,2,30 or more,2,10 or more,no
    Elm,700,2,30 or more,2,10 or more,no
    Fen,,,No data,,No data,no
    """
  check_prints("--precision 1 --bands 2 --min-regions 2 --csv", input, expected)
}

test "the maximum that's advised allows for the required boundaries" with scenarios {
  input = "region,value\nAsh,3\nBay,8\nCam,14\nDee,22\nElm,37\nFen,61\nGap,88\nHay,140\nIvy,900\n"
  check_refuses(
    "--precision 1 --bands 3 --require 100 --min-regions 2 --max-regions 3",
    input,
    "{maximum_fails} Try --max-regions 4",
  )
}

test "the minimum is blamed if it can't be kept alone" with scenarios {
  input = "region,value\nAsh,1\nBay,5\nCam,5\nDee,5\nElm,5\nFen,5\nGap,9\nHay,12\nIvy,30\nJay,44\n"
  check_refuses(
    "--precision 1 --bands 3 --min-regions 3 --max-regions 4",
    input,
    "{minimum_fails} Try --min-regions 2",
  )
}

test "a request that's impossible without limits keeps its reason" with scenarios {
  cases: List<(Text, Text, Text)> = [
    (
      "-b 4",
      three_regions,
      "the printed figures can fill only 3 bands, since equal ones share a band",
    ),
    ("-b 1 -r 5", three_regions, "the required boundaries need at least 2 bands"),
    ("-b 1", "region,value\nAsh,\n", "no region has a value"),
  ]
  (options, input, reason) = cases[each(0..3)]
  check_refuses("-p 1 {options} --min-regions 90% --max-regions 1%", input, reason)
}

test "a minimum above the maximum gets advice, which has no commas" with scenarios {
  input = "region,value\n" + List.filled_by(2401, at => "r{at},{at}\n").join("")
  (minimum, reason) = each(
    ("1100", "{maximum_fails} Try --max-regions 1201"),
    ("1201", "{minimum_fails} Try --min-regions 1200"),
    ("99999999999999999999", "{minimum_fails} Try --min-regions 1200"),
  )
  check_refuses("-p 1 -b 2 --min-regions {minimum} --max-regions 5", input, reason)
}

test "a limit that's neither a count nor a share is a bad option" with scenarios {
  scenarios.run(main.main, autostart: false, () => {
    for option in ["--max-regions", "--min-regions"] {
      for limit in ["0.4", "0", "-1", "0%", "100.1%"] {
        run = run_command("- --precision 1 --bands 2 {option} {limit}", input: three_regions)
        expect run is CommandResult { exit_code: 2, stdout: "", .. }
        expect run.stderr.contains("{option} must be a count of 1 or more")
      }
    }
  })
}
