// Runs the command with --min-regions and --max-regions.
import server/scenarios { CommandResult, run_command }
import ./helpers { impossible, run_on, success, with_tool }

const minimum_fails = "the minimum number of regions in a band can't be kept."
const maximum_fails = "the maximum number of regions in a band can't be kept."
const three_regions = "region,value\nAsh,3\nBay,8\nCam,14\n"

test "the CSV has the legends that keep the limits, and no added lines" with scenarios {
  input = "region,value\nAsh,0\nBay,4\nCam,12\nDee,45\nElm,700\nFen,\n"
  expected = """
    region,figure,band_A,label_A,band_B,label_B,depends_on_choice
    Ash,0,1,Under 30,1,Under 10,no
    Bay,4,1,Under 30,1,Under 10,no
    Cam,12,1,Under 30,2,10 or more,yes
    Dee,45,2,30 or more,2,10 or more,no
    Elm,700,2,30 or more,2,10 or more,no
    Fen,,,No data,,No data,no
    """
  expect run_on(input, "--precision 1 --bands 2 --min-regions 2 --csv") == success(expected)
}

test "the maximum that's advised allows for the required boundaries" with scenarios {
  input = "region,value\nAsh,3\nBay,8\nCam,14\nDee,22\nElm,37\nFen,61\nGap,88\nHay,140\nIvy,900\n"
  expect run_on(input, "--precision 1 --bands 3 --require 100 --min-regions 2 --max-regions 3")
    == impossible("{maximum_fails} Try --max-regions 4")
}

test "the minimum is blamed if it can't be kept alone" with scenarios {
  input = "region,value\nAsh,1\nBay,5\nCam,5\nDee,5\nElm,5\nFen,5\nGap,9\nHay,12\nIvy,30\nJay,44\n"
  expect run_on(input, "--precision 1 --bands 3 --min-regions 3 --max-regions 4")
    == impossible("{minimum_fails} Try --min-regions 2")
}

test "a request that's impossible without limits keeps its reason" with scenarios {
  cases: List<(Text, Text, Text)> = [
    (
      "-b 4",
      three_regions,
      "the printed figures can fill only 3 bands, since equal ones share a band",
    ),
    ("-b 1 -r 5", three_regions, "the required boundaries need at least 2 bands"),
    ("-b 1", "region,value\nAsh,\n", "no region has a value"),
  ]
  (options, input, reason) = cases[each(0..3)]
  expect run_on(input, "-p 1 {options} --min-regions 90% --max-regions 1%") == impossible(reason)
}

test "a maximum isn't blamed if rounding leaves too few figures" with scenarios {
  input = "region,rent\nAsh,850\nBay,949\nCam,950\nDee,1049\n"
  expect run_on(input, "--precision 100 --bands 3 --max-regions 1")
    == impossible("the printed figures can fill only 2 bands, since equal ones share a band")
}

test "a minimum above the maximum gets advice, which has no commas" with scenarios {
  input = "region,value\n" + List.filled_by(2401, at => "r{at},{at}\n").join("")
  (minimum, reason) = each(
    ("1100", "{maximum_fails} Try --max-regions 1201"),
    ("1201", "{minimum_fails} Try --min-regions 1200"),
    ("99999999999999999999", "{minimum_fails} Try --min-regions 1200"),
  )
  expect run_on(input, "-p 1 -b 2 --min-regions {minimum} --max-regions 5") == impossible(reason)
}

test "a limit that's neither a count nor a share is a bad option" with scenarios {
  with_tool(() => {
    for option in ["--max-regions", "--min-regions"] {
      for limit in ["0.4", "0", "-1", "0%", "100.1%"] {
        run = run_command("- --precision 1 --bands 2 {option} {limit}", input: three_regions)
        expect run is CommandResult { exit_code: 2, stdout: "", .. }
        expect run.stderr.contains("{option} must be a count of 1 or more")
      }
    }
  })
}

test "a maximum spreads out skewed figures" with scenarios {
  input = "region,value\nAsh,3\nBay,8\nCam,14\nDee,22\nElm,37\nFen,61\nGap,140\nHay,900\nIvy,5200\n"
  expected = """
    Regions in a band: at most 4

    Legend A (balanced, tightest, roundest): fit 97.8%
    Band  Label              Regions
       1  Under 30                 4
       2  30 to under 5,000        4
       3  5,000 or more            1

    Legend B (runner-up): fit 60.3%
    Band  Label            Regions
       1  Under 30               4
       2  30 to under 500        3
       3  500 or more            2

    Legend C (runner-up): fit 60.3%
    Band  Label            Regions
       1  Under 20               3
       2  20 to under 500        4
       3  500 or more            2

    The choice of legend changes the band of 2 regions:
    Region  Figure  A  B  C
    Dee         22  1  1  2
    Hay        900  2  3  3

    Columns: names from "region", values from "value"
    Lowest figure: 3 (Ash)
    Highest figure: 5,200 (Ivy)
    """
  expect run_on(input, "--precision 1 --bands 3 --max-regions 4") == success(expected)
}

test "shares are of the regions that have a value, and are printed as counts" with scenarios {
  input = "region,value\nAsh,3\nBay,8\nCam,14\nDee,22\nElm,37\nFen,61\nGap,140\nHay,380\nIvy,900\nJay,5200\nKew,NA\nLea,\n"
  expected = """
    Regions in a band: at least 2, at most 4

    Legend A (balanced, tightest, roundest): fit 60.2%
    Band  Label            Regions
       1  Under 30               4
       2  30 to under 500        4
       3  500 or more            2
          No data                2

    Legend B (runner-up): fit 40.2%
    Band  Label            Regions
       1  Under 30               4
       2  30 to under 300        3
       3  300 or more            3
          No data                2

    Legend C (runner-up): fit 40.2%
    Band  Label            Regions
       1  Under 20               3
       2  20 to under 300        4
       3  300 or more            3
          No data                2

    The choice of legend changes the band of 2 regions:
    Region  Figure  A  B  C
    Dee         22  1  1  2
    Hay        380  2  3  3

    Columns: names from "region", values from "value"
    Lowest figure: 3 (Ash)
    Highest figure: 5,200 (Jay)
    """
  expect run_on(input, "--precision 1 --bands 3 --min-regions 12.5% --max-regions 49%")
    == success(expected)
}

test "regions that share a printed figure may pass the maximum" with scenarios {
  input = "region,value\nAsh,0\nBay,0\nCam,0.04\nDee,-0.02\nElm,0\nFen,0.4\nGap,1.2\nHay,2.6\nIvy,4.7\nJay,19.0\nKew,NA\n"
  expected = """
    Regions in a band: at most 3
    Over the limit: 5 regions share the figure 0.0, so they have a band to themselves.

    Legend A (balanced, tightest, roundest): fit 66.6%
    Band  Label             Regions
       1  Under 0.2               5
       2  0.2 to under 4.0        3
       3  4.0 or more             2
          No data                 1

    Legend B (runner-up): fit 49.1%
    Band  Label             Regions
       1  Under 0.2               5
       2  0.2 to under 2.0        2
       3  2.0 or more             3
          No data                 1

    The choice of legend changes the band of 1 region:
    Region  Figure  A  B
    Hay        2.6  2  3

    Columns: names from "region", values from "value"
    Lowest figure: 0.0 (Ash)
    Highest figure: 19.0 (Jay)
    """
  expect run_on(input, "--precision 0.1 --bands 3 --max-regions 3") == success(expected)
}

test "a single legend is the only way within the limits" with scenarios {
  input =
    "region,value\nAsh,640\nBay,810\nCam,930\nDee,1187.45\nElm,1210\nFen,1340\nGap,1620\nHay,4100\n"
  expected = """
    Regions in a band: at least 2

    Legend A (balanced, tightest, roundest): fit 63.2%
    Band  Label                    Regions
       1  Under 900                      2
       2  900 to under 1,187.40          2
       3  1,187.40 to under 1,500        2
       4  1,500 or more                  2

    There's no other way to group these figures within the limits.

    Rounding takes these across a required boundary. Their bands follow their figures:
    Region     Value  Figure  Boundary
    Dee     1,187.45   1,187  1,187.40

    Columns: names from "region", values from "value"
    Lowest figure: 640 (Ash)
    Highest figure: 4,100 (Hay)
    """
  expect run_on(input, "--precision 1 --bands 4 --require 1187.40 --min-regions 25%")
    == success(expected)
}

test "a limit that rules nothing out is still mentioned" with scenarios {
  input = "region,value\nAsh,0.0\nBay,950\nCam,1200\n"
  expected = """
    Regions in a band: at least 1

    Legend A (balanced, tightest, roundest): fit 0.0%
    Band  Label      Regions
       1  Any value        2
          No data          1

    There's no other way to group these figures within the limits.

    Columns: names from "region", values from "value"
    Lowest figure: 950 (Bay)
    Highest figure: 1,200 (Cam)
    """
  expect run_on(input, "--precision 1 --bands 1 --min-regions 1 --missing 0") == success(expected)
}

test "the figures over the maximum are listed lowest first, with commas" with scenarios {
  var values = List<Int>()
  for (value, count) in [(2500, 1736), (7, 1000), (-3, 1001)] { values.grow_by(count, value) }
  input = "region,value\n" + List.filled_by(values.size, at => "r{at},{values[at]}\n").join("")
  expected = """
    Regions in a band: at least 1,000, at most 1,000
    Over the limit: 1,001 regions share the figure -3.0, so they have a band to themselves.
    Over the limit: 1,736 regions share the figure 2,500.0, so they have a band to themselves.

    Legend A (balanced, tightest, roundest): fit 100.0%
    Band  Label                  Regions
       1  Under 0.25               1,001
       2  0.25 to under 1,000.0    1,000
       3  1,000.0 or more          1,736

    There's no other way to group these figures within the limits.

    Columns: names from "region", values from "value"
    Lowest figure: -3.0 (r2736)
    Highest figure: 2,500.0 (r0)
    """
  expect run_on(input, "-p 0.1 -b 3 -r 0.25 --min-regions 1000 --max-regions 1000")
    == success(expected)
}

test "a maximum is printed as given, even below the minimum or past any map's size" with scenarios {
  maximum = each("1", "100,000,000,000,000,000,000")
  over = "Over the limit: 2 regions share the figure 5, so they have a band to themselves.\n"
  expected = """
    Regions in a band: at least 2, at most {maximum}
    {if maximum == "1" { over } else { "" }}
    Legend A (balanced, tightest, roundest): fit 100.0%
    Band  Label      Regions
       1  Any value        2

    There's no other way to group these figures within the limits.

    Columns: names from "region", values from "value"
    Lowest figure: 5 (Ash)
    Highest figure: 5 (Ash)
    """
  options = "-p 1 -b 1 --min-regions 2 --max-regions {maximum.replace(",", "")}"
  expect run_on("region,value\nAsh,5\nBay,5\n", options) == success(expected)
}
