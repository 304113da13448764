// Runs the command with --closed-labels.
import csv
import server/scenarios { run_command }
import ./helpers { impossible, run_on, success, success_with_warning, with_tool }

test "a band ends just short of the next, and the column is as wide as it needs" with scenarios {
  input = """
    region,value
    Ash,780
    Birch,845
    Cedar,NA
    Dale,910
    Elm,1050
    Fern,1199.40
    Glen,1199.60
    Holt,1320
    Ivy,1730
    Juniper,1810
    """
  expected = """
    Legend A (balanced, tightest, roundest): fit 97.2%
    Band  Label           Regions
       1  Under 1,000           3
       2  1,000 to 1,199        2
       3  1,200 to 1,499        2
       4  1,500 or more         2
          No data               1

    Legend B (runner-up): fit 95.3%
    Band  Label           Regions
       1  Under 1,100           4
       2  1,100 to 1,199        1
       3  1,200 to 1,499        2
       4  1,500 or more         2
          No data               1

    Legend C (runner-up): fit 94.9%
    Band  Label           Regions
       1  Under 900             2
       2  900 to 1,199          3
       3  1,200 to 1,499        2
       4  1,500 or more         2
          No data               1

    The choice of legend changes the band of 2 regions:
    Region  Figure  A  B  C
    Dale       910  1  1  2
    Elm      1,050  2  1  2

    Rounding takes these across a required boundary. Their bands follow their figures:
    Region    Value  Figure  Boundary
    Glen    1,199.6   1,200     1,200

    Columns: names from "region", values from "value"
    Lowest figure: 780 (Ash)
    Highest figure: 1,810 (Juniper)
    """
  expect run_on(input, "--precision 1 --bands 4 --require 1200 --closed-labels")
    == success(expected)
}

test "in the CSV, at a precision of 10, a band ends 10 short of the next" with scenarios {
  input = "region,value\nAsh,640\nBirch,996\nCedar,1040\nDale,\nElm,1494\nFern,1496\nGlen,2210\n"
  expected = """
    region,figure,band_A,label_A,band_B,label_B,band_C,label_C,depends_on_choice
    Ash,640,1,"Under 1,000",1,"Under 1,000",1,"Under 1,000",no
    Birch,"1,000",2,"1,000 to 1,490",2,"1,000 to 1,290",2,"1,000 to 1,010",no
    Cedar,"1,040",2,"1,000 to 1,490",2,"1,000 to 1,290",3,"1,020 to 1,490",yes
    Dale,,,No data,,No data,,No data,no
    Elm,"1,490",2,"1,000 to 1,490",3,"1,300 to 1,490",3,"1,020 to 1,490",yes
    Fern,"1,500",3,"1,500 to 1,990",4,"1,500 or more",4,"1,500 or more",yes
    Glen,"2,210",4,"2,000 or more",4,"1,500 or more",4,"1,500 or more",no
    """
  warning = """
    Rounding takes these across a required boundary. Their bands follow their figures:
    Region  Value  Figure  Boundary
    Birch     996   1,000     1,000
    Fern    1,496   1,500     1,500
    """
  options = "--precision 10 --bands 4 --require 1000 --require 1500 --closed-labels --csv"
  expect run_on(input, options) == success_with_warning(expected, warning)
}

test "chosen boundaries match the ends, and a required one stays whole" with scenarios {
  input = "region,value\nAsh,1.2\nBirch,2.8\nCedar,3.1\nDale,4.9\nElm,5.2\nFern,6.4\n"
  expected = """
    Legend A (balanced, tightest, roundest): fit 84.4%
    Band  Label       Regions
       1  Under 4.0         3
       2  4.0 to 4.9        1
       3  5 or more         2

    Legend B (runner-up): fit 81.7%
    Band  Label       Regions
       1  Under 2.0         1
       2  2.0 to 4.9        3
       3  5 or more         2

    Legend C (runner-up): fit 79.9%
    Band  Label       Regions
       1  Under 3.0         2
       2  3.0 to 4.9        2
       3  5 or more         2

    The choice of legend changes the band of 2 regions:
    Region  Figure  A  B  C
    Birch      2.8  1  2  1
    Cedar      3.1  1  2  2

    Columns: names from "region", values from "value"
    Lowest figure: 1.2 (Ash)
    Highest figure: 6.4 (Fern)
    """
  expect run_on(input, "--precision 0.1 --bands 3 --require 5 --closed-labels") == success(expected)
}

test "a band that starts and ends at one number is labeled with it alone" with scenarios {
  input = """
    region,value
    Ash,0
    Birch,0
    Cedar,0
    Dale,0
    Elm,1
    Fern,1
    Glen,2
    Holt,4
    Ivy,5
    Juniper,NA
    """
  expected = """
    Regions in a band: at least 1, at most 2
    Over the limit: 4 regions share the figure 0, so they have a band to themselves.

    Legend A (balanced, tightest, roundest): fit 98.2%
    Band  Label      Regions
       1  Under 1          4
       2  1                2
       3  2                1
       4  3 or more        2
          No data          1

    Legend B (runner-up): fit 92.9%
    Band  Label      Regions
       1  Under 1          4
       2  1                2
       3  2 to 4           2
       4  5 or more        1
          No data          1

    The choice of legend changes the band of 1 region:
    Region  Figure  A  B
    Holt         4  4  3

    Columns: names from "region", values from "value"
    Lowest figure: 0 (Ash)
    Highest figure: 5 (Ivy)
    """
  expect run_on(input, "--precision 1 --bands 4 --min-regions 1 --max-regions 2 --closed-labels")
    == success(expected)
}

test "an end may be negative, and a lone start keeps its typed places" with scenarios {
  input = "region,value\nAsh,-7.5\nBirch,-3.2\nCedar,-0.06\nDale,-0.04\nElm,0\nFern,2.6\nGlen,NA\n"
  expected = """
    region,figure,band_A,label_A,depends_on_choice
    Ash,-7.5,1,Under -5,no
    Birch,-3.2,2,-5 to -0.1,no
    Cedar,-0.1,2,-5 to -0.1,no
    Dale,0.0,3,0,no
    Elm,0.0,3,0,no
    Fern,2.6,4,0.1 or more,no
    Glen,,,No data,no
    """
  warning = """
    Rounding takes these across a required boundary. Their bands follow their figures:
    Region  Value  Figure  Boundary
    Dale    -0.04     0.0         0
    """
  options = "--precision 0.1 --bands 4 --require -5 --require 0 --require 0.1 --closed-labels --csv"
  expect run_on(input, options) == success_with_warning(expected, warning)
}

test "a required boundary's zeros don't lengthen an end" with scenarios {
  input = "region,value\nAsh,850\nBirch,1100\nCedar,1250\nDale,1620\n"
  expected = """
    Legend A (balanced, tightest, roundest): fit 100.0%
    Band  Label              Regions
       1  Under 1,000              1
       2  1,000 to 1,199           1
       3  1,200.00 to 1,499        1
       4  1,500 or more            1

    There's no other way to group these figures.

    Columns: names from "region", values from "value"
    Lowest figure: 850 (Ash)
    Highest figure: 1,620 (Dale)
    """
  expect run_on(input, "--precision 1 --bands 4 --require 1200.00 --closed-labels")
    == success(expected)
}

test "chosen boundaries have the figures' places, even if no band has an end" with scenarios {
  input = "region,value\nAsh,2.75\nBirch,3.40\n"
  expected = """
    Legend A (balanced, tightest, roundest): fit 100.0%
    Band  Label         Regions
       1  Under 3.00          1
       2  3.00 or more        1

    There's no other way to group these figures.

    Columns: names from "region", values from "value"
    Lowest figure: 2.75 (Ash)
    Highest figure: 3.40 (Birch)
    """
  expect run_on(input, "--precision 0.01 --bands 2 --closed-labels") == success(expected)
}

test "a refusal quotes a band in the long form" with scenarios {
  input = "region,value\nAsh,850\nBirch,1250\nCedar,1620\n"
  reason =
    "no printed figure is in \"1,000 to under 1,100\", so a required boundary leaves a band empty"
  options = "--precision 1 --bands 3 --require 1000 --require 1100 --closed-labels"
  expect run_on(input, options) == impossible(reason)
}

// Gives each value a band to itself.
fn check_closed_labels(options: Str, values: [Str], expected: List<Text>) {
  input = "region,value\n" + values.map(value => "r{value},{value}\n").join("")
  printed = run_on(input, "{options} -b {values.size} --closed-labels --csv").stdout
  expect csv.rows(printed, ',')[1..].map(row => row[3]) == expected
}

test "below a boundary that's between two figures, a band ends at the lower one" with scenarios {
  check_closed_labels(
    "-p 1 -r 1187.43",
    ["850", "1187.45", "1188", "1620"],
    ["Under 1,000", "1,000 to 1,187", "1,187.43 to 1,499", "1,500 or more"],
  )
}

test "below a negative boundary, the lower figure is the one further from zero" with scenarios {
  check_closed_labels(
    "-p 10 -r -2000 -r -1005 -r 5",
    ["-3000", "-1010", "-4", "10"],
    ["Under -2,000", "-2,000 to -1,010", "-1,005 to 0", "5 or more"],
  )
}

test "a band that's narrower than a step still has its figure in its label" with scenarios {
  check_closed_labels(
    "-p 1 -r 2.00 -r 2.9 -r 3.1",
    ["1", "2", "3", "4"],
    ["Under 2.00", "2.00", "2.9 to 3", "3.1 or more"],
  )
}

test "an end is exact at 18 digits" with scenarios {
  nines = "999,999,999,999,999,999"
  digits = nines.replace(",", "")
  check_closed_labels(
    "-p 1 -r {nines}",
    ["-{digits}", "0", digits],
    ["Under 0", "0 to 999,999,999,999,999,998", "{nines} or more"],
  )
}

test "a single band has any value, however large the step" with scenarios {
  check_closed_labels("-p 1e999", ["5"], ["Any value"])
}

test "the help describes the option" with scenarios {
  with_tool(() => {
    help = run_command("--help").stdout
    expect help.lines()
      .any(line => line.contains("--closed-labels") and line.contains("900 to 1,199"))
  })
}
