// These tests run the real main, and the real Python, on a simulated machine.
import csv
import random
import sim
import server/scenarios { CommandResult, run_command }
import ./command_tests/helpers {
  bad_input, impossible, internal_error, run_on, success, success_with_warning, with_tool,
}
import ./scale { Rounding }
import ./search { Proposal, Search }

test "a legend has its labels and counts, with missing values apart" with scenarios {
  expected = """
    Legend A (balanced, tightest, roundest): fit 100.0%
    Band  Label                   Regions
       1  Under 200                     1
       2  200 to under 1,000            1
       3  1,000 to under 1,012.5        1
       4  1,012.5 to under 1,300        1
       5  1,300 or more                 1
          No data                       1

    There's no other way to group these figures.

    Columns: names from "region", values from "rent"
    Lowest figure: 0 (Ash)
    Highest figure: 1,480 (Oak)
    """
  with_tool(() => {
    expect run_command("rents.csv -p 1 -r 1012.5") == success(expected)
  })
}

test "runners-up are offered when the styles agree, with the regions that change" with scenarios {
  expected = """
    Legend A (balanced, tightest, roundest): fit 84.8%
    Band  Label          Regions
       1  Under 1,000          2
       2  1,000 or more        3
          No data              1

    Legend B (runner-up): fit 58.1%
    Band  Label        Regions
       1  Under 200          1
       2  200 or more        4
          No data            1

    Legend C (runner-up): fit 59.4%
    Band  Label          Regions
       1  Under 1,100          3
       2  1,100 or more        2
          No data              1

    The choice of legend changes the band of 2 regions:
    Region  Figure  A  B  C
    Birch      420  1  2  1
    Elm      1,000  2  2  1

    Columns: names from "region", values from "rent"
    Lowest figure: 0 (Ash)
    Highest figure: 1,480 (Oak)
    """
  with_tool(() => {
    expect run_command("rents.csv -p 1 -b 2") == success(expected)
  })
}

test "values that round across a required boundary are listed" with scenarios {
  input = "a,b\nAsh,1186\nElm,1187.43\nFir,1250.2\nOak,1254\nYew,900\nBox,2000\nFig,\n"
  expected = """
    Rounding takes these across a required boundary. Their bands follow their figures:
    Region  Value  Figure  Boundary
    Ash     1,186   1,190  1,187.43
    Oak     1,254   1,250     1,252

    Columns: names from "a", values from "b"
    Lowest figure: 900 (Yew)
    Highest figure: 2,000 (Box)
    """
  printed = run_on(input, "-p 10 -b 3 -r 1252 -r 1187.43 -r 1,252").stdout
  expect printed.ends_with("\n\n{expected}\n")
}

test "with --csv, those that round across are listed on standard error" with scenarios {
  input = "region,value\nAsh,850\nBay,1187.45\nCam,1500\n"
  expected = """
    region,figure,band_A,label_A,depends_on_choice
    Ash,850,1,"Under 1,187.43",no
    Bay,"1,187",1,"Under 1,187.43",no
    Cam,"1,500",2,"1,187.43 or more",no
    """
  warning = """
    Rounding takes these across a required boundary. Their bands follow their figures:
    Region     Value  Figure  Boundary
    Bay     1,187.45   1,187  1,187.43
    """
  expect run_on(input, "--precision 1 --bands 2 --require 1187.43 --csv")
    == success_with_warning(expected, warning)
}

test "a required boundary keeps its zeros in labels and in the list of regions" with scenarios {
  input = "region,rent\nAsh,850\nBay,1187.45\nCam,1500\nDee,\n"
  expected = """
    Legend A (balanced, tightest, roundest): fit 100.0%
    Band  Label                    Regions
       1  Under 1,000                    1
       2  1,000 to under 1,187.40        1
       3  1,187.40 or more               1
          No data                        1

    There's no other way to group these figures.

    Rounding takes these across a required boundary. Their bands follow their figures:
    Region     Value  Figure  Boundary
    Bay     1,187.45   1,187  1,187.40

    Columns: names from "region", values from "rent"
    Lowest figure: 850 (Ash)
    Highest figure: 1,500 (Cam)
    """
  expect run_on(input, "-p 1 -b 3 -r 1187.4 -r 1,187.40") == success(expected)
}

test "a required boundary keeps its zeros in a refusal" with scenarios {
  input = "region,rent\nAsh,900\nBay,1100\n"
  expect run_on(input, "-p 1 -b 2 -r 5000.50") == impossible(
    "no printed figure is in \"5,000.50 or more\", so a required boundary leaves a band empty"
  )
  expect run_on(input, "-p 1 -b 2 -r 1e18 -r 1000000000000000000.00") == bad_input(
    "1,000,000,000,000,000,000.00 has more than 18 digits when it's counted in steps of 1"
  )
}

test "a required boundary's zeros don't count toward the 18 digits" with scenarios {
  input = "region,density\nAsh,50\nBay,90\nCam,12000\n"
  expected = """
    Legend A (balanced, tightest, roundest): fit 99.9%
    Band  Label                         Regions
       1  Under 94.50000000000000000          2
       2  94.50000000000000000 or more        1

    There's no other way to group these figures.

    Columns: names from "region", values from "density"
    Lowest figure: 50 (Ash)
    Highest figure: 12,000 (Cam)
    """
  expect run_on(input, "-p 1 -b 2 -r 94.50000000000000000") == success(expected)
}

test "beside a required boundary with a point, chosen ones have the figures' places"
    with scenarios {
  input = "region,rent\nAsh,850.25\nBay,1100\nCam,1187.5\n"
  expected = """
    Legend A (balanced, tightest, roundest): fit 100.0%
    Band  Label                       Regions
       1  Under 1,000.00                    1
       2  1,000.00 to under 1,187.50        1
       3  1,187.50 or more                  1

    There's no other way to group these figures.

    Columns: names from "region", values from "rent"
    Lowest figure: 850.25 (Ash)
    Highest figure: 1,187.50 (Cam)
    """
  expect run_on(input, "-p 0.01 -b 3 -r 1187.50") == success(expected)
}

test "if one chosen boundary has a point, they all do" with scenarios {
  input = "region,rate\nAsh,2.1\nBay,2.6\nCam,3.0\nDee,3.4\nElm,3.7\nFen,3.8\nGap,4.1\n"
  expected = """
    Legend A (balanced, tightest, roundest): fit 90.4%
    Band  Label             Regions
       1  Under 3.0               2
       2  3.0 to under 3.5        2
       3  3.5 or more             3

    Legend B (runner-up): fit 89.2%
    Band  Label             Regions
       1  Under 2.5               1
       2  2.5 to under 3.2        2
       3  3.2 or more             4

    Legend C (runner-up): fit 87.7%
    Band  Label             Regions
       1  Under 3.0               2
       2  3.0 to under 3.2        1
       3  3.2 or more             4

    The choice of legend changes the band of 2 regions:
    Region  Figure  A  B  C
    Bay        2.6  1  2  1
    Dee        3.4  2  3  3

    Columns: names from "region", values from "rate"
    Lowest figure: 2.1 (Ash)
    Highest figure: 4.1 (Gap)
    """
  expect run_on(input, "-p 0.1 -b 3") == success(expected)
}

test "each legend settles its places by itself" with scenarios {
  input = "region,rate\nAsh,2.6\nBay,3.4\nCam,3.8\nDee,5.2\nElm,NA\n"
  expected = """
    region,figure,band_A,label_A,band_B,label_B,band_C,label_C,depends_on_choice
    Ash,2.6,1,Under 3,1,Under 3.5,1,Under 3.0,no
    Bay,3.4,2,3 to under 5,1,Under 3.5,2,3.0 to under 3.5,yes
    Cam,3.8,2,3 to under 5,2,3.5 to under 5.0,3,3.5 or more,yes
    Dee,5.2,3,5 or more,3,5.0 or more,3,3.5 or more,no
    Elm,,,No data,,No data,,No data,no
    """
  expect run_on(input, "-p 0.1 -b 3 --csv") == success(expected)
}

test "required boundaries keep their own places among chosen ones" with scenarios {
  input = "region,change\nAsh,-0.4\nBay,0\nCam,3\nDee,4.5\nElm,6.2\n"
  expected = """
    region,figure,band_A,label_A,depends_on_choice
    Ash,-0.4,1,Under 0.0,no
    Bay,0.0,2,0.0 to under 3,no
    Cam,3.0,3,3 to under 4.5,no
    Dee,4.5,4,4.5 to under 5.0,no
    Elm,6.2,5,5.0 or more,no
    """
  expect run_on(input, "-p 0.1 -b 5 -r -0.0 -r 3 -r 4.500e0 --csv") == success(expected)
}

test "the table has every region, with zero apart from missing" with scenarios {
  expected = """
    region,figure,band_A,label_A,band_B,label_B,band_C,label_C,depends_on_choice
    Ash,0,1,"Under 1,000",1,Under 200,1,"Under 1,100",no
    Birch,420,1,"Under 1,000",2,200 or more,1,"Under 1,100",yes
    Cedar,,,No data,,No data,,No data,no
    Elm,"1,000",2,"1,000 or more",2,200 or more,1,"Under 1,100",yes
    Fir,"1,130",2,"1,000 or more",2,200 or more,2,"1,100 or more",no
    Oak,"1,480",2,"1,000 or more",2,200 or more,2,"1,100 or more",no
    """
  with_tool(() => {
    expect run_command("rents.csv -p 1 -b 2 --csv") == success(expected)
  })
}

// The next test reads the output as a newspaper's reader would, with none of the program's code.
type Thousandths = Decimal(3)

fn as_read(printed: Str) -> Thousandths {
  Thousandths.read(printed.replace(",", "")) else panic("a reader can read it")
}

fn agrees(label: Str, figure: Thousandths) -> Bool {
  match label.words().list() {
    ["Under", high] => figure < as_read(high)
    [low, "to", "under", high] => as_read(low) <= figure < as_read(high)
    [low, "or", "more"] => as_read(low) <= figure
    else => false
  }
}

test "what's printed keeps every rule" (seed: u64) with scenarios {
  var rng = random.new(seed)
  step = 10.pow(rng.below(7))
  band_count = 2 + rng.below(4)
  required = Thousandths.units(rng.below(8 * step) - 4 * step)

  // The first five values make the brief possible. The rest crowd together, or are missing.
  var values: List<Int?> = [-90 * step, -20 * step, 0, 20 * step, 90 * step]
  for _ in 0..rng.below(20) {
    values.push(if rng.below(5) == 0 { none } else { rng.below(12 * step) - 6 * step })
  }

  var input = "region,value\n"
  for at, value in values {
    input.add("r{at},{value.map(units => Thousandths.units(units).text()) else ""}\n")
  }

  options = "-p {Thousandths.units(step)} -b {band_count} -r {required} --csv"
  rows = csv.rows(run_on(input, options).stdout, ',')[1..]
  expect rows.size == values.size

  // There's one legend if the required boundary is the only one, or each figure needs a band.
  distinct = Set.of(rows.map(row => row[1]).filter(figure => figure != "")).size
  band_columns: List<Int> = if band_count == 2 or band_count == distinct { [2] } else { [2, 4, 6] }

  for column in band_columns {
    labels = Set.of(rows.map(row => row[column + 1])).keys().filter(label => label != "No data")
    expect labels.size == band_count
    expect labels.any(
      label => label.words().first() is some(low) and low != "Under" and as_read(low) == required
    )

    for at, row in rows {
      if values[at] is some(value) {
        figure = as_read(row[1])
        expect figure.units % step == 0 and 2 * (figure.units - value).abs() <= step
        expect labels.filter(label => agrees(label, figure)) == [row[column + 1]]
      } else {
        expect row[1] == "" and row[column] == "" and row[column + 1] == "No data"
      }
    }
  }

  for row in rows {
    is_settled = band_columns.all(column => row[column] == row[2])
    expect row[2 + 2 * band_columns.size] == if is_settled { "no" } else { "yes" }
  }
}

test "one band has no boundary" with scenarios {
  expect run_on("a,b\nAsh,5\n", "-p 1 -b 1").stdout.contains("1  Any value        1")
}

test "when no legend is possible, it says why" with scenarios {
  with_tool(() => {
    expect run_command("rents.csv -p 1000")
      == impossible("the printed figures can fill only 2 bands, since equal ones share a band")
    expect run_command("rents.csv -p 1 -b 2 -r 300 -r 500")
      == impossible("the required boundaries need at least 3 bands")
    expect run_command("rents.csv -p 1 -r -1.5") == impossible(
      "no printed figure is in \"Under -1.5\", so a required boundary leaves a band empty"
    )
    expect run_command("- -p 1", input: "a,b\nAsh,\n") == impossible("no region has a value")
  })
}

test "bad input is refused" with scenarios {
  with_tool(() => {
    expect run_command("x -p 1") == bad_input("\"x\": no such file or folder")
    expect run_command("- -p 1", input: [0xff]) == bad_input("the file isn't UTF-8")
    expect run_command("- -p 1", input: "a,b\nAsh,$5\n")
      == bad_input("line 2: \"$5\" isn't a number. If it means no data, name it with --missing")
    expect run_command("rents.csv -p 1e-16")
      == bad_input("420 has more than 18 digits when it's counted in steps of 0.0000000000000001")
  })
}

test "a long average is blamed for the digits that it adds to a figure" with scenarios {
  input = "region,density\nAsh,50\nBay,90\nCam,12000\n"
  expect run_on(input, "-p 1 -b 2 -r 94.28571428571429") == bad_input(
    "the required boundary 94.28571428571429 takes a figure or boundary past 18 digits. Give it with fewer places"
  )
}

test "at the edge of 18 digits, the number that has to change is quoted" with scenarios {
  nines = "999,999,999,999,999,999"
  too_long = "has more than 18 digits when it's counted in steps of"
  too_fine = "takes a figure or boundary past 18 digits. Give it with fewer places"
  cases: List<(Text, Text, Text)> = [
    ("-p 1 -r 0.50", "{nines}.4", "the required boundary 0.50 {too_fine}"),
    ("-p 1 -r 0.50", "{nines}.5", "{nines}.5 {too_long} 0.1"),
    ("-p 1 -r 0.5", "9{nines.replace(",", "")}9.5", "99,{nines}.5 {too_long} 0.1"),
    ("-p 1 -r {nines}.5", "0", "the required boundary {nines}.5 {too_fine}"),
    ("-p 1 -r 1e-18", "1", "the required boundary 0.000000000000000001 {too_fine}"),

    // Here the precision is at fault, or a boundary that has no decimal places.
    ("-p 1e-19 -r 0.5", "0", "0.5 {too_long} 0.0000000000000000001"),
    ("-p 1000 -r 5", "1e18", "1,000,000,000,000,000,000 {too_long} 1"),
  ]
  for (options, value, message) in cases {
    expect run_on("a,b\nAsh,\"{value}\"\n", options) == bad_input(message)
  }
}

test "the options choose the columns and the marks for missing values" with scenarios {
  input = "id,town,rent\n7,Ash,0\n8,Elm,-999.0\n9,Fir,..\n"
  expected = """
    region,figure,band_A,label_A,depends_on_choice
    Ash,0,1,Any value,no
    Elm,,,No data,no
    Fir,,,No data,no
    """
  options = "--name town --value rent --missing -999 --missing .. --csv"
  expect run_on(input, "-p 1 -b 1 {options}") == success(expected)
}

test "a file that's refused is told what to mend" with scenarios {
  with_tool(() => {
    expect run_command("- -p 1", input: "Ash,5\n") == bad_input(
      "the first line has to be headings. If the values' heading isn't a word, give it with --value"
    )
    expect run_command("- -p 1", input: "a,b,c\n")
      == bad_input("choose two columns with --name and --value. The file has: a, b, c")
    expect run_command("rents.csv -p 1 --value pay")
      == bad_input("there's no column named \"pay\". The file has: region, rent")
    expect run_command("- -p 1", input: "a,b\n,1\n") == bad_input("line 2: the region has no name")
    expect run_command("- -p 1", input: "a,b\nAsh,1\nAsh,2\n")
      == bad_input("line 3: Ash is also on line 2")
  })
}

test "bad options are refused" with scenarios {
  with_tool(() => {
    for options in ["", "-p 0", "-p 5", "-p -1", "-p 1 -b 0", "-p 1 -r average"] {
      expect run_command("rents.csv {options}") is CommandResult { exit_code: 2, stdout: "", .. }
    }
  })
}

test "if Python doesn't answer, nothing is printed and the exit code is 3" with scenarios {
  with_tool(() => {
    Rounding.count_units.answer_next(:malformed)
    expect run_command("rents.csv -p 1") == internal_error("Python didn't answer")

    Search.propose.answer_next(:malformed)
    expect run_command("rents.csv -p 1") == internal_error("Python didn't answer")
  })
}

test "if the search breaks a rule, nothing is printed and the exit code is 3" with scenarios {
  moved = Proposal { boundaries: [1000], styles: [:balanced, :tightest, :roundest], fit: 848 }
  with_tool(() => {
    for format in ["", "--csv"] {
      Search.propose.answer_next(:ok([moved]))
      expect run_command("rents.csv -p 1 -b 2 -r 999 {format}")
        == internal_error("the search broke a rule, so nothing is offered")
    }
  })
}

test "if the rounding is wrong, nothing is printed and the exit code is 3" with scenarios {
  with_tool(() => {
    Rounding.count_units.answer_next(:ok([0, 420, 999, 1130, 1480]))
    expect run_command("rents.csv -p 1")
      == internal_error("the rounding was wrong, so nothing is offered")
  })
}

data CrashingSearch {}

CrashingSearch is Search {
  fn propose(
    self,
    _figures: [Int],
    _band_count: Int,
    _required: [Int],
    _min_regions: Int,
    _max_regions: Int,
  ) -> Search.propose {
    panic("Python's process ended")
  }
}

test "if Python crashes, nothing is printed and the exit code is 3" with scenarios {
  sim.allow_panics(1)
  with Search = CrashingSearch {} {
    with_tool(() => {
      expect run_command("rents.csv -p 1")
        == internal_error("the run broke down, so nothing is offered")
    })
  }
}
