// Runs the command for its two outputs: the comparison of legends, and the CSV.
import server/scenarios { run_command }
import ./helpers { run_on, success, success_with_warning, with_tool }

test "a legend has its labels and counts, with missing values apart" with scenarios {
  expected = """
    Legend A (balanced, tightest, roundest): fit 100.0%
    Band  Label                   Regions
       1  Under 200                     1
       2  200 to under 1,000            1
       3  1,000 to under 1,012.5        1
       4  1,012.5 to under 1,300        1
       5  1,300 or more                 1
          No data                       1

    There's no other way to group these figures.

    Columns: names from "region", values from "rent"
    Lowest figure: 0 (Ash)
    Highest figure: 1,480 (Oak)
    """
  with_tool(() => {
    expect run_command("rents.csv -p 1 -r 1012.5") == success(expected)
  })
}

test "runners-up are offered when the styles agree, with the regions that change" with scenarios {
  expected = """
    Legend A (balanced, tightest, roundest): fit 84.8%
    Band  Label          Regions
       1  Under 1,000          2
       2  1,000 or more        3
          No data              1

    Legend B (runner-up): fit 58.1%
    Band  Label        Regions
       1  Under 200          1
       2  200 or more        4
          No data            1

    Legend C (runner-up): fit 59.4%
    Band  Label          Regions
       1  Under 1,100          3
       2  1,100 or more        2
          No data              1

    The choice of legend changes the band of 2 regions:
    Region  Figure  A  B  C
    Birch      420  1  2  1
    Elm      1,000  2  2  1

    Columns: names from "region", values from "rent"
    Lowest figure: 0 (Ash)
    Highest figure: 1,480 (Oak)
    """
  with_tool(() => {
    expect run_command("rents.csv -p 1 -b 2") == success(expected)
  })
}

test "values that round across a required boundary are listed" with scenarios {
  input = "a,b\nAsh,1186\nElm,1187.43\nFir,1250.2\nOak,1254\nYew,900\nBox,2000\nFig,\n"
  expected = """
    Rounding takes these across a required boundary. Their bands follow their figures:
    Region  Value  Figure  Boundary
    Ash     1,186   1,190  1,187.43
    Oak     1,254   1,250     1,252

    Columns: names from "a", values from "b"
    Lowest figure: 900 (Yew)
    Highest figure: 2,000 (Box)
    """
  printed = run_on(input, "-p 10 -b 3 -r 1252 -r 1187.43 -r 1,252").stdout
  expect printed.ends_with("\n\n{expected}\n")
}

test "with --csv, those that round across are listed on standard error" with scenarios {
  input = "region,value\nAsh,850\nBay,1187.45\nCam,1500\n"
  expected = """
    region,figure,band_A,label_A,depends_on_choice
    Ash,850,1,"Under 1,187.43",no
    Bay,"1,187",1,"Under 1,187.43",no
    Cam,"1,500",2,"1,187.43 or more",no
    """
  warning = """
    Rounding takes these across a required boundary. Their bands follow their figures:
    Region     Value  Figure  Boundary
    Bay     1,187.45   1,187  1,187.43
    """
  expect run_on(input, "--precision 1 --bands 2 --require 1187.43 --csv")
    == success_with_warning(expected, warning)
}

test "the table has every region, with zero apart from missing" with scenarios {
  expected = """
    region,figure,band_A,label_A,band_B,label_B,band_C,label_C,depends_on_choice
    Ash,0,1,"Under 1,000",1,Under 200,1,"Under 1,100",no
    Birch,420,1,"Under 1,000",2,200 or more,1,"Under 1,100",yes
    Cedar,,,No data,,No data,,No data,no
    Elm,"1,000",2,"1,000 or more",2,200 or more,1,"Under 1,100",yes
    Fir,"1,130",2,"1,000 or more",2,200 or more,2,"1,100 or more",no
    Oak,"1,480",2,"1,000 or more",2,200 or more,2,"1,100 or more",no
    """
  with_tool(() => {
    expect run_command("rents.csv -p 1 -b 2 --csv") == success(expected)
  })
}

test "one band has no boundary" with scenarios {
  expect run_on("a,b\nAsh,5\n", "-p 1 -b 1").stdout.contains("1  Any value        1")
}
