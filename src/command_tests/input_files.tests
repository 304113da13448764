// Runs the command on odd and bad files, including those that could be mapped wrongly without the
// editor noticing.
import server/scenarios { run_command }
import ./helpers { bad_input, run_on, success, with_tool }

test "the options choose the columns and the marks for missing values" with scenarios {
  input = "id,town,rent\n7,Ash,0\n8,Elm,-999.0\n9,Fir,..\n"
  expected = """
    region,figure,band_A,label_A,depends_on_choice
    Ash,0,1,Any value,no
    Elm,,,No data,no
    Fir,,,No data,no
    """
  options = "--name town --value rent --missing -999 --missing .. --csv"
  expect run_on(input, "-p 1 -b 1 {options}") == success(expected)
}

test "a spreadsheet's untidy export is read" with scenarios {
  input = "\u{feff}town, rent\r\n\"Ash, North\",640\r\n,\r\n Bay ,810\r\nCam, n/a\r\n\r\nDee,\"1,130\"\r\nElm,1199.50\r\nFen,1740\r\nGap,\"2,480\""
  expected = """
    Legend A (balanced, tightest, roundest): fit 99.8%
    Band  Label                 Regions
       1  Under 700                   1
       2  700 to under 1,000          1
       3  1,000 to under 1,500        2
       4  1,500 to under 2,000        1
       5  2,000 or more               1
          No data                     1

    Legend B (runner-up): fit 99.3%
    Band  Label                 Regions
       1  Under 1,000                 2
       2  1,000 to under 1,200        1
       3  1,200 to under 1,500        1
       4  1,500 to under 2,000        1
       5  2,000 or more               1
          No data                     1

    Legend C (runner-up): fit 97.7%
    Band  Label                 Regions
       1  Under 700                   1
       2  700 to under 1,200          2
       3  1,200 to under 1,500        1
       4  1,500 to under 2,000        1
       5  2,000 or more               1
          No data                     1

    The choice of legend changes the band of 2 regions:
    Region  Figure  A  B  C
    Bay        810  2  1  2
    Dee      1,130  3  2  2

    Columns: names from "town", values from "rent"
    Lowest figure: 640 (Ash, North)
    Highest figure: 2,480 (Gap)
    """
  expect run_on(input, "-p 1") == success(expected)
}

test "values may have exponents, and a name gets no spreadsheet escape" with scenarios {
  input = "id,change,town\n1,-2.675,Ash\n2,-4e-3,=Bay\n3,-999.0,Cam\n4,..,Dee\n5,2675E-3,Elm\n"
  expected = """
    region,figure,band_A,label_A,depends_on_choice
    Ash,-2.68,1,Under 0,no
    =Bay,0.00,2,0 to under 1,no
    Cam,,,No data,no
    Dee,,,No data,no
    Elm,2.68,3,1 or more,no
    """
  options =
    "--precision 0.01 --bands 3 --csv --name town --value change --missing -999 --missing .."
  expect run_on(input, options) == success(expected)
}

test "bad input is refused" with scenarios {
  with_tool(() => {
    expect run_command("x -p 1") == bad_input("\"x\": no such file or folder")
    expect run_command("- -p 1", input: [0xff]) == bad_input("the file isn't UTF-8")
    expect run_command("- -p 1", input: "a,b\nAsh,$5\n")
      == bad_input("line 2: \"$5\" isn't a number. If it means no data, name it with --missing")
  })
}

test "a file that's refused is told what to mend" with scenarios {
  with_tool(() => {
    expect run_command("- -p 1", input: "Ash,5\n") == bad_input(
      "the first line has to be headings. If the values' heading isn't a word, give it with --value"
    )
    expect run_command("- -p 1", input: "a,b,c\n")
      == bad_input("choose two columns with --name and --value. The file has: a, b, c")
    expect run_command("rents.csv -p 1 --value pay")
      == bad_input("there's no column named \"pay\". The file has: region, rent")
    expect run_command("- -p 1", input: "a,b\n,1\n") == bad_input("line 2: the region has no name")
    expect run_command("- -p 1", input: "a,b\nAsh,1\nAsh,2\n")
      == bad_input("line 3: Ash is also on line 2")
  })
}

test "a row of the wrong width, or a repeated heading, is refused with its line" with scenarios {
  expect run_on("region,rent\nAsh,950\n\nBay,1,200\n", "--precision 1 --bands 2")
    == bad_input("a row has a different number of cells than the header, on line 4")
  expect run_on("region,rent, rent\nAsh,950,980\n", "--precision 1 --bands 1 --value rent")
    == bad_input("two columns have the same name, on line 1")
}

test "a file that isn't valid CSV is refused in the library's words" with scenarios {
  expect run_on("a,\"b\nAsh,1\n", "-p 1") == bad_input("a quote isn't closed, on line 1")
  expect run_on("a,b\nAsh,\"1\n", "-p 1") == bad_input("a quote isn't closed, on line 2")
}

const other_separator = "a heading has a semicolon or a tab. Save the file with commas between its columns, or if it has them, give --value"

test "a semicolon file doesn't get a legend of its cents" with scenarios {
  headings = each("Kreis;Miete (EUR, netto)", "Kreis;Miete", `"Kreis";"Miete"`)
  input = "{headings}\nAachen;8,95\nBonn;11,20\nCelle;6,75\n"
  expect run_on(input, "--precision 0.01 --bands 3") == bad_input(other_separator)
}

test "a semicolon is blamed before a misplaced quote or a repeated heading" with scenarios {
  input = each("\r\n\"Kreis\";\"Miete\"\r\n\"Bonn\";11\r\n\"Celle\";7\r\n", "a;b,a;b\nAsh,1\n")
  expect run_on(input, "--precision 1 --bands 2") == bad_input(other_separator)
}

test "a file of tabs doesn't lose its thousands" with scenarios {
  input = "\trent, monthly\nAsh\t1,950\nBay\t2,100\n"
  expect run_on(input, "--precision 1 --bands 2 --csv") == bad_input(other_separator)
}

test "ditto marks don't lose a region" with scenarios {
  input = "region,rent,source\nAsh,900,ONS\nBay,1000,\"\nCam,2100,\"\nDee,1200,VOA\n"
  expect run_on(input, "--precision 1 --bands 2 --value rent --csv")
    == bad_input("line 3: a cell runs on to the next line. Check its quotes")
}

test "a totals row and a code for no data are named" with scenarios {
  input = "region,rent\nAsh,900\nBay,1000\nCam,-666666666\nDee,1500\nTotal,3400\n"
  expected = """
    Legend A (balanced, tightest, roundest): fit 100.0%
    Band  Label                 Regions
       1  Under 0                     1
       2  0 to under 1,000            1
       3  1,000 to under 1,500        1
       4  1,500 to under 2,000        1
       5  2,000 or more               1

    There's no other way to group these figures.

    Columns: names from "region", values from "rent"
    Lowest figure: -666,666,666 (Cam)
    Highest figure: 3,400 (Total)
    """
  expect run_on(input, "--precision 1 --bands 5") == success(expected)
}

test "the columns are named as they were used, whatever their order" with scenarios {
  input = "rent, fips\n900,1001\n1900,6037\n"
  expected = """
    Legend A (balanced, tightest, roundest): fit 100.0%
    Band  Label          Regions
       1  Under 1,000          1
       2  1,000 or more        1

    There's no other way to group these figures.

    Columns: names from "fips", values from "rent"
    Lowest figure: 900 (1001)
    Highest figure: 1,900 (6037)
    """
  expect run_on(input, "--precision 1 --bands 2 --name fips") == success(expected)
}

test "of regions with the same figure the first is named, and odd headings keep to one line"
    with scenarios {
  input = ",\"rate\n(%)\"\nAsh,NA\nBay,7.46\nCam,0.04\nDee,7.54\nElm,-0.04\n"
  expected = """
    Legend A (balanced, tightest, roundest): fit 100.0%
    Band  Label      Regions
       1  Under 5          2
       2  5 or more        2
          No data          1

    There's no other way to group these figures.

    Columns: names from "", values from "rate\u{fffd}(%)"
    Lowest figure: 0.0 (Cam)
    Highest figure: 7.5 (Bay)
    """
  expect run_on(input, "--precision 0.1 --bands 2") == success(expected)
}

test "with --value, a heading may have a semicolon" with scenarios {
  input = "region,Estimate; median rent\nAsh; North,850\nBay,1240\n"
  expected = """
    Legend A (balanced, tightest, roundest): fit 100.0%
    Band  Label          Regions
       1  Under 1,000          1
       2  1,000 or more        1

    There's no other way to group these figures.

    Columns: names from "region", values from "Estimate; median rent"
    Lowest figure: 850 (Ash; North)
    Highest figure: 1,240 (Bay)
    """
  expect run_on(input, "--precision 1 --bands 2 --value 'Estimate; median rent'")
    == success(expected)
}

test "the last lines show names and headings as the tables do" with scenarios {
  input = " to\u{7}wn ,rent\n\u{a0}Ash\u{1b}[31m\tNorth ,1\n\"Bay\r\u{202e}\u{200f}\",2\n"
  expected = """
    Columns: names from "to\u{fffd}wn", values from "rent"
    Lowest figure: 1 (Ash\u{fffd}[31m\u{fffd}North)
    Highest figure: 2 (Bay\u{fffd}\u{fffd})
    """
  expect run_on(input, "-p 1 -b 2").stdout.ends_with("\n\n{expected}\n")
}
