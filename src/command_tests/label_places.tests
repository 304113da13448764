// Runs the command to check how many decimal places each boundary is printed with.
import server/scenarios
import ./helpers { bad_input, impossible, run_on, success }

test "a required boundary keeps its zeros in labels and in the list of regions" with scenarios {
  input = "region,rent\nAsh,850\nBay,1187.45\nCam,1500\nDee,\n"
  expected = """
    Legend A (balanced, tightest, roundest): fit 100.0%
    Band  Label                    Regions
       1  Under 1,000                    1
       2  1,000 to under 1,187.40        1
       3  1,187.40 or more               1
          No data                        1

    There's no other way to group these figures.

    Rounding takes these across a required boundary. Their bands follow their figures:
    Region     Value  Figure  Boundary
    Bay     1,187.45   1,187  1,187.40

    Columns: names from "region", values from "rent"
    Lowest figure: 850 (Ash)
    Highest figure: 1,500 (Cam)
    """
  expect run_on(input, "-p 1 -b 3 -r 1187.4 -r 1,187.40") == success(expected)
}

test "a required boundary keeps its zeros in a refusal" with scenarios {
  input = "region,rent\nAsh,900\nBay,1100\n"
  expect run_on(input, "-p 1 -b 2 -r 5000.50") == impossible(
    "no printed figure is in \"5,000.50 or more\", so a required boundary leaves a band empty"
  )
  expect run_on(input, "-p 1 -b 2 -r 1e18 -r 1000000000000000000.00") == bad_input(
    "1,000,000,000,000,000,000.00 has more than 18 digits when it's counted in steps of 1"
  )
}

test "beside a required boundary with a point, chosen ones have the figures' places"
    with scenarios {
  input = "region,rent\nAsh,850.25\nBay,1100\nCam,1187.5\n"
  expected = """
    Legend A (balanced, tightest, roundest): fit 100.0%
    Band  Label                       Regions
       1  Under 1,000.00                    1
       2  1,000.00 to under 1,187.50        1
       3  1,187.50 or more                  1

    There's no other way to group these figures.

    Columns: names from "region", values from "rent"
    Lowest figure: 850.25 (Ash)
    Highest figure: 1,187.50 (Cam)
    """
  expect run_on(input, "-p 0.01 -b 3 -r 1187.50") == success(expected)
}

test "if one chosen boundary has a point, they all do" with scenarios {
  input = "region,rate\nAsh,2.1\nBay,2.6\nCam,3.0\nDee,3.4\nElm,3.7\nFen,3.8\nGap,4.1\n"
  expected = """
    Legend A (balanced, tightest, roundest): fit 90.4%
    Band  Label             Regions
       1  Under 3.0               2
       2  3.0 to under 3.5        2
       3  3.5 or more             3

    Legend B (runner-up): fit 89.2%
    Band  Label             Regions
       1  Under 2.5               1
       2  2.5 to under 3.2        2
       3  3.2 or more             4

    Legend C (runner-up): fit 87.7%
    Band  Label             Regions
       1  Under 3.0               2
       2  3.0 to under 3.2        1
       3  3.2 or more             4

    The choice of legend changes the band of 2 regions:
    Region  Figure  A  B  C
    Bay        2.6  1  2  1
    Dee        3.4  2  3  3

    Columns: names from "region", values from "rate"
    Lowest figure: 2.1 (Ash)
    Highest figure: 4.1 (Gap)
    """
  expect run_on(input, "-p 0.1 -b 3") == success(expected)
}

test "each legend settles its places by itself" with scenarios {
  input = "region,rate\nAsh,2.6\nBay,3.4\nCam,3.8\nDee,5.2\nElm,NA\n"
  expected = """
    region,figure,band_A,label_A,band_B,label_B,band_C,label_C,depends_on_choice
    Ash,2.6,1,Under 3,1,Under 3.5,1,Under 3.0,no
    Bay,3.4,2,3 to under 5,1,Under 3.5,2,3.0 to under 3.5,yes
    Cam,3.8,2,3 to under 5,2,3.5 to under 5.0,3,3.5 or more,yes
    Dee,5.2,3,5 or more,3,5.0 or more,3,3.5 or more,no
    Elm,,,No data,,No data,,No data,no
    """
  expect run_on(input, "-p 0.1 -b 3 --csv") == success(expected)
}

test "required boundaries keep their own places among chosen ones" with scenarios {
  input = "region,change\nAsh,-0.4\nBay,0\nCam,3\nDee,4.5\nElm,6.2\n"
  expected = """
    region,figure,band_A,label_A,depends_on_choice
    Ash,-0.4,1,Under 0.0,no
    Bay,0.0,2,0.0 to under 3,no
    Cam,3.0,3,3 to under 4.5,no
    Dee,4.5,4,4.5 to under 5.0,no
    Elm,6.2,5,5.0 or more,no
    """
  expect run_on(input, "-p 0.1 -b 5 -r -0.0 -r 3 -r 4.500e0 --csv") == success(expected)
}
