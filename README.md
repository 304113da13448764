# Honest Map Legends

This command is for a graphics editor who is making a shaded map, such as one of rents by region.
It reads a number for each region, and works out where each color should start and end. It keeps
similar numbers together, prefers round ones in the map's key, and makes sure that no number printed
on the map contradicts its color. It offers you up to three such keys to choose from.

The program and this page use these words:

- A **value** is a region's number as your file gives it, such as 999.60.
- A **figure** is that value as you'll print it, rounded to a step called the **precision**. At a
  precision of 1, the value 999.60 has the figure 1,000. Halves round away from zero.
- A **band** is a range of figures that share a color. Its **label** is its text in the key, such as
  "1,000 to under 1,200". A region's figure decides its band, so 999.60 belongs in that one.
- A **boundary** is the number at which one band ends and the next begins. A figure that's on a
  boundary is in the band above it. You can **require** a boundary, such as the national average,
  and the program chooses the rest.
- A **legend** is a whole key: a list of bands that together cover every figure.
- A legend's **fit** says how alike the figures within its bands are, from 0% to 100%. Higher is
  better, and "How it chooses" says how it's measured.

## Running it
Build it with `stet build`, which needs Python 3.11 and a C compiler. That writes the program to
tmp/main, along with tmp/main.foreign, which has to stay beside it.

The program reads a CSV file of regions and values. This one is examples/rents.csv, in which two
regions have no data:

```text
region,rent
Alder Vale,612.40
Birchmoor,655
Cold Harbour,689.90
Dunwick,742
Eastfold,781.25
Fenby,818
Glenmarsh,864.50
Highcombe,905
Ivybridge,
Juniper Flats,948
Kingsreach,999.60
Larkfield,1034
Millhaven,1092.75
Northgate,1141
Oakhurst,1187.45
Port Ellis,1236
Queensmead,1298
Redcliff,1372.10
Saltash,N/A
Thornbury,1455
Upper Weald,1528
Verity Bay,1610
Westmere,1845.50
Yarrow,2120
```

This command asks for legends for rents that are printed as whole numbers, with a boundary at a
national average of 1,187.43:

    tmp/main examples/rents.csv --precision 1 --require 1187.43

It prints this **comparison** of the legends, which counts the regions in each band:

```text
Legend A (balanced, tightest): fit 94.8%
Band  Label                    Regions
   1  Under 900                      7
   2  900 to under 1,187.43          7
   3  1,187.43 to under 1,400        3
   4  1,400 to under 1,700           3
   5  1,700 or more                  2
      No data                        2

Legend B (roundest): fit 94.1%
Band  Label                    Regions
   1  Under 900                      7
   2  900 to under 1,187.43          7
   3  1,187.43 to under 1,500        4
   4  1,500 to under 2,000           3
   5  2,000 or more                  1
      No data                        2

Legend C (runner-up): fit 94.5%
Band  Label                    Regions
   1  Under 900                      7
   2  900 to under 1,187.43          7
   3  1,187.43 to under 1,500        4
   4  1,500 to under 1,700           2
   5  1,700 or more                  2
      No data                        2

The choice of legend changes the band of 2 regions:
Region     Figure  A  B  C
Thornbury   1,455  4  3  3
Westmere    1,846  5  4  5

Rounding takes these across a required boundary. Their bands follow their figures:
Region       Value  Figure  Boundary
Oakhurst  1,187.45   1,187  1,187.43

Columns: names from "region", values from "rent"
Lowest figure: 612 (Alder Vale)
Highest figure: 2,120 (Yarrow)
```

Check the last three lines for a wrong column, a totals row or a code that means no data. Of regions
with the same figure, they name the first in the file.

Once you've chosen a legend, add `--csv` to get a table for your mapping tool:

    tmp/main examples/rents.csv --precision 1 --require 1187.43 --csv > tmp/bands.csv

The table has a row for each region, in the file's order. The row gives its name, its figure, its
band's number and label in each legend, and whether its band depends on your choice. A region with
no value has the label "No data", and no figure or number. Color the regions by those bands, since
an unrounded value may be across a boundary. If any regions round across a required boundary, the
list of them goes to standard error.

## Options
| Option | Meaning |
|-|-|
| `-p`, `--precision STEP` | What figures are rounded to: a power of ten, such as 0.1, 1 or 10. Required. |
| `-b`, `--bands N` | How many bands the map has. The default is 5. |
| `-r`, `--require BOUNDARY` | A boundary that has to appear, with the decimal places that you type. Can be repeated. |
| `--min-regions LIMIT` | The fewest regions that a band may have: a count, or a share such as 12.5%. |
| `--max-regions LIMIT` | The most that it may have, unless its figures are all equal. |
| `--name COLUMN` | The column of region names, if it isn't the first. |
| `--value COLUMN` | The column of values, if the file has more than two or its heading isn't a word. |
| `--missing MARK` | A cell that means no data, besides a blank, NA and N/A. Can be repeated. |
| `--closed-labels` | Labels a band "900 to 1,199" instead of "900 to under 1,200". |

If any of a legend's boundaries shows a decimal point, those that the program chose get as many
places as the figures, as in "3.0 to under 3.5". Otherwise they stay whole, as in "3 to under 5",
unless you give `--closed-labels`. A legend has the same labels in the comparison and the CSV.

The file can be `-` for standard input. The exit code is 1 if no legend can keep the rules, 2 for a
bad option or file, and 3 if Python failed or gave a wrong answer, or the output was lost. It's also
2 if main.foreign is missing, and 141 if the output is a pipe that closes early.

## The file
The file has to start with headings. Without them, a first region whose value has a word in it, as
in `Ash,withheld`, is taken for headings and left out.

Its columns have to be separated by commas. Without `--value`, it's refused if its headings have a
semicolon or a tab anywhere, even in quotes. If one really belongs to a heading, give `--value`.

Below the headings, each line is one region, and blank rows are skipped. Any other row that takes
more than one line is refused, even for a real note, since two ditto marks (`"`) would hide a region
in that way. A heading may have a line break.

The reading has these limits, and none of them gets a warning:

- `"1,234"` is always over a thousand, and `1.950` is always under 2.
- The last line needs no line ending, so a file that's cut short can pass.
- A line ends in LF or CRLF. A lone CR inside quotes doesn't end one, so it can hide a region in a
  file with mixed line endings.
- A totals row or a footer is read as a region.
- A name that starts with `=` comes out as it went in, so a spreadsheet may run it as a formula.

## Short labels
For a narrow key, add `--closed-labels`. In both the comparison and the CSV, a band between two
boundaries then ends at the highest figure that could be printed in it.

| Precision | Without it | With it |
|-|-|-|
| 1 | 900 to under 1,200 | 900 to 1,199 |
| 10 | 900 to under 1,200 | 900 to 1,190 |
| 1 | 900 to under 1,187.43 | 900 to 1,187 |
| 1 | 1,187.43 to under 1,400 | 1,187.43 to 1,399 |
| 1 | 2 to under 3 | 2 |
| 0.1 | 3 to under 5 | 3.0 to 4.9 |
| 0.1 | Under 3 | Under 3.0 |

Boundaries that the program chose always have as many places as the figures, and those that you
require keep the places that you typed. The lowest band is still "Under" its boundary, and the
highest is still "or more". Only the labels change: the legends, counts, fits and bands are the
same, and so are refusals.

## Limiting a band's regions
If skewed data gives you a map of one color, say how full a band may be:

    tmp/main examples/rents.csv --precision 1 --min-regions 3 --max-regions 25%

The comparison then begins with `Regions in a band: at least 3, at most 5`. A share is of the regions
that have a value. A minimum rounds up, and a maximum rounds down, but never below 1. "No data" has
no limit. If more regions share a figure than the maximum, they get a band to themselves, and the
comparison says so. The CSV has no added lines.

Limits that can't be kept are refused, with advice such as `Try --max-regions 4`. If the minimum
can't be kept even with no maximum, the advice is the largest minimum that could be. Otherwise it's
the smallest maximum that can be kept along with your minimum.

## How it chooses
Python rounds the values with `decimal`, and finds boundaries by dynamic programming with
`fractions`. A legend's *spread* is the sum of each figure's squared distance from its band's mean.
Its *fit* is the share of the spread that it removes, compared with a single band.

- **Tightest** has the least spread.
- **Balanced** accepts 20% more than that for each significant digit that it saves on every
  boundary. A final 5 counts as half a digit.
- **Roundest** accepts 100% more for the same.
- Where those agree, the next best balanced legends are offered as **runners-up**.

With limits, only the legends that keep them compete, so the least spread is the least of theirs.

## How long it takes
Time depends on the number of different figures. Five bands take under a second for 85,000 rents
to the dollar. If nearly all the figures differ, as house prices do at `-p 1`, they take 14 to 17
seconds, or 31 to 37 with a runner-up. A coarser precision is much faster: at `-p 1000`, the same
prices take about a second.

More bands take longer, most of all with runners-up: 12 bands of 30,000 different figures took 48
seconds. Limits add little to that, and with five bands it takes under a second to refuse them.

## What's proved and what's only tested
A proof covers every input, while a test tries only some. `stet prove --list-claims` gives the exact
claims, which take the options and the chosen columns as the program read them.

**These rules are checked on every run.** Nothing is proved about the Python code, so the program
checks its answers, and offers no legend if one is wrong. The checks are proved to ensure that:

- Each figure is its region's value, correctly rounded, and is in exactly one band of each legend.
  A missing value has no figure and no band.
- Each legend has as many bands as you asked for, and every boundary that you required. No band is
  empty or breaks your limits.
- No two legends group the regions alike, and there are fewer than three only if no others exist.

**These rules are proved:**

- An accepted file has as many regions as non-blank rows below its headings, and each of those rows
  is one line.
- A blank, NA, N/A or a `--missing` mark is read as missing, and a number is missing only if it
  equals a mark. If a plain number such as -0.5 or 1,187.43 is accepted, it's read exactly.
- A request is called impossible only if no legend could keep the rules. If a refusal advises a
  limit, no stricter one could be kept.
- The CSV gives each region its own name, figure, bands and labels, and rightly says whether its
  band depends on your choice. No figure in it contradicts its label, in either form, and a required
  boundary has the places that you typed.
- The comparison picks the right regions as lowest, as highest and as depending on your choice. Each
  row that it makes for a band has the right label and count.

**The rest is only tested,** including these:

- The options, columns and cells are read correctly, and a bad file or number is refused.
- The search finds legends whenever any exist, and they're the best of their styles. Each run also
  checks the fits and the styles' names, but those checks aren't proved.
- The comparison prints those regions and rows in the right places, along with the regions that round
  across a required boundary. Figures and chosen boundaries have the right commas and decimal places.
- `--closed-labels` changes nothing but the labels.
- A refusal has the right message and exit code, and a limit that it advises can be kept.

To check a change, run `stet prove --thorough` and then `stet test --thorough --scripts`.
