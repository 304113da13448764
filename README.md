# Honest Map Legends

Chooses round, readable boundaries for the color bands of a shaded map. It offers three legends,
counts the regions in each band, and lists the regions whose color depends on which you choose.

Build it with `stet build`, which needs Python 3.11 and a C compiler. Keep tmp/main.foreign beside
the program. Then give it a CSV file of regions and values, and the precision that you print them to:

    tmp/main examples/rents.csv --precision 1 --require 1187.43

```text
Legend A (balanced, tightest): fit 94.8%
Band  Label                    Regions
   1  Under 900                      7
   2  900 to under 1,187.43          7
   3  1,187.43 to under 1,400        3
   4  1,400 to under 1,700           3
   5  1,700 or more                  2
      No data                        2

[legends B and C]

The choice of legend changes the band of 2 regions:
Region     Figure  A  B  C
Thornbury   1,455  4  3  3
Westmere    1,846  5  4  5

Rounding takes these across a required boundary. Their bands follow their figures:
Region       Value  Figure  Boundary
Oakhurst  1,187.45   1,187  1,187.43

Columns: names from "region", values from "rent"
Lowest figure: 612 (Alder Vale)
Highest figure: 2,120 (Yarrow)
```

Check the last three lines for a wrong column, a totals row or a code that means no data. Of regions
with the same figure, they name the first in the file.

To draw the map, add `--csv`, which prints each region's figure, and its band and label in each
legend. Color the regions by those bands, since an unrounded value may be across a boundary. If
any regions round across a required boundary, the list of them goes to standard error.

    tmp/main examples/rents.csv --precision 10 --bands 4 --csv

| Option | Meaning |
|-|-|
| `-p`, `--precision STEP` | What figures are rounded to: a power of ten, such as 0.1, 1 or 10. Required. |
| `-b`, `--bands N` | How many bands the map has. The default is 5. |
| `-r`, `--require BOUNDARY` | A boundary that has to appear, with the decimal places that you type. Can be repeated. |
| `--min-regions LIMIT` | The fewest regions that a band may have: a count, or a share such as 12.5%. |
| `--max-regions LIMIT` | The most that it may have, unless its figures are all equal. |
| `--name COLUMN` | The column of region names, if it isn't the first. |
| `--value COLUMN` | The column of values, if the file has more than two or its heading isn't a word. |
| `--missing MARK` | A cell that means no data, besides a blank, NA and N/A. Can be repeated. |
| `--closed-labels` | Labels a band "900 to 1,199" instead of "900 to under 1,200". |

If any of a legend's boundaries shows a decimal point, those that the program chose get as many
places as the figures, as in "3.0 to under 3.5". Otherwise they stay whole, as in "3 to under 5",
unless you give `--closed-labels`.

The file can be `-` for standard input. The exit code is 1 if no legend can keep the rules, 2 for a
bad option or file, and 3 if Python failed or gave a wrong answer, or the output was lost. It's also
2 if main.foreign is missing, and 141 if the output is a pipe that closes early.

## The file
The file has to start with headings. Without them, a first region whose value has a word in it, as
in `Ash,withheld`, is taken for headings and left out.

Its columns have to be separated by commas. Without `--value`, it's refused if its headings have a
semicolon or a tab anywhere, even in quotes. If one really belongs to a heading, give `--value`.

Below the headings, each line is one region, and blank rows are skipped. Any other row that takes
more than one line is refused, even for a real note, since two ditto marks (`"`) would hide a region
in that way. A heading may have a line break.

These get no warning:

- `"1,234"` is always over a thousand, and `1.950` is always under 2.
- The last line needs no line ending, so a file that's cut short can pass.
- A totals row or a footer is read as a region.
- A name that starts with `=` comes out as it went in, so a spreadsheet may run it as a formula.

## Short labels
For a narrow key, add `--closed-labels`. In both the comparison and the CSV, a band between two
boundaries then ends at the highest figure that could be printed in it.

| Precision | Without it | With it |
|-|-|-|
| 1 | 900 to under 1,200 | 900 to 1,199 |
| 10 | 900 to under 1,200 | 900 to 1,190 |
| 1 | 900 to under 1,187.43 | 900 to 1,187 |
| 1 | 1,187.43 to under 1,400 | 1,187.43 to 1,399 |
| 1 | 2 to under 3 | 2 |
| 0.1 | 3 to under 5 | 3.0 to 4.9 |
| 0.1 | Under 3 | Under 3.0 |

Boundaries that the program chose always have as many places as the figures, and those that you
require keep the places that you typed. The lowest band is still "Under" its boundary, and the
highest is still "or more". Only the labels change: the legends, counts, fits and bands are the
same, and so are refusals.

## Limiting a band's regions
If skewed data gives you a map of one color, say how full a band may be:

    tmp/main examples/rents.csv --precision 1 --min-regions 3 --max-regions 25%

The comparison then begins with `Regions in a band: at least 3, at most 5`. A share is of the regions
that have a value. A minimum rounds up, and a maximum rounds down, but never below 1. "No data" has
no limit. If more regions share a figure than the maximum, they get a band to themselves, and the
comparison says so. The CSV has no added lines.

Limits that can't be kept are refused, with advice such as `Try --max-regions 4`. If the minimum
can't be kept even with no maximum, the advice is the largest minimum that could be. Otherwise it's
the smallest maximum that can be kept along with your minimum.

## How it chooses
Python rounds the values with `decimal`, and finds boundaries by dynamic programming with
`fractions`. A legend's *spread* is the sum of each figure's squared distance from its band's mean.
Its *fit* is the share of the spread that it removes, compared with a single band.

- **Tightest** has the least spread.
- **Balanced** accepts 20% more than that for each significant digit that it saves on every
  boundary. A final 5 counts as half a digit.
- **Roundest** accepts 100% more for the same.
- Where those agree, the next best balanced legends are offered as **runners-up**.

With limits, only the legends that keep them compete, so the least spread is the least of theirs.

Time depends on the number of different figures. Five bands take under a second for 85,000 rents
to the dollar. If nearly all the figures differ, as house prices do at `-p 1`, they take 14 to 17
seconds, or 31 to 37 with a runner-up. A coarser precision is much faster: at `-p 1000`, the same
prices take about a second.

More bands take longer, most of all with runners-up: 12 bands of 30,000 different figures took 48
seconds. Limits add little to that, and with five bands it takes under a second to refuse them.

## What's checked on every run
Nothing is proved about the Python code. Its answers are checked, and one that fails ends the run
with no legend.

- **Each figure and required boundary** is checked against its own digits, and **each legend**
  against the rules. Both checks are proved to pass just the right answers.
- **The set of legends** has to have three different groupings, or all that exist. It's proved that
  no other set passes. That every such set passes is only tested.
- **Each fit** is worked out again, exactly. **Each style** has to name one legend, with the balanced
  one first and none fitting better than the tightest. These two checks are only tested.

## What's proved
`stet prove --list-claims` lists the claims. They rely on the checks above, and are about the regions
and options as the program read them.

A file that's accepted gives just as many regions as it has rows below its headings, leaving out
blank ones, and none of those rows has a line break in a cell. That each region gets the right cells
of its row is only tested, and so is that a good file is accepted.

In every legend that's offered:

- Each figure is its own region's value, rounded to your precision, with halves away from zero.
- Each region with a value is in exactly one band. Its figure is within that band's bounds, and no
  other's. A higher figure never has a lower band, and equal figures share one.
- There are as many bands as you asked for, with no gap between them, and none is empty.
- Each band has at least your minimum of regions, and at most your maximum unless its figures are
  all equal. A share is worked out exactly.
- A region has no figure and no band if, and only if, its value was read as missing.
- One band ends and the next begins at exactly each number that you required.

No two of the legends group the regions alike. Fewer than three are offered only if no other
grouping keeps the rules and your limits, and a request is called impossible only if none does.
When a refusal advises a limit, no stricter one could be kept. That the advised one can be kept is
only tested.

The next rules are proved of the CSV as it's printed. For the comparison, they're proved of single
rows. Putting those under the right legend, with the form of label that you asked for, is only tested.

- A figure reads as the rounded value, and a label as its band's bounds. So a reader who compares
  the two texts puts the figure in the same band as the program. src/reading.stet says how they read.
- With `--closed-labels`, and only then, a label between two boundaries ends at the highest figure
  that could be printed below the next band. If it starts there too, it's that number alone, and no
  other label is.
- A label shows a required boundary with the decimal places that you typed, or the most of them if
  you gave it twice.
- The CSV has one row for each region, in order. The row has its name, its figure, its band's number
  and label in each legend, and "yes" just when two legends give it different bands. A missing value
  has no figure or number, and the label "No data".
- In the comparison, a band's row has its number, its label and the count of the figures that fit
  it, and "No data" counts the missing values. The regions that depend on the choice are each picked
  once, with no others, and each one's row has its own name, figure and bands.

No region has a lower figure than the one that's picked as lowest, or a higher one than the one
that's picked as highest. Each has a value, and is the first in the file with its figure. Printing
them and the columns' headings in the comparison's last three lines is only tested.

In reading a value:

- A blank, NA, N/A or a `--missing` mark is read as missing. A number is missing only if it equals a
  mark, and such a number never gets a band, however it's written.
- Any other cell is read as a number or refused. Telling which is only tested, so it isn't proved
  that `$950` or the decimal comma in `12,5` is refused.
- If a plain number such as 950, -0.5 or 1,187.43 is accepted, it's read exactly, with its commas
  skipped. So is a required boundary, along with its decimal places. A plain number has no plus sign
  or exponent, and has a digit before any point.

## What's only tested
- **Reading:** the options, finding the file's columns, refusing semicolons and tabs, what's accepted
  as a number or a limit, and the value and places of a number that isn't plain.
- **The search:** that it finds legends whenever any exist, that they're the best of their styles,
  and that limits which can't be kept are refused, with the right one blamed. The tests compare it
  with trying every legend on small inputs.
- **The rest of the printing:** putting the comparison's rows into tables, the headings of both
  outputs, commas, the number of places in a figure, an end or a chosen boundary, and the list of
  regions that round across a required boundary, in the comparison or on standard error. On drawn
  requests, a test works out every cell of both outputs from the printed boundaries' values alone.
  The lines that give the limits, and the figures that are over the maximum, are tested on examples.
- **That `--closed-labels` changes nothing but the labels,** by comparing drawn requests with and
  without it. The code that finds the legends is never given the option.
- **The exit codes and messages,** including which reason is given for an impossible request, how a
  boundary is quoted, and which number is blamed for passing the limit of 18 digits.
