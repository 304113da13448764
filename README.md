# Honest Map Legends

Chooses round, readable boundaries for the color bands of a shaded map. It offers three legends,
counts the regions in each band, and lists the regions whose color depends on which you choose.

Build it with `stet build`, which needs Python 3.11 and a C compiler. Keep tmp/main.foreign beside
the program. Then give it a CSV file of regions and values, and the precision that you print them to:

    tmp/main examples/rents.csv --precision 1 --require 1187.43

```text
Legend A (balanced, tightest): fit 94.8%
Band  Label                    Regions
   1  Under 900                      7
   2  900 to under 1,187.43          7
   3  1,187.43 to under 1,400        3
   4  1,400 to under 1,700           3
   5  1,700 or more                  2
      No data                        2

[legends B and C]

The choice of legend changes the band of 2 regions:
Region     Figure  A  B  C
Thornbury   1,455  4  3  3
Westmere    1,846  5  4  5

Rounding takes these across a required boundary. Their bands follow their figures:
Region       Value  Figure  Boundary
Oakhurst  1,187.45   1,187  1,187.43
```

To draw the map, add `--csv`, which prints each region's figure, and its band and label in each
legend. Color the regions by those bands, since an unrounded value may be across a boundary.

    tmp/main examples/rents.csv --precision 10 --bands 4 --csv

| Option | Meaning |
|-|-|
| `-p`, `--precision STEP` | What figures are rounded to: a power of ten, such as 0.1, 1 or 10. Required. |
| `-b`, `--bands N` | How many bands the map has. The default is 5. |
| `-r`, `--require BOUNDARY` | A boundary that has to appear. Can be repeated. |
| `--name COLUMN` | The column of region names, if it isn't the first. |
| `--value COLUMN` | The column of values, if the file has more than two or its heading is a number. |
| `--missing MARK` | A cell that means no data, besides a blank, NA and N/A. Can be repeated. |

The file can be `-` for standard input. The exit code is 1 if no legend can keep the rules, 2 for a
bad option or file, and 3 if the search or the output failed.

## How it chooses
Python rounds the values with `decimal`, and finds boundaries by dynamic programming with
`fractions`. A legend's *spread* is the sum of each figure's squared distance from its band's mean.
Its *fit* is the share of the spread that it removes, compared with a single band.

- **Tightest** has the least spread.
- **Balanced** accepts 20% more than that for each significant digit that it saves on every
  boundary. A final 5 counts as half a digit.
- **Roundest** accepts 100% more for the same.
- Where those agree, the next best balanced legends are offered as **runners-up**.

Time depends on the number of different figures. Five bands take under a second for 85,000 rents
to the dollar, and about 11 seconds if nearly all their figures differ. More bands take longer,
most of all with runners-up: 12 bands of 30,000 different figures took 48 seconds.

## What's proved
Python's boundaries are checked on every run, and nothing is offered if they fail. It's proved that
the check passes just the valid ones, and that in every legend that's offered:

- Each region with a value is in exactly one band. Its figure is within that band's bounds, and no
  other's. A higher figure never has a lower band, and equal figures share one.
- There are as many bands as you asked for, and none is empty.
- A region has no figure and no band if, and only if, its value was read as missing.
- One band ends and the next begins at each required boundary.

It's also proved that a region counts as depending on the choice just when two of the legends give
it different bands.

## What's only tested
The proofs are about figures and boundaries once they're whole numbers of one unit, such as cents.
Reading the file, rounding values, converting the required boundaries, and printing the figures,
labels, counts and lists are only tested. So is all of the search: that it finds legends whenever
any exist, and that they're the best, are compared with trying every legend on small inputs.
