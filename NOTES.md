# Notes

## Rules that must always hold
1. Every region with a known value is in exactly one band.
2. No band is empty.
3. However many places a label shows, it reads as exactly its band's bounds, so no printed figure
   contradicts it. A closed label's end is the highest figure that could be printed in its band.
4. A missing value is never shown as zero or given a band, and a zero is never shown as missing. The
   one exception is `--missing 0`, which shows every zero as missing.
5. Every boundary that I require is in every legend, with the decimal places that I typed.
6. I'm told of every region whose color depends on which legend I choose, and of no other.
7. Every band of every legend has at least my minimum of regions, and at most my maximum unless all
   its figures are equal.
8. A request is called impossible, or given fewer than three legends, only if no other grouping keeps
   the rules and my limits.
9. `--closed-labels` changes only the labels. I'm offered the same legends, with the same counts and
   fits, and every region is in the same band.
10. If a file is accepted, every line below its headings is exactly one region, apart from blank
    rows.
11. No region has a lower figure than the one called lowest, or a higher one than the one called
    highest.

## Other rules
- A legend's band counts are how many regions each band has.
- A region's printed figure decides its band. A rent of 999.60 that's printed as 1,000 is in the
  band that starts at 1,000.
- A required boundary is never rounded, even if it has more digits than the figures.
- A required boundary has its typed places wherever it's printed, refusals included, whatever the
  precision. One that's given twice is one boundary, with the most places. One with an exponent is
  written out in the fewest places. It gets commas and a leading zero, like any other number.
- A request that can't keep the rules is refused, with the reason. No boundary or band is dropped.
- With `--closed-labels`, or if any of a legend's boundaries, required or chosen, is printed with a
  decimal point, those that the program chose have as many places as the figures. Otherwise they're
  whole. Each legend is taken by itself, and has the same labels in the comparison and the CSV.
- With `--closed-labels`, a band between two boundaries is "START to END", and its end is printed
  like a figure. If the two are the same number, even with different places, it's the start alone.
- A refusal quotes a band as "1,000 to under 1,100", even with `--closed-labels`.
- Halves round away from zero, and zero is printed with no sign.
- A figure that's on a boundary is in the band above it.
- Groups are measured by their printed figures, and every region counts equally.
- Of the numbers that would group the figures in the same way, the boundary is the roundest, and of
  equally round ones the nearest to the middle of the gap. Here the roundest is a multiple of the
  largest step in the series 1, 5, 10, 50 and so on, so 5,000 is chosen over 3,000. When different
  groupings are compared, any two boundaries with one significant digit are equally round.
- No two legends group the regions in the same way, so fewer than three are offered if fewer exist.
- A limit's count is digits alone, and its share is digits with at most one point, and then %. Either
  may be of any length, and have leading zeros. Neither has a sign, commas or an exponent.
- With a limit, the comparison starts with the limits that I gave, as counts, even if they're more
  than there are regions. Then it names each figure that more regions share than the maximum, lowest
  first. The CSV has no such lines.
- With any limit, even one that rules nothing out, a single legend is said to be the only way "within
  the limits".
- A request that's impossible without limits is refused for that reason. Otherwise the minimum is
  blamed if it can't be kept alone, with the largest that could. Otherwise the maximum is, with the
  smallest that can be kept along with my minimum. A minimum above the maximum isn't a bad option.
- A fit is rounded down, so 100.0% means that each band has only one figure.
- The file is UTF-8, separated by commas, and starts with headings. Blank rows are skipped. A blank
  or repeated name, or a value that's neither a number nor marked as missing, stops the run. So does a
  row with more or fewer cells than the headings, or a repeated heading that isn't blank.
- A line ends in LF or CRLF. A lone CR is part of its cell if that's quoted, and is otherwise refused.
- A row that runs on is refused as that, even if its quotes go wrong on a later line. A quote that
  opens on a row's first line and is never closed is refused as not closed.
- `--value` is optional for a file of two columns.
- Without `--value`, a semicolon or a tab in the headings is blamed before their number, their
  wording or a misplaced quote, as in `"Kreis";"Miete"`. A blank row above them may have tabs.
- If the values' heading has no letter, as in 2025-26 or %, or reads as a value, it has to be given
  with `--value`. Otherwise the file is taken to have no headings, and is refused.
- A number may have commas between thousands, and an exponent from -999 to 999. A decimal comma is
  refused, unless it could be a thousands separator: 1,234 is always over a thousand.
- Spaces around a cell, a `--missing` mark or a column's name are ignored.
- NA and N/A match in any case. A `--missing` mark matches exactly, or as a number.
- A figure or a required boundary has at most 18 digits, counted down to the precision or to the
  last digit of any required boundary, whichever is finer. A longer one is refused. Trailing zeros
  after the point don't count, and don't affect which legends are offered.
- The refusal is about the first figure that's too long, or else the first boundary. If that would
  fit with the required boundaries' decimal places left off, it quotes the boundary whose last
  nonzero digit is finest, and of those the first given, and asks for fewer places. Otherwise it
  quotes the number that's too long.
- Regions that round across a required boundary are listed in the comparison. With `--csv`, the same
  list goes to standard error once the whole CSV is written. If that list is lost, the exit code is
  still 0.
- The CSV is for mapping tools, so names lose only the spaces around them, and get no spreadsheet
  escapes. The comparison shows the control characters of a name or a heading as U+FFFD, and leaves
  out its invisible direction marks (U+200E, U+200F and U+061C).
