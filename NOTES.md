# Notes

## Rules that must always hold
1. Every region with a known value is in exactly one band.
2. No band is empty.
3. Of all the figures that could be printed at my precision, a label covers exactly those that
   belong in its band, whatever its form and however many places it shows.
4. A missing value is never shown as zero or given a band, and a zero is never shown as missing. The
   one exception is `--missing 0`, which shows every zero as missing.
5. Every boundary that I require is in every legend, and is never rounded. Wherever it's printed,
   refusals included, it has the decimal places that I typed. If I gave it twice, it's one boundary
   with the most places, and if I gave it with an exponent, it has the fewest that write it out.
6. I'm told of every region whose color depends on which legend I choose, and of no other.
7. Every band of every legend has at least my minimum of regions, and at most my maximum unless all
   its figures are equal.
8. I'm offered three legends that each group the regions differently, or one for each grouping that
   keeps the rules and my limits if there are fewer. Only if there's none is my request called
   impossible, and then I'm told why. No boundary or band is dropped to make it possible.
9. `--closed-labels` changes only the labels. I'm offered the same legends, with the same counts and
   fits, and every region is in the same band.
10. If a file is accepted, every line below its headings is exactly one region, apart from blank
    rows.
11. No region has a lower figure than the one called lowest, or a higher one than the one called
    highest.

## Other rules
These are the ones that neither SPEC.md nor README.md gives.

### The file
- The file is UTF-8. A blank or repeated name, or a value that's neither a number nor marked as
  missing, stops the run. So does a row with more or fewer cells than the headings, a repeated
  heading that isn't blank, or a lone CR outside quotes.
- A row that runs on is refused as that, even if its quotes go wrong on a later line. A quote that
  opens on a row's first line and is never closed is refused as not closed.
- Without `--value`, a semicolon or a tab in the headings is blamed before their number, their
  wording or a misplaced quote, as in `"Kreis";"Miete"`. A blank row above them may have tabs.
- Without `--value`, a file is refused as having no headings if the values' heading has no letter,
  as in 2025-26 or %, or reads as a value.
- Spaces around a cell, a `--missing` mark or a column's name are ignored.
- NA and N/A match in any case. A `--missing` mark matches exactly, or as a number.

### Numbers
- A number may have commas between thousands, and an exponent from -999 to 999. Any other comma, such
  as the decimal one in 12,5, is refused.
- A figure or a required boundary has at most 18 digits, counted down to the precision or to the
  last digit of any required boundary, whichever is finer. Trailing zeros after the point don't
  count, and don't affect which legends are offered. The refusal is about the first figure that's
  too long, or else the first boundary. If that would fit with the required boundaries' decimal
  places left off, it quotes the boundary whose last nonzero digit is finest, and of those the first
  given, and asks for fewer places. Otherwise it quotes the number that's too long.

### Choosing legends
- Every region counts equally in a legend's spread.
- Of the numbers that would group the figures in the same way, the boundary is the roundest, and of
  equally round ones the nearest to the middle of the gap. Here the roundest is a multiple of the
  largest step in the series 1, 5, 10, 50 and so on, so 5,000 is chosen over 3,000. When different
  groupings are compared, any two boundaries with one significant digit are equally round.

### Limits
- A limit's count is digits alone, and its share is digits with at most one point, and then %. Either
  may be of any length, and have leading zeros. Neither has a sign, commas or an exponent. A minimum
  above the maximum isn't a bad option.
- The comparison mentions any limit that I gave, even one that rules nothing out or is more than
  there are regions: it's in the first line, and a single legend is the only way "within the limits".
  The figures that are over the maximum follow that first line, lowest first.
- A request that's impossible without limits is refused for that reason, and no limit is blamed.

### Printing
- Zero has no sign. A required boundary gets commas and a leading zero, like any other number.
- A fit is rounded down, so 100.0% means that each band has only one figure.
- If a closed label's start and end are one number with different places, it has the start's places.
- With `--csv`, the list of regions that round across a required boundary is written only once the
  whole CSV is. If that list is lost, the exit code is still 0.
- The comparison shows the control characters of a name or a heading as U+FFFD, and leaves out its
  invisible direction marks (U+200E, U+200F and U+061C). The CSV keeps both in a name.
