# Reviews
The bug in the first two reviews is fixed, and the owner has answered questions 1 to 8. README.md
and NOTES.md say what holds today.

## 2027-01-08, at 3032c0c
One bug, in reading the file. None found in the search, the limits or the labels.

### Bug: a semicolon file with a comma in its heading gets a legend of the cents alone
This is how a spreadsheet saves "CSV" in much of Europe:

    printf 'Kreis;Miete (EUR, netto)\nAachen;8,95\nBonn;11,20\nCelle;6,75\n' | tmp/main - -p 0.01 -b 3

**The right answer** is a refusal, with exit code 2. NOTES.md says that the file is separated by
commas, and that a decimal comma is refused. The same file is refused if its heading is `Kreis;Miete`.

**The program** exits with 0 and no warning. For rents of 6.75 to 11.20, it offers "Under 50", "50 to
under 80" and "80 or more", with a fit of 100.0%, and prints no name that would give the mistake away.
With `--csv`, the dearest region is in the lowest band: `Bonn;11,20.00,1,Under 50,no`.

Tabs do the same. `region\trent, monthly\nAsh\t1,950\nBay\t2,100\n` with `-p 1 -b 2 --csv` gives the
figures 950 and 100, in the wrong order. It takes just one comma on every line, the heading included.
Such a file is also valid with commas as its separator, so the owner may prefer a warning.

### For the owner to decide
The first three are gaps that README.md or NOTES.md names. Each case exits with 0 and no warning.

1. **Should a file with no headings still be able to lose its first region?** `Ash,#N/A`,
   `Ash,NULL`, `Ash,950 est.` or `Ash,withheld` on the first line is taken for headings, and Ash is
   in neither output. On any other line, such a value stops the run.
2. **Should three decimals after a comma be read as thousands?** In a column of `"1,234"`, `"2,500"`
   and `3`, meant as decimals, the first two are a thousand times too large, even at `-p 0.001`. So 3
   gets the lowest band. One cell such as `"2,5"` would stop the run.
3. **Should the CSV flag a region that rounds across a required boundary?** With `-p 1 -r 1187.43`, a
   rent of 1187.45 is labeled "Under 1,187.43". Someone who only runs `--csv` is never told that an
   above-average region is colored as below it.
4. **Should a last line with no line ending get a warning?** A file that's cut from `Cam,1500` to
   `Cam,15` maps Cam as 15, and one that's cut to `Cam,` as "No data". Whole files can end that way too.

### What was tried
- 5,000 drawn requests of up to 15 regions, against a separate model that tries every grouping. They
  mixed ties, negatives, missing values, precisions from 0.001 to 1,000, required boundaries between
  figures, both limits and both forms of label. Styles, runners-up, fits, labels, counts, the lists of
  regions and the CSV agreed on the 1,520 with a legend. The exit code and advice agreed on the rest.
- 500 requests of 40 to 160 regions with limits, against a plain quadratic search. All agreed.
- Files with a byte-order mark, CRLF, lone CRs, stray quotes, Latin-1, odd names and about 30
  spellings of a number. The same content twice, a file cut short, one replaced during a run, links,
  pipes, and the program's own output as its input.
- Figures of 18 digits, precisions of 1e999 and 1e-999, and huge limits and band counts.
- A full disk, closed input and output, Python killed during the search, no main.foreign, and a stray
  decimal.py on PYTHONPATH. The exit codes were as README.md says.
- Size, with three runs at once: a million rents took 5 s, and 100 bands of 3,143 counties 13 s. The
  slowest was 48 s, for 7 bands of 85,000 incomes with a runner-up, which README.md warns of.

## 2027-01-08, at c947cd6
A second look at the same code, where the first didn't go. No new bug. The one above is still open.

### For the owner to decide
Each case exits with 0 and no warning. The numbers go on from the list above.

5. **Should a line break in a cell get a warning, since it can hide a region?** Two ditto marks in
   a column that isn't even mapped make one quoted cell, as CSV says they should. Here Cam, the
   dearest, is in neither output, and isn't counted as "No data":

       printf 'region,rent,source\nAsh,900,ONS\nBay,1000,"\nCam,2100,"\nDee,1200,VOA\n' |
         tmp/main - -p 1 -b 2 --value rent --csv

6. **Should the comparison say which columns it read, and name the lowest and highest region?** It
   names only regions that change band or round across a boundary, so these are easy to miss:
   - `Total,1900`, under rents of 900 and 1,000, gets the top band to itself. A footer such as
     `Source: ONS,` counts as "No data".
   - A code for no data, such as -666666666, gets a band labeled "Under 0" unless `--missing` names it.
   - A file headed `rent,fips` gets a legend of its county codes, with the rents as names.
7. **Should a point be refused where it may separate thousands?** With `-p 1`, rents of `1.950`,
   `2.100` and `900` get the figures 2, 2 and 900. It's the mirror of question 2.
8. **Should a name that starts with `=` get a warning?** NOTES.md says that the CSV has no spreadsheet
   escapes, and `=1+1` does come out as it went in. A spreadsheet would run it as a formula.

### README.md's time for five bands is low when there's a runner-up
It says about 11 seconds for 85,000 figures that nearly all differ. 85,000 drawn house prices, of
which 79,459 differed, took 32 s alone with `-p 1`, and 1 s with `-p 1000`.

### What was tried
- 3,000 drawn requests near the limit of 18 digits, at precisions from 1e-16 to 1e16, with values a
  hair either side of a half or a required boundary. A separate model agreed on which were too long
  and what was blamed (627), and on the list of regions that round across a boundary (323 had one).
- 200 maps of up to 1,500 regions, some with a maximum. No band changed when the rows were shuffled
  and missing values added, or when the values and the precision were scaled by a power of ten.
- About 40 ways to write the options: negative, joined, empty, repeated, cut short and with commas.
- Line numbers in refusals after blank rows, CRLF and cells of two lines. Escape codes in a cell.
- Starting it through a link, from PATH, from a moved folder, with no environment or odd Python
  settings, and beside stray Python files. File names with a dash or not in UTF-8, and 24 runs at once.
- SIGINT, SIGTERM, SIGHUP and SIGKILL during the search, which left no output and nothing running.
  A run that was suspended for 40 s then finished.
- 41 runs of 5 to 12 bands on 33,000 to 85,000 prices or incomes, some with limits, three at once.
  The slowest was 55 s, for 8 bands with a runner-up.
