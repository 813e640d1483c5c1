# Reviews

## 2027-01-06, at 7c4a97e

**No bug was found.** Four gaps that README.md or NOTES.md already names could hurt a user, and are
listed below for the owner.

### What was tried
- 10,000 random cases against a new exact model, comparing every cell of the report and the exit code.
  They had shuffled rows and columns and every mix of options. 1,588 had weight exactly on a boundary,
  452 had a quartile halfway between two multiples, and 297 had a price on the outlier fence. All
  agreed, and so did the 24 given cases.
- 60,000 files with lone ditto marks among real quoted cells, in two to five rows. Each was refused, or
  read with every sale at its own price.
- The edges of numbers, dates and options. Byte-order marks, line endings, other encodings, control
  characters, and names that read alike. Empty, doubled, swapped and cut files, links, pipes, the
  report as input, and a full disk.
- Size: 100,000 sales take 2 s, a million take 21 s and 2.7 GB, and 20,000 with 40 features take 3 s.
  The worst was far-fetched: 100,000 sales over a century, with `--half-weight-age 7000000`, take 21 s
  and 8 GB.

### For the owner to decide
Worst first. Each exits with 0 and gives no warning. Where only sales are given, the run had
`--date 2026-12-15 --condition good`, and files that cover that month and condition.

1. **`--round-to` often leaves two of the three figures unrounded, and doesn't say so.** This is the
   open question in NOTES.md. Take three good sales of 2026-12-01, at 401250.75, 415600 and 428700.40,
   with `--minimum 3 --round-to 1000`. The ticket asks for 401,000.00, 416,000.00 and 429,000.00. The
   program prints

       Lower quartile  401,250.75
       Median          416,000.00  rounded from 415,600.00
       Upper quartile  428,700.40

   So the cents still go to the client. With random sales from 400,000 to 440,000, the example's index
   and that step, a figure was left unrounded in 81% of runs with three sales, 49% with four and 8%
   with five. Should the step win over rule 7? If not, should the line say why it wasn't rounded?

2. **A ditto mark with words after it still loses a sale.** With `--minimum 3` and

       id,notes,date,price,condition
       A,corner lot,2026-12-01,300000,good
       B," plus pool,2026-12-01,305000,good
       C,",2026-12-01,330000,good
       D,pool,2026-12-01,320000,good

   the report says "Sales kept: 3 of 3". C is nowhere, B is shown at C's price, and the median is
   320,000.00, where the four sales give 312,500.00. An unclosed `"as is` above a ditto mark loses a
   sale too. README.md allows this, as stray quotes that pair up. But C's mark is a lone ditto mark,
   so rule 10 in NOTES.md promises more than the program does. Should this file be refused, or the
   rule narrowed?

3. **An index that's cut short scales the whole value.** Drop the last four bytes of
   example/index.csv, so that it ends `2026-12,20`. README.md's first example then has a median of
   40,752.83 in place of 421,995.60. The only hint is an `x Index` of about 0.1. You've ruled that a
   cut number is read as it stands. Should an index ratio so far from 1 get a warning?

4. **When most prices are mistyped, the right one is thrown out and there's no warning.** Three good
   sales of 2026-12-01, at 3000000, 3100000 and 305000, with `--minimum 2`, give a median of
   3,050,000.00. The 305,000 is listed as an outlier, and the warning looks only at kept prices, as you
   asked. Should it also cover an outlier that's so far off?

The other named gaps behave as you've ruled: "1 Elm St" and "1 Elm Street" count as two sales, a sale
from 1990 can make up the minimum, and 310,000 beside a mistyped 610,000 goes unflagged.

## 2027-01-06, at ba0144c

A second look at the same code, where the first review didn't go. **No bug was found.** Five more gaps
are listed below for the owner.

### What was tried
- 600 cases against a new exact model, with up to 1,100 sales, many tied prices, ids that share a long
  prefix, a leap day, and numbers of 200 places that are a hair from rounding the other way. Every cell
  and the order of every table agreed.
- 5,000 properly quoted exports, whose remarks held quotes, line breaks, headers and whole rows of
  sales. Half had a bad price planted, and each error named the right line. The rest were read in full.
- 14,616 letters that have another case or a decomposed form, as conditions. All matched their other
  forms but the Turkish ı (gap 9). Features named `net` or `market`, and option values such as `none`
  or `--help`.
- A sales file replaced during 100 runs, which each saw one whole version. Odd file names. Output that
  was closed, read-only, stalled, non-blocking or a terminal.
- Speed by shape: 100,000 equal, sorted or reversed prices take under 1 s, and so does an export of
  20,000 rows and 500 columns. With figures of 16 places, 5,000 sales with 30 features take 6 s. The
  worst was far-fetched: 1,000 such sales with 300 features take 45 s.

### For the owner to decide
Worst first, and numbered on from the list above. Each exits with 0 and gives no warning. The runs had
`--date 2026-12-15 --condition good --minimum 3`, and good sales of 2026-12-01, unless it says otherwise.

5. **Old sales can outvote every recent one.** README.md says that the outlier test ignores age. Take
   four sales of 2016-12-01, at 148000, 149000, 150000 and 151000, with an index that has gone from 100
   to 200, and three recent ones, at 345000, 350000 and 355000. The recent three would carry 94% of the
   weight, but all are listed as outliers. The median is 299,000.00, from ten-year-old sales alone.
   Should it warn when the outliers would have carried most of the weight?

6. **A 0 that means "unknown" is taken as the true figure.** You've allowed zero, as a garage needs,
   but exports also write it for a missing area. With the feature `area,1850,85`, take sales at 400000
   and 440000 with an area of 1850, and one at 420000 with 0. That one gains 157,250.00 and is kept, so
   the upper quartile is 577,250.00. With a blank cell, or `--max-gross 25`, the program declines.
   Should so large a gross adjustment get a warning when you've set no limit?

7. **Three ditto marks in a cell, one for each word, lose a sale.** This is gap 2 by another road, and
   README.md allows it in the same way. With

       id,notes,date,price,condition
       A,big corner lot,2026-12-01,300000,good
       B,""",2026-12-01,305000,good
       C,""",2026-12-01,330000,good
       D,pool,2026-12-01,320000,good

   the report says "Sales kept: 3 of 3", C is nowhere, and B is shown at C's price. The median is
   320,000.00, where the four sales give 312,500.00. Should this file be refused?

8. **A thousands comma gets through when the row leaves off its last cell.** Under the header
   `id,date,price,condition,paid,notes`, the typed row `A,2026-12-01,412000,good,6,000` is valid CSV,
   with a concession of 6 and a note of 000. With `--concessions paid --minimum 1`, the value is
   411,994.00 in place of 406,000.00. A price in that place is cut the same way. The tables do show the
   number that was read. Should README.md warn of this?

9. **Turkish names don't match their capitals.** NOTES.md says that case is ignored. But the ids
   `IŞIK SK 5` and `Işık Sk 5` count as two sales, and make up `--minimum 2`. And a sale in the
   condition `İyi` is excluded for having no factor, when the factors list `iyi`. That's Unicode's
   standard way of ignoring case, so I haven't called it a bug. Does it matter for your addresses?

Also seen, but with the warning: a sale for 1 is kept beside 300,000 and 370,000, and is the lower
quartile. When prices are that spread out, the outlier fence reaches below zero.
