# comps

This command helps an appraiser value a house from comparable sales, which are recent sales of similar
homes. It adjusts each price for the market and for condition, removes outliers, and reports a value
range in which newer sales count more. If too few sales remain, it gives no value, and shows which
were excluded and why.

## Valuing a house

You supply three CSV files, and the folder example/ has one of each.

| Option | What the file holds | Its header | A row |
|-|-|-|-|
| `--sales` | The comparable sales, each with an id such as its address | `id,date,price,condition` | `14 Alder St,2026-11-20,412000,good` |
| `--index` | A market price index, for each sale's month and the valuation month | `month,index` | `2026-12,207.1` |
| `--factors` | A factor for each condition, where higher is better | `condition,factor` | `good,1.05` |

Build the program with `stet build`, which writes tmp/main. To value a house in good condition on
December 15, 2026, from at least three sales, run it from the project's folder. The command

    tmp/main --sales example/sales.csv --index example/index.csv --factors example/factors.csv \
      --date 2026-12-15 --condition good --minimum 3

prints

    Valuation date: 2026-12-15
    Condition: good
    Sales kept: 5 of 7 (minimum 3)

    Lower quartile  414,602.53
    Median          421,995.60
    Upper quartile  422,289.31

    Kept           Sold        Days       Price  x Index  x Condition    Adjusted  Weight  Running
    9 Birch Ln     2026-10-02    74  389,500.00   1.0102       1.0500  413,164.50  20.83%   20.83%
    14 Alder St    2026-11-20    25  412,000.00   1.0063       1.0000  414,602.53  25.81%   46.65%
    230 Cedar Ave  2026-08-14   123  441,000.00   1.0207       0.9375  421,995.60  17.47%   64.11%
    71 Dogwood Ct  2026-07-09   159  352,000.00   1.0283       1.1667  422,289.31  15.61%   79.72%
    5 Elm Rd       2026-09-25    81  418,000.00   1.0177       1.0000  425,394.59  20.28%  100.00%

    Excluded    Sold             Price  Why
    3 Grove Pl  2026-12-22  425,000.00  sold after the valuation date
    88 Fir Way  2026-10-30  245,000.00  outlier: adjusts to 259,885.24, more than 41,829.91 below 418,299.06

`Weight` is a sale's share of the total weight, and `Running` is the accumulated share. The value
range is the three adjusted prices at which that reaches a quarter, a half and three quarters. If the
value looks shaky, a warning appears under "Sales kept". With `--minimum 6`, the same command declines
to give a value.

Besides the three files, it takes these options. The first three are required.

| Option | Meaning |
|-|-|
| `--date YYYY-MM-DD` | The house is valued as of this date. |
| `--condition NAME` | This is the house's condition, as the factors name it. |
| `--minimum N` | A value has to rest on at least this many sales. |
| `--half-weight-age DAYS` | A sale of this age counts half as much as one on the valuation date. The default is 180, and a smaller number favors recent sales more. |
| `--features`, `--concessions`, `--max-gross` | These adjust for more, and limit the adjustments. See "The adjustment grid". |
| `--round-to STEP` | This rounds the value range. See "Rounding the value". |

The exit code says how the run ended.

| Exit code | Meaning |
|-|-|
| 0 | It gave a value. |
| 1 | Fewer sales remain than `--minimum`. The report is printed, with no value. |
| 2 | An option or a file is wrong, or the house's own month or condition isn't in the files. |
| 3 | The report couldn't be written. |

## The files

Each file is UTF-8 CSV with a header. Rows and columns may be in any order, and other columns are ignored,
even if they share a name. A column that's used can't be there twice. The error names the one that's
repeated first, reading from the left.

| Option | Columns |
|-|-|
| `--sales` | `id` (such as an address), `date` (2026-11-20), `price`, `condition` |
| `--index` | `month` (2026-11), `index` |
| `--factors` | `condition`, `factor` (higher is better) |
| `--features` | `feature`, `house`, `rate` |

The sales file also needs a column for each feature, and the one that `--concessions` names. None of
those can be `id`, `date`, `price` or `condition`, and a feature can't be the concession column.

Numbers are plain decimals above zero, of any length, such as 412000 or 1.05, with no currency sign
or commas. A quantity, a rate or a concession may also be zero, and a rate may have a leading minus.
A concession has to be below its price. A malformed row, even of a sale that would be excluded, or an
id, month, condition or feature that's listed twice, stops the run with its file and line.

Ids, conditions, features and column names are compared without regard to case, extra spaces or
invisible characters. Only the id says whether two rows are one sale. So two sales of one house need
different ids, and "1 Elm St" and "1 Elm Street" both count, even with the same date and price.

A file needs no final line break, so a number that's cut short is read as it stands.

A quoted cell may run over several lines. But a lone `"` that's typed as a ditto mark opens such a
cell too, and would swallow a row. So a cell is refused if it isn't blank, holds a line break, and
begins, after any spaces, with a comma or a line break. That goes for every column of all the
files, headers included. A blank cell with a line break is refused only if the row's cells that
begin with a comma hold enough commas for a whole row, which is how ditto marks at the end of one
line and the start of the next can hide a sale. Other stray quotes that pair up are read as CSV reads
them, so `"big` in one row and `6 ft"` in the next make one cell of all that's between them (see
"Limits").

## The method

Concessions, features and the gross limit play a part only if you give their options. "The adjustment
grid" explains those, and what a sale's gross adjustment is.

1. **Adjust.** The adjusted price is the price plus these amounts:
   - Concession: taken off the price.
   - Market: the change from multiplying what's left by the valuation month's index over the sale
     month's.
   - Condition: the change from multiplying that by the house's factor over the sale's.
   - Each feature: (the house's quantity − the sale's) × the rate, unscaled.

   A sale is excluded and listed for the first of these, and plays no part in the later steps: it's
   after the valuation date; its month isn't in the files; its condition isn't; a feature's cell is
   blank, where the first by name is given; it adjusts to zero or less; or its exact gross adjustment
   is over `--max-gross`. Exactly the limit passes.
2. **Remove outliers.** Take the plain median of the adjusted prices, and the median of their
   distances from it. A price is an outlier if it's further from the median than both 4.5 times that
   distance (about three standard deviations) and 10% of the median. The test runs once and ignores
   age. It needs three prices to find an outlier.
3. **Check the minimum** against the sales that remain. A sale of any age counts toward it, and it may
   be as low as 1.
4. **Weight.** A sale weighs H / (H + its age in days). H is `--half-weight-age`, 180 by default, so
   a sale counts half at 180 days and a third at 360. No sale is too old to count.
5. **Find the quartiles.** From the lowest price up, each is the price at which accumulated weight
   reaches a quarter, a half or three quarters of the total. If the weight lands exactly there, it's
   the midpoint of that price and the next.
6. **Warn of a shaky value.** Warnings appear only when there's a value, and change nothing else. They
   come directly under "Sales kept", one to a line, in this order:

       Warning: the highest adjusted price kept is more than twice the lowest.
       Warning: the largest gross adjustment kept is 37.44%, for C.
       Warning: the outliers would have outweighed the sales that were kept.

   - **A wide range.** If half of the prices are mistyped, no outlier test can tell which half. Exactly
     twice gives no warning.
   - **A large gross** may come from a 0 for an unknown area, or a slip in the index. You're warned if
     you haven't given `--max-gross`, and a kept sale's exact gross adjustment is over 25%, whether or
     not the grid is shown. Exactly 25% gives no warning. It names the sale with the largest exact
     gross, and of equals, the first in the Kept table.
   - **Heavy outliers.** Step 2 ignores age, so old sales can outvote recent ones. You're warned if the
     outliers, weighed as in step 4, together weigh more than the kept sales. Exactly equal weight
     gives no warning, and sales that step 1 excluded play no part.

All of this is done in exact fractions. Numbers are rounded only to be printed, with a half going up,
so a running share that's shown as 50.00% may be just off the boundary, and a gross that's shown as
25.00% may be over a limit of 25. An amount or a net is rounded by its size and then gets its sign,
unless it has rounded to zero.

## The adjustment grid

Three options let you adjust for features and concessions, and exclude a sale that needs too much
adjusting. They work alone or together. With any of them, the report shows each kept sale's amounts.

| Option | Meaning |
|-|-|
| `--features PATH` | This file lists the features. Its row `area,1850,85` says that your house has 1850, that each unit is worth 85 today, and that the sales file has a column `area`. |
| `--concessions COLUMN` | This sales column holds what the seller gave back. Zero or blank means none. |
| `--max-gross PERCENT` | A sale is excluded if its gross adjustment is over this, such as 25. |

The example's sales have such columns, so

    tmp/main --sales example/sales.csv --index example/index.csv --factors example/factors.csv \
      --date 2026-12-15 --condition good --minimum 3 \
      --features example/features.csv --concessions "seller paid" --max-gross 25

prints

    Valuation date: 2026-12-15
    Condition: good
    Sales kept: 4 of 7 (minimum 3)

    Lower quartile  418,600.37
    Median          418,852.53
    Upper quartile  418,852.53

    Kept           Sold        Days       Price  x Index  x Condition    Adjusted  Weight  Running
    230 Cedar Ave  2026-08-14   123  441,000.00   1.0207       0.9375  405,395.60  20.70%   20.70%
    5 Elm Rd       2026-09-25    81  418,000.00   1.0177       1.0000  418,600.37  24.03%   44.72%
    14 Alder St    2026-11-20    25  412,000.00   1.0063       1.0000  418,852.53  30.59%   75.31%
    9 Birch Ln     2026-10-02    74  389,500.00   1.0102       1.0500  423,449.96  24.69%  100.00%

    Grid           Concession     Market   Condition        area      baths     garage     Net   Gross
    230 Cedar Ave        0.00  +9,128.63  -28,133.04  -13,600.00  -3,000.00       0.00  -8.07%  12.21%
    5 Elm Rd        -2,500.00  +7,350.37        0.00   -4,250.00       0.00       0.00  +0.14%   3.37%
    14 Alder St          0.00  +2,602.53        0.00   +4,250.00       0.00       0.00  +1.66%   1.66%
    9 Birch Ln      -6,000.00  +3,928.54  +19,371.43   +7,650.00       0.00  +9,000.00  +8.72%  11.80%

    Feature  House  Rate
    area      1850    85
    baths        2  6000
    garage       2  9000

    Excluded       Sold             Price  Why
    3 Grove Pl     2026-12-22  425,000.00  sold after the valuation date
    71 Dogwood Ct  2026-07-09  352,000.00  gross adjustment 37.17% is over 25.00%
    88 Fir Way     2026-10-30  245,000.00  no figure for area

Take 9 Birch Ln, which sold for 389,500 and has an area of 1760, two baths and one garage space.

| Step | Working | Amount |
|-|-|-:|
| Concession | the seller gave back 6,000, which leaves 383,500 | -6,000.00 |
| Market | 383,500 × 207.1 / 205.0 is 387,428.54 | +3,928.54 |
| Condition | that × 1.05 / 1.00 is 406,799.96 | +19,371.43 |
| area | (1850 − 1760) × 85 | +7,650.00 |
| baths | (2 − 2) × 6,000 | 0.00 |
| garage | (2 − 1) × 9,000 | +9,000.00 |

The amounts come to +33,949.96, so it adjusts to 423,449.96. `Net` is that sum, and `Gross` is the sum
of their sizes, 45,949.96, each as a percentage of the full 389,500. Every amount is rounded on its
own, so the printed ones may not add up to the cent, as here.

## Rounding the value

`--round-to STEP` gives the three figures of the value range as the nearest multiples of STEP, which is
a whole number from 1 to 1000000. Exactly halfway goes up. It works with all of the other options,
changes only those three lines, and has no effect when there's no value. With `--round-to 1000`, the
first example has

    Lower quartile  415,000.00  rounded from 414,602.53
    Median          422,000.00  rounded from 421,995.60
    Upper quartile  422,000.00  rounded from 422,289.31

A figure that was changed has a note of its quartile, so that you can trace it to the Kept table. One
that's already a multiple has none. Both go by the exact quartile, and not by its cents, so with a step
of 1000, 300,499.996 is shown as `300,000.00  rounded from 300,500.00`, and 307,999.996 as
`308,000.00  rounded from 308,000.00`.

**A figure is never rounded to outside the kept sales' adjusted prices.** It goes to the nearest
multiple that's within those exact prices, ends included. If that isn't the one that plain rounding
gives, the note says so. The example's lowest price is 413,164.50, which rules out 410,000. So with
`--round-to 10000`, it has

    Lower quartile  420,000.00  rounded from 414,602.53, staying within the kept prices
    Median          420,000.00  rounded from 421,995.60
    Upper quartile  420,000.00  rounded from 422,289.31

If no multiple at all is within those prices, the three figures stay as they were. With
`--round-to 100000`, it has

    Lower quartile  414,602.53  not rounded: no multiple is within the kept prices
    Median          421,995.60  not rounded: no multiple is within the kept prices
    Upper quartile  422,289.31  not rounded: no multiple is within the kept prices

## Limits

- Stray quotes that pair up, such as `" plus pool` above `"`, or `"""` in two rows, can still lose a
  sale. Check that the total on the "Sales kept" line is the number of sales that you supplied.
- When most prices are mistyped, the right ones may be removed as outliers.
- An unquoted `6,000` is two cells, and is read as 6 if the row still fits the header.
- Case is ignored by Unicode's standard rule, which doesn't pair Turkish ı with I, or İ with i.
- A wrong figure that leaves the gross at 25% or less can go unflagged.

## What's proved and what's tested

The proofs cover the calculation. They start from the rows and options as they were read, and end
with the numbers that go into the report. Reading the files and laying out the report are only tested.
The steps below are those of "The method".

Proved, whenever the calculation finishes:
- **Your input is used.** The calculation gets every row that was read, and your date, condition,
  minimum, half-weight age and gross limit. Its answer and your `--round-to` go to the report.
- **The minimum.** There's a value exactly when at least your minimum number of sales were kept.
- **Exclusions.** Every sale is either kept or excluded, once. Step 1 excludes a sale exactly when it
  has one of the six faults listed there, and gives the first as the reason. So no kept sale lacks a
  figure, adjusts to zero or less, or is over your gross limit.
- **Adjustments.** A kept sale's two ratios, its grid amounts and its adjusted price are exactly those
  of step 1. Before rounding, its price and those amounts add up to its adjusted price. Net is their
  sum and gross is the sum of their sizes, both as percentages of the full price.
- **Features that match.** If every sale matches your house in every feature, and you set no gross
  limit, the features don't change the value, the warnings or which sales are kept. A matching sale
  with no concession adjusts to just its price times the two ratios.
- **Outliers.** Of the sales that pass step 1, exactly those beyond step 2's distance from the median
  are removed. Each has that distance and median as its reason. At least half are kept.
- **Weights.** They're exactly those of step 4, with ages in calendar days. A newer sale always weighs
  more than an older one, and two of one day weigh the same.
- **Quartiles.** They're exactly those of step 5, midpoints included. They're in order, and within the
  kept sales' adjusted prices.
- **`--round-to`.** If any multiple of your step is within the kept sales' adjusted prices, all three
  figures are multiples. Each is the nearest such multiple to its exact quartile, and of two that are
  as near, the higher. If there's none, all three stay as they were. Either way they're in order, and
  within those prices. Which note a figure gets, if any, is as "Rounding the value" says, and a
  "rounded from" note holds the exact quartile.
- **The warnings.** The report is told to give each of the three exactly when there's a value, and its
  rule in step 6 holds. For a large gross, it's given the sale that the rule names, with that sale's
  exact gross.
- **The order of rows.** Reordering the sales, the index or the factors can't change which sales are
  kept, their adjusted prices, why the others are excluded, the value or the warnings.

Proved of a single number:
- A number in a file, or for `--max-gross`, is read only if it's a plain decimal, and then with its
  exact value. That includes a rate, with its minus.
- A price, a ratio or a percentage is printed as the nearest number with the places shown, with a half
  going up. Equal values print alike, and rounding never swaps the order of two. This leaves out the
  grid's amounts and its Net, which are printed with a sign.

Checked on every run: that the prices really are in order after they're sorted. The proofs about
outliers and quartiles rest on that check. All of the proofs rely on Stet's own libraries doing what
they claim.

Only tested:
- **Reading the options and the files.** That covers finding every row and each of its cells, reading
  dates and whole-number options, and matching names without regard to case, spacing or invisible
  characters. It also covers refusing bad input, such as ditto marks or a repeated id. So it's only
  tested that no sale is lost in reading, or counts twice.
- **Putting the features in name order.** So it's only tested that the order of their rows changes
  nothing, and that a sale which lacks several figures is shown with the first by name.
- **The report and the exit codes.** That covers putting each number in its place, working out the
  weights' percentages, printing amounts with a sign, the wording and the order of the lines. So it's
  only tested that:
  - each warning is printed when it should be, in its place, and changes no other line
  - each line of the value range is given its own quartile, and prints its amount and its note
  - `--round-to` changes no other line
  - the whole text is the same for any order of rows.

The tests compare the value range, the warnings and every cell of the report's tables with a separate
model, on shuffled rows, with and without the grid's options and a step. They try every placing of
ditto marks in two neighboring sales of seven columns. They also run the examples above, and 100,000
sales, which take one or two seconds, and a little more with the grid.

## The code

A run goes from src/main.stet through inputs.stet, which reads the files into the types of
records.stet, then valuation.stet, which follows the method, and last report.stet. Each step of the
method has a module of its own, and longer lemmas are in the proofs/ folder beside it. A module's tests
are next to it, and those of the whole command are in src/main.tests and src/command/.

Check a change with `stet prove --thorough`, and then `stet test --thorough --scripts`.
