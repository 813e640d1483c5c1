# Notes

## Open questions
None.

## Rules that must always hold
1. I never get a value from fewer sales than my minimum, and I always get one from that many.
2. Every sale that I supply is either used or shown as excluded, with the true reason. An excluded
   sale is never weighted, and none counts twice.
3. A sale's price, less any concession, is scaled by exactly the index change since the sale and the
   ratio of my house's condition factor to the sale's. The ratios that I'm shown are those two. The
   amounts for features are added afterward, unscaled.
4. A newer sale always counts more than an older one, and two of one day count the same. The weights
   follow the sales' true ages and my half-weight age.
5. Each quartile is the price at which accumulated weight reaches its share. If the weight lands
   exactly on the boundary, it's the midpoint of the two neighboring prices, and rounding never
   decides that.
6. The order of the rows in my files never changes the answer.
7. The value range never runs backward, or outside the prices of the sales that were used. That goes
   for a range that's rounded to my step too.
8. Every sale that isn't excluded for another reason meets the same outlier fence, which is the one
   in README.md and is set from those sales alone. It never removes more than half of them.
9. My numbers are read exactly, and are rounded only to be printed, to the nearest.
10. In a file whose only stray quotes are lone ditto marks, they never make a sale vanish, or give it
    another sale's figures.
11. The names of the columns that the run doesn't use never change the report.
12. Each warning appears exactly when there's a value and its rule holds, and changes nothing else.
    - The kept prices are more than a factor of two apart.
    - I gave no gross limit, and a kept sale's exact gross adjustment is over 25%. It names the sale
      with the largest, and of equals, the first in the Kept table.
    - The outliers, weighed by age as if they'd been kept, together weigh more than the kept sales.
      That's compared exactly, and sales that were excluded for other reasons play no part.
13. A kept sale's price and its grid amounts add up to exactly its adjusted price, before rounding,
    and each amount is the one that README.md describes.
14. No value rests on a sale that's over my gross limit, or that lacks a figure for one of my
    features.
15. With no concessions and no limit, a house that matches every sale in every feature gets the value
    that it gets with no features.
16. A figure is rounded to my step once, from the exact quartile, and never from its printed cents.
    It's the nearest multiple that's within the kept sales' exact adjusted prices, ends included, and
    of two that are as near, the higher. So if any multiple is within them, all three figures are
    multiples. If none is, all three stay as they were.
17. Every figure that my step changed shows the quartile that it came from, and says so if the kept
    prices ruled out plain rounding. If no multiple is within them, each figure says that. A quartile
    that's already a multiple has no note.
18. The step changes nothing but the three lines of the value range: not the sales that are kept, the
    tables, the warnings or the exit code.

## Other rules
- Ids, conditions, features and column names are compared without regard to case, surrounding spaces
  or invisible characters, and any run of spaces inside one counts as a single space. Conditions and
  features are printed as they're compared, so "Sehr  GROß" is "sehr gross". Two sales of one house
  need different ids. README.md's "Limits" has the exception for Turkish letters.
- Name order is by the Unicode code points of the names as they're printed, so "bath 10" comes before
  "bath 2", and "zone" before "étage".
- Blank rows are skipped, wherever they are and however many cells they have. A blank cell in a
  needed column is an error, except for a sale's concession or its figure for a feature. A cell is
  blank if it has only spaces and invisible characters.
- A blank name for `--concessions` is an error, even if the sales file has a column with no name.
- A features file with a header and no rows is allowed. The grid is then shown with no features.
- House and Rate are shown as typed, but without the spaces around them.
- In the rule on ditto marks, any space or invisible character counts as a space, and a CR by itself
  counts as a line break. Quotes that don't make valid CSV are reported as a CSV error. A header's
  cells follow the rule too, even in an unused column, since a mark there could swallow a sale.
- Kept sales are listed by adjusted price and then by id, and excluded ones by id.
- A sale with several faults is shown with the first of these: its date, its month, its condition, a
  missing figure, an adjusted price of zero or less, its gross adjustment.
- The step is read as `--minimum` is, so "+500" and "0500" are 500, and "500.0" is an error. A bad
  step is an error even when there would be no value.
- An option that's given twice is an error.
- Control characters in ids, conditions and features are replaced when they're printed.
