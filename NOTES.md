# Notes

## Open questions
None.

## Rules that must always hold
1. I never get a value from fewer sales than my minimum, and I always get one from that many.
2. Every sale that I supply is either used or shown as excluded, with the true reason. An excluded
   sale is never weighted, and none counts twice. No value rests on a sale that's over my gross
   limit, or that lacks a figure for one of my features.
3. A sale's price, less any concession, is scaled by exactly the index change since the sale and the
   ratio of my house's condition factor to the sale's. The amounts for features are added afterward,
   unscaled. I'm shown those two ratios and the amounts that README.md describes, and before rounding,
   the price and those amounts add up to exactly the adjusted price.
4. With no concessions and no limit, a house that matches every sale in every feature gets the value
   that it gets with no features.
5. Every sale that isn't excluded for another reason meets the same outlier fence, which is the one
   in README.md and is set from those sales alone. It never removes more than half of them.
6. A newer sale always counts more than an older one, and two of one day count the same. The weights
   follow the sales' true ages and my half-weight age.
7. Each quartile is the price at which accumulated weight reaches its share. If the weight lands
   exactly on the boundary, it's the midpoint of the two neighboring prices.
8. My numbers are read exactly, and are rounded only to be printed, to the nearest. So rounding never
   decides a quartile, an exclusion or a warning.
9. The value range never runs backward, or outside the kept sales' exact adjusted prices. My step
   takes each exact quartile to the nearest multiple that's within those prices, ends included, and of
   two that are as near, to the higher. If no multiple is within them, all three stay as they were.
10. Every line that my step changed shows the quartile that it came from, and says so if the kept
    prices ruled out plain rounding. If no multiple is within them, each line says that. A quartile
    that's already a multiple has no note. The step changes nothing but those three lines.
11. Each warning appears exactly when there's a value and its rule in README.md holds, and changes
    nothing else.
12. Neither the order of the rows in my files nor the names of the columns that the run doesn't use
    ever change the report.
13. In a file whose only stray quotes are lone ditto marks, they never make a sale vanish, or give it
    another sale's figures.

## Other rules
- Where names are compared, spaces around one are ignored, and any run of spaces inside one counts as
  a single space. Conditions and features are printed as they're compared, so "Sehr  GROß" is
  "sehr gross".
- Name order is by the Unicode code points of the names as they're printed, so "bath 10" comes before
  "bath 2", and "zone" before "étage".
- Blank rows are skipped, wherever they are and however many cells they have. A blank cell in a
  needed column is an error, except for a sale's concession or its figure for a feature. A cell is
  blank if it has only spaces and invisible characters.
- A blank name for `--concessions` is an error, even if the sales file has a column with no name.
- A features file with a header and no rows is allowed. The grid is then shown with no features.
- House and Rate are shown as typed, but without the spaces around them.
- In the rule on ditto marks, any space or invisible character counts as a space, and a CR by itself
  counts as a line break. Quotes that don't make valid CSV are reported as a CSV error.
- Kept sales are listed by adjusted price and then by id, and excluded ones by id.
- The step is read as `--minimum` is, so "+500" and "0500" are 500, and "500.0" is an error. A bad
  step is an error even when there would be no value.
- An option that's given twice is an error.
- Control characters in ids, conditions and features are replaced when they're printed.
