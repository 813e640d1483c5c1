# Notes

## Open questions
- **Should a sale that can't be adjusted stop the run?** The brief only speaks of excluding
  outliers. A sale whose month isn't in the index, or whose condition isn't in the table, is
  excluded and listed with that reason. Nothing is guessed for it.
- **May a sale after the valuation date be used?** It's excluded and listed, since the market
  couldn't have known of it on that date.

## Rules that must always hold
1. I never get a value from fewer sales than my minimum, and I always get one from that many.
2. Every sale that I supply is either used or shown as excluded, with the true reason. An excluded
   sale is never weighted, and none counts twice.
3. A sale's price is scaled by exactly the index change since the sale and the ratio of my house's
   condition factor to the sale's. The ratios that I'm shown are those two.
4. A newer sale always counts more than an older one, and two of one day count the same. The weights
   follow the sales' true ages and my half-weight age.
5. Each quartile is the price at which accumulated weight reaches its share. If the weight lands
   exactly on the boundary, it's the midpoint of the two neighboring prices, and rounding never
   decides that.
6. The order of the rows in my files never changes the answer.
7. The value range never runs backward, or outside the prices of the sales that were used.
8. Every adjusted sale meets the same outlier fence, which is the one in README.md. It never removes
   more than half of them.
9. My numbers are read exactly, and are rounded only to be printed, to the nearest.

## Other rules
- Ids, conditions and column names are compared without regard to case, surrounding spaces or
  invisible characters, and any run of spaces inside one counts as a single space. Conditions are
  printed as they're compared, so "Sehr  GROß" is "sehr gross". Two sales of one house need
  different ids.
- Blank rows are skipped, wherever they are and however many cells they have. A blank cell in a
  needed column is an error, and so are two columns with one name. A cell is blank if it has only
  spaces and invisible characters.
- Kept sales are listed by adjusted price and then by id, and excluded ones by id.
- A sale with several faults is shown with the first of these: its date, its month, its condition.
- An option that's given twice is an error.
- Control characters in ids and conditions are replaced when they're printed.
