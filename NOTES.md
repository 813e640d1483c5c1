# Notes

## Open questions
- **May the rule on ditto marks refuse one kind of blank cell?** The owner's rule lets every blank
  cell through. But a mark that ends one line and a mark that starts the next enclose a blank cell,
  and with more marks in those two rows, a sale can still vanish. Rules 2 and 10 come first, so such
  a row is refused, as README.md says. Any other blank cell with a line break is read.

## Rules that must always hold
1. I never get a value from fewer sales than my minimum, and I always get one from that many.
2. Every sale that I supply is either used or shown as excluded, with the true reason. An excluded
   sale is never weighted, and none counts twice.
3. A sale's price is scaled by exactly the index change since the sale and the ratio of my house's
   condition factor to the sale's. The ratios that I'm shown are those two.
4. A newer sale always counts more than an older one, and two of one day count the same. The weights
   follow the sales' true ages and my half-weight age.
5. Each quartile is the price at which accumulated weight reaches its share. If the weight lands
   exactly on the boundary, it's the midpoint of the two neighboring prices, and rounding never
   decides that.
6. The order of the rows in my files never changes the answer.
7. The value range never runs backward, or outside the prices of the sales that were used.
8. Every adjusted sale meets the same outlier fence, which is the one in README.md. It never removes
   more than half of them.
9. My numbers are read exactly, and are rounded only to be printed, to the nearest.
10. A lone quote typed as a ditto mark never makes a sale vanish, or gives it another sale's figures.
11. The names of the columns that the run doesn't use never change the report.
12. I'm warned exactly when my value rests on prices more than a factor of two apart, and the warning
    changes nothing else.

## Other rules
- Ids, conditions and column names are compared without regard to case, surrounding spaces or
  invisible characters, and any run of spaces inside one counts as a single space. Conditions are
  printed as they're compared, so "Sehr  GROß" is "sehr gross". Two sales of one house need
  different ids.
- Blank rows are skipped, wherever they are and however many cells they have. A blank cell in a
  needed column is an error. A cell is blank if it has only spaces and invisible characters.
- In the rule on ditto marks, any space or invisible character counts as a space, and a CR by itself
  counts as a line break. Quotes that don't make valid CSV are reported as a CSV error. A header's
  cells follow the rule too, even in an unused column, since a mark there could swallow a sale.
- Kept sales are listed by adjusted price and then by id, and excluded ones by id.
- A sale with several faults is shown with the first of these: its date, its month, its condition.
- An option that's given twice is an error.
- Control characters in ids and conditions are replaced when they're printed.
