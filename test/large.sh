#!/bin/sh
# Values a house from 100,000 sales over ten years. Each has a twin from the same day in a dearer
# group, so the weight lands exactly on the half, with weights that are thousands of bits long.
set -e

awk 'BEGIN {
  print "month,index" > "index.csv"
  for (m = 0; m < 120; m++) printf "%d-%02d,%d\n", 2017 + int(m / 12), m % 12 + 1, 100 + m > "index.csv"

  print "id,date,price,condition"
  for (i = 0; i < 50000; i++) {
    m = i % 120
    date = sprintf("%d-%02d-%02d", 2017 + int(m / 12), m % 12 + 1, int(i / 120) % 28 + 1)
    printf "low%d,%s,%d,good\n", i, date, (100 + m) * (2000 - i % 101)
    printf "high%d,%s,%d,good\n", i, date, (100 + m) * (2101 + i % 101)
  }
}' > sales.csv
printf 'condition,factor\ngood,1.05\n' > factors.csv

"$PROGRAM" --sales sales.csv --index index.csv --factors factors.csv \
  --date 2026-12-31 --condition good --minimum 100000 > out

# The neighbors are 2000 and 2101 times the last index level, which is 219.
grep -qx 'Median  *449,059.50' out || { head out; exit 1; }

# The first month's sales all have the largest gross. Four share the lowest price, so the id decides.
gross_warning='Warning: the largest gross adjustment kept is 119.00%, for low10200.'
[ "$(grep Warning out)" = "$gross_warning" ] || { head out; exit 1; }

"$PROGRAM" --sales sales.csv --index index.csv --factors factors.csv \
  --date 2026-12-31 --condition good --minimum 100000 --round-to 1 > rounded

# That's exactly halfway between two whole numbers. Only lines 6 to 8 may change.
grep -qx 'Median  *449,060.00  rounded from 449,059.50' rounded || { head rounded; exit 1; }
[ "$(sed 6,8d rounded | cksum)" = "$(sed 6,8d out | cksum)" ] || { echo 'other lines changed'; exit 1; }

# The same sales, each dearer by a concession. An area and an age cancel out in its adjusted price.
awk -F, 'NR == 1 { print $0 ",paid,area,age"; next }
  { printf "%s,%s,%d.25,%s,%d.25,%d,%d\n", $1, $2, $3 + NR % 900, $4, NR % 900, 1850 + 4 * (NR % 30), 20 + NR % 30 }
' sales.csv > measured.csv
printf 'feature,house,rate\narea,1850,85.5\nage,20,-342\n' > features.csv

"$PROGRAM" --sales measured.csv --index index.csv --factors factors.csv \
  --date 2026-12-31 --condition good --minimum 100000 \
  --features features.csv --concessions paid --max-gross 200 > out

grep -qx 'Median  *449,059.50' out || { head out; exit 1; }
[ "$(sed -n '/^Grid/,/^$/p' out | grep -c '%$')" = 100000 ] || { echo 'the grid lacks rows'; exit 1; }

# Ten times the price makes outliers of the last two years' sales, which have about 53% of the weight.
awk -F, -v OFS=, '$2 ~ /^202[56]/ { $3 *= 10 } { print }' sales.csv > slipped.csv

"$PROGRAM" --sales slipped.csv --index index.csv --factors factors.csv \
  --date 2026-12-31 --condition good --minimum 80000 > out

grep -q '^Warning: the outliers would have outweighed' out || { head out; exit 1; }
