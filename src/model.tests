// A slow model of README.md's rules, which shares no code with the program. Its inputs take few
// values, so that equal prices and exact boundaries are common.

// The valuation date is 2026-06-02, and the half-weight age is a day. A weight is 60 / (1 + age).
pub table Sold  | date: Str    | level: Int? | weight: Int {
  today         | "2026-06-02" | 120         | 60
  one_day_ago   | "2026-06-01" | 120         | 30
  two_days_ago  | "2026-05-31" | 126         | 20
  five_days_ago | "2026-05-28" | 126         | 10
  in_april      | "2026-04-04" | 110         | 1
  in_march      | "2026-03-31" | none        | 0
  tomorrow      | "2026-06-03" | none        | 0
}

// The house is in good condition.
pub table Kind | hundredths: Int? {
  fair         | 90
  good         | 105
  unlisted     | none
}

pub table Price | amount: Int {
  low           | 100
  usual         | 300
  higher        | 315
  highest       | 360
  wild          | 900
}

pub data Row { sold: Sold, kind: Kind, price: Price }

pub const index_rows: List<Text> = ["2026-04,110", "2026-05,126.0", "2026-06,120"]
pub const factor_rows: List<Text> = ["fair,0.9", "good,1.05"]

// Prices are counted in this many parts, so that every division below comes out even.
const parts = 110 * 126 * 120 * 90 * 105 * 8

pub data Answer { kept: List<Int>, quartiles: List<Text> }

pub fn answer(rows: [Row]) -> Answer {
  var adjusted = Map<Int, Int>()
  for at, row in rows {
    if row.sold.level is some(level) and row.kind.hundredths is some(factor) {
      adjusted[at] = row.price.amount * parts / level * 120 / factor * 105
    }
  }

  if adjusted.is_empty() { return Answer { kept: [], quartiles: [] } }
  median = quantile(adjusted.values(), 2)
  spread = quantile(adjusted.values().map(price => (price - median).abs()), 2)
  adjusted.retain((_, price) => {
    distance = (price - median).abs()
    2 * distance <= 9 * spread or 10 * distance <= median
  })

  var copies = List<Int>()
  for at, price in adjusted { copies.grow_by(rows[at].sold.weight, price) }
  Answer {
    kept: adjusted.keys(),
    quartiles: [money(quantile(copies, 1)), money(quantile(copies, 2)), money(quantile(copies, 3))],
  }
}

fn quantile(values: [Int], quarters: Int) -> Int {
  sorted = values.sorted()
  at = sorted.size * quarters / 4
  if sorted.size * quarters % 4 == 0 { (sorted[at - 1] + sorted[at]) / 2 } else { sorted[at] }
}

fn money(price: Int) -> Text {
  cents = (price * 100 + parts / 2) / parts
  "{(cents / 100).with_commas()}.{(cents % 100).zero_pad(2)}"
}
