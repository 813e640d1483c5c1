// A slow model of README.md's rules, which shares no code with the program. Its inputs take few
// values, so that equal prices and exact boundaries are common.

// The valuation date is 2026-06-02, and the half-weight age is a day. A weight is 60 / (1 + age).
pub table Sold  | date: Str    | days: Int | level: Int? | weight: Int {
  today         | "2026-06-02" | 0         | 120         | 60
  one_day_ago   | "2026-06-01" | 1         | 120         | 30
  two_days_ago  | "2026-05-31" | 2         | 126         | 20
  five_days_ago | "2026-05-28" | 5         | 126         | 10
  in_april      | "2026-04-04" | 59        | 110         | 1
  in_march      | "2026-03-31" | 63        | none        | 0
  tomorrow      | "2026-06-03" | -1        | none        | 0
}

// The house is in good condition.
pub table Kind | hundredths: Int? {
  fair         | 90
  good         | 105
  unlisted     | none
}

pub table Price | amount: Int {
  low           | 100
  usual         | 300
  higher        | 315
  highest       | 360
  doubled       | 600
  wild          | 900
}

pub table Paid | cell: Str | amount: Int {
  blank        | ""        | 0
  zero         | "0"       | 0
  little       | "15.0"    | 15
  much         | "60"      | 60
}

// The house has 10, at 15 each.
pub table Area | units: Int? {
  same         | 10
  smaller      | 9
  larger       | 11
  much_larger  | 14
  huge         | 30
  blank        | none
}

// The house has 0, at -1.50 each.
pub table Wear | units: Int? {
  same         | 0
  slight       | 2
  heavy        | 10
  blank        | none
}

pub data Row { sold: Sold, kind: Kind, price: Price, paid: Paid, area: Area, wear: Wear }

pub table Limit | percent: Int {
  tight         | 5
  usual         | 20
  loose         | 100
}

// Several of the prices are multiples of these, or exactly halfway between two.
pub table Step | size: Int {
  least        | 1
  odd          | 7
  small        | 30
  medium       | 40
  large        | 200
  largest      | 1_000_000
}

pub data Options {
  features: Bool = false,
  concessions: Bool = false,
  limit: Limit? = none,
  step: Step? = none,
}

pub const index_rows: List<Text> = ["2026-04,110", "2026-05,126.0", "2026-06,120"]
pub const factor_rows: List<Text> = ["fair,0.9", "good,1.05"]
pub const feature_rows: List<Text> = ["area,10,15", "wear,0,-1.50"]

// Prices are counted in this many parts, so that every division below comes out even.
const parts = 110 * 126 * 120 * 90 * 105 * 8

pub data Answer {
  kept: List<Int>,
  quartiles: List<Int>,
  prices: Map<Int, Int> = Map(),    // of the sales that were kept, by row
  reasons: Map<Int, Text> = Map(),  // for the others that have an index and a factor, by row
}

// Returns none if the sale lacks an index, a factor or a figure.
fn amounts(row: Row, options: Options) -> List<Int>? {
  (level, factor) = (try row.sold.level, try row.kind.hundredths)
  concession = if options.concessions { row.paid.amount * parts } else { 0 }
  left = row.price.amount * parts - concession
  market = left / level * (120 - level)
  var found: List<Int> = [-concession, market, (left + market) / factor * (105 - factor)]
  if options.features {
    (area, wear) = (try row.area.units, try row.wear.units)
    found.append([(10 - area) * 15 * parts, (0 - wear) * -3 * parts / 2])
  }

  found
}

pub fn answer(rows: [Row], options: Options) -> Answer {
  var adjusted = Map<Int, Int>(), reasons = Map<Int, Text>()
  for at, row in rows {
    if row.sold.level is none or row.kind is :unlisted { continue }
    found = amounts(row, options) else {
      reasons[at] = if row.area is :blank { "no figure for area" } else { "no figure for wear" }
      continue
    }

    price = row.price.amount * parts
    gross = found.sum(amount => amount.abs())
    if price + found.sum() <= 0 {
      reasons[at] = "adjusts to zero or less"
    } else if options.limit is some(limit) and 100 * gross > limit.percent * price {
      reasons[at] = "gross adjustment {fixed(100 * gross, price, 2)}% is over {limit.percent}.00%"
    } else {
      adjusted[at] = price + found.sum()
    }
  }

  if adjusted.is_empty() { return Answer { kept: [], quartiles: [], reasons } }
  median = quantile(adjusted.values(), 2)
  spread = quantile(adjusted.values().map(price => (price - median).abs()), 2)
  for at, price in adjusted {
    distance = (price - median).abs()
    if 2 * distance <= 9 * spread or 10 * distance <= median { continue }
    allowed = money(max(9 * spread / 2, median / 10))
    side = if price > median { "above" } else { "below" }
    reasons[at] = "outlier: adjusts to {money(price)}, more than {allowed} {side} {money(median)}"
  }

  adjusted.retain((at, _) => not reasons.has(at))

  var copies = List<Int>()
  for at, price in adjusted { copies.grow_by(rows[at].sold.weight, price) }
  Answer {
    kept: adjusted.keys(),
    quartiles: [quantile(copies, 1), quantile(copies, 2), quantile(copies, 3)],
    prices: adjusted,
    reasons,
  }
}

// The report's first section, from its "Sales kept" line on.
pub fn count_lines(rows: [Row], found: Answer, options: Options, minimum: Int) -> List<Text> {
  var lines: List<Text> = ["Sales kept: {found.kept.size} of {rows.size} (minimum {minimum})"]
  if found.kept.size < minimum { return lines }

  prices = found.prices.values().sorted()
  if prices[prices.size - 1] > 2 * prices[0] {
    lines.push("Warning: the highest adjusted price kept is more than twice the lowest.")
  }

  most_adjusted =
    found.kept.sorted_by(at => (-scaled_gross(rows[at], options), found.prices[at], "s{at}"))[0]
  scaled = scaled_gross(rows[most_adjusted], options)
  if options.limit is none and 4 * scaled > common_price * parts {
    gross = fixed(scaled, common_price * parts / 100, 2)
    lines.push("Warning: the largest gross adjustment kept is {gross}%, for s{most_adjusted}.")
  }

  outliers = found.reasons.keys().filter(at => found.reasons[at].starts_with("outlier"))
  if outliers.sum(at => rows[at].sold.weight) > found.kept.sum(at => rows[at].sold.weight) {
    lines.push("Warning: the outliers would have outweighed the sales that were kept.")
  }

  lines
}

// Every price divides this.
const common_price = 12_600

// A kept sale's gross adjustment, scaled to the common price.
fn scaled_gross(row: Row, options: Options) -> Int {
  found = amounts(row, options) else panic("it was adjusted")
  found.sum(amount => amount.abs()) * (common_price / row.price.amount)
}

// The three lines of the value range, exactly as they're printed.
pub fn range_lines(found: Answer, options: Options) -> List<Text> {
  figures = found.quartiles.map(quartile => reported(quartile, found.prices.values(), options))
  width = figures.map(((figure, _)) => money(figure).size).max() else panic("there are three")
  var lines = List<Text>()
  for at, label in ["Lower quartile", "Median        ", "Upper quartile"] {
    (figure, note) = figures[at]
    lines.push("{label}  {money(figure).pad_start(width)}  {note}".trim_end())
  }

  lines
}

// Returns a figure and its note, by trying every multiple up to the first that's above the prices.
fn reported(quartile: Int, prices: [Int], options: Options) -> (Int, Text) {
  step = options.step else return (quartile, "")
  sorted = prices.sorted()
  (lowest, highest, size) = (sorted[0], sorted[sorted.size - 1], step.size * parts)
  nearest_first = List
    .filled_by(highest / size + 2, count => count * size)
    .sorted_by(multiple => ((multiple - quartile).abs(), -multiple))
  rank = nearest_first.find_where(multiple => lowest <= multiple <= highest)
    else return (quartile, "not rounded: no multiple is within the kept prices")
  if nearest_first[rank] == quartile { return (quartile, "") }
  why = if rank > 0 { ", staying within the kept prices" } else { "" }
  (nearest_first[rank], "rounded from {money(quartile)}{why}")
}

// The report's table of kept sales, with one space between cells.
pub fn kept_lines(rows: [Row], found: Answer, has_value: Bool) -> List<Text> {
  total = found.kept.sum(at => rows[at].sold.weight)
  var lines = List<Text>(), running = 0
  for at in found.kept.sorted_by(at => (found.prices[at], "s{at}")) {
    Row { sold, kind, price, .. } = rows[at]
    index_ratio = fixed(120, sold.level else panic("it was adjusted"), 4)
    condition_ratio = fixed(105, kind.hundredths else panic("it was adjusted"), 4)
    running += sold.weight
    shares = " {fixed(100 * sold.weight, total, 2)}% {fixed(100 * running, total, 2)}%"
    working = "s{at} {sold.date} {sold.days} {price.amount}.00 {index_ratio} {condition_ratio} "
      + money(found.prices[at])
    lines.push(if has_value { working + shares } else { working })
  }

  lines
}

// The same for the grid.
pub fn grid_lines(rows: [Row], found: Answer, options: Options) -> List<Text> {
  var lines = List<Text>()
  if not options.features and not options.concessions and options.limit is none { return lines }
  for at in found.kept.sorted_by(at => (found.prices[at], "s{at}")) {
    shown = amounts(rows[at], options) else panic("it was adjusted")
    price = rows[at].price.amount * parts
    cells = shown.map(amount => with_sign(amount, parts)).join(" ")
    gross = fixed(100 * shown.sum(amount => amount.abs()), price, 2)
    lines.push("s{at} {cells} {with_sign(100 * shown.sum(), price)}% {gross}%")
  }

  lines
}

// The same for the excluded sales.
pub fn excluded_lines(rows: [Row], found: Answer) -> List<Text> {
  var lines = List<Text>()
  for at, row in rows {
    if found.kept.has(at) { continue }
    why: Text = match row.sold {
      :tomorrow => "sold after the valuation date"
      :in_march => "no index for 2026-03"
      _ if row.kind is :unlisted => `no factor for the condition "unlisted"`
      else => found.reasons[at]
    }

    lines.push("s{at} {row.sold.date} {row.price.amount}.00 {why}")
  }

  lines.sorted()
}

fn quantile(values: [Int], quarters: Int) -> Int {
  sorted = values.sorted()
  at = sorted.size * quarters / 4
  if sorted.size * quarters % 4 == 0 { (sorted[at - 1] + sorted[at]) / 2 } else { sorted[at] }
}

fn money(price: Int) -> Text { fixed(price, parts, 2) }

fn with_sign(top: Int, bottom: Int) -> Text {
  sign = if 200 * top.abs() < bottom { "" } else if top < 0 { "-" } else { "+" }
  "{sign}{fixed(top.abs(), bottom, 2)}"
}

fn fixed(top: Int, bottom: Int, places: Int) -> Text {
  scale = 10.pow(places)
  units = (2 * top * scale + bottom) / (2 * bottom)
  "{(units / scale).with_commas()}.{(units % scale).zero_pad(places)}"
}
