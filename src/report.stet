// Puts an appraisal into words and tables. Numbers are only ever rounded for this report.
import big { Nat }
import printf
import unicode
import ./adjustment { Obstacle }
import ./comparables { Comparable }
import ./exclusions { Exclusion, Reason }
import ./fraction { Fraction }
import ./quartiles
import ./recency
import ./records { Feature, House, Policy }
import ./rounding { Rounded, Step }
import ./valuation { Appraisal, Estimate }
import ./warnings { Warnings }

pub fn render(
  appraisal: Appraisal,
  house: House,
  policy: Policy,
  shows_grid: Bool = false,
  step: Step? = none,
) -> Text {
  var sections: List<Text> = [summary(appraisal, house, policy, step)]
  if not appraisal.kept.is_empty() {
    order = comparables.kept_order(appraisal.kept)
    sections.push(kept_table(appraisal, order, house))
    if shows_grid { sections.push(grid_table(appraisal.kept, order, house)) }
  }

  if not house.features.is_empty() { sections.push(feature_table(house.features)) }
  if not appraisal.excluded.is_empty() { sections.push(excluded_table(appraisal.excluded)) }
  sections.join("\n")
}

pub fn describe(obstacle: Obstacle) -> Text {
  match obstacle {
    :after_valuation_date => "sold after the valuation date"
    :no_index(month) => "no index for {month}"
    :no_factor(condition) => "no factor for the condition \"{condition.name}\""
    :no_figure(feature) => "no figure for {feature}"
    :zero_or_less => "adjusts to zero or less"
    :over_limit(gross, limit) =>
      "gross adjustment {gross.to_fixed(2)}% is over {limit.to_fixed(2)}%"
  }
}

fn summary(appraisal: Appraisal, house: House, policy: Policy, step: Step?) -> Text {
  condition = printf.replace_control_chars(house.condition.name)
  supplied = appraisal.kept.size + appraisal.excluded.size
  heading = "Valuation date: {house.valuation_date}\nCondition: {condition}\n"
    + "Sales kept: {appraisal.kept.size} of {supplied} (minimum {policy.minimum})\n"
  estimate = appraisal.estimate else return "{heading}\nNo value: too few sales remain.\n"
  rows: List<List<Text>> = [
    range_cells("Lower quartile", Rounded.of(estimate.quartiles.lower, step, estimate.points)),
    range_cells("Median", Rounded.of(estimate.quartiles.median, step, estimate.points)),
    range_cells("Upper quartile", Rounded.of(estimate.quartiles.upper, step, estimate.points)),
  ]

  "{heading}{warning_lines(estimate.warnings)}\n{unicode.format_table(rows, [:left, :right])}"
}

fn warning_lines(raised: Warnings) -> Text {
  var found = List<Text>()
  if raised.is_wide {
    found.push("the highest adjusted price kept is more than twice the lowest")
  }

  if raised.large_gross is some(large) {
    gross = large.percent.to_fixed(2)
    found.push("the largest gross adjustment kept is {gross}%, for {large.comparable.sale.id}")
  }

  if raised.is_outweighed {
    found.push("the outliers would have outweighed the sales that were kept")
  }

  // As a table of one column, so that an id is made safe to print just as in the Kept table.
  unicode.format_table(found.map(warning => ["Warning: {warning}."]), [:left])
}

fn range_cells(label: Str, rounded: Rounded) -> List<Text> {
  note: Text = match rounded.rounding {
    :unchanged => return [label, money(rounded.amount)]
    :nearest(quartile) => "rounded from {money(quartile)}"
    :inward(quartile) => "rounded from {money(quartile)}, staying within the kept prices"
    :no_multiple => "not rounded: no multiple is within the kept prices"
  }

  [label, money(rounded.amount), note]
}

fn kept_table(appraisal: Appraisal, order: [Int], house: House) -> Text {
  var rows: List<List<Text>> = [
    ["Kept", "Sold", "Days", "Price", "x Index", "x Condition", "Adjusted"],
  ]
  for at in order { rows.push(comparable_cells(appraisal.kept[at], house)) }
  if appraisal.estimate is some(estimate) { add_weight_columns(edit rows, estimate, order) }

  var alignments: List<unicode.Align> = [:left, :left]
  alignments.grow_to(rows[0].size, :right)
  unicode.format_table(rows, alignments)
}

fn comparable_cells(comparable: Comparable, house: House) -> List<Text> {
  [
    comparable.sale.id,
    "{comparable.sale.date}",
    "{recency.age_of(comparable.sale, house)}",
    money(comparable.sale.price),
    comparable.index_ratio.to_fixed(4),
    comparable.condition_ratio.to_fixed(4),
    money(comparable.price),
  ]
}

fn add_weight_columns(edit rows: List<List<Text>>, estimate: Estimate, order: [Int]) {
  rows[0].append(["Weight", "Running"])
  total = quartiles.sum_weights(estimate.points)
  var running = Nat.zero()
  for position, at in order {
    weight = estimate.points[at].weight
    running = running.add(weight)
    rows[position + 1].append([percent(weight, total), percent(running, total)])
  }
}

fn grid_table(kept: [Comparable], order: [Int], house: House) -> Text {
  var rows: List<List<Text>> = [["Grid", "Concession", "Market", "Condition"]]
  for feature in house.features { rows[0].push(feature.name) }
  rows[0].append(["Net", "Gross"])
  for at in order {
    grid = kept[at].grid(house)
    var cells: List<Text> = [kept[at].sale.id]
    for amount in grid.amounts { cells.push(amount.to_fixed(2)) }
    cells.append(["{grid.net(kept[at].sale).to_fixed(2)}%", "{grid.gross.to_fixed(2)}%"])
    rows.push(cells)
  }

  var alignments: List<unicode.Align> = [:left]
  alignments.grow_to(rows[0].size, :right)
  unicode.format_table(rows, alignments)
}

fn feature_table(features: [Feature]) -> Text {
  var rows: List<List<Text>> = [["Feature", "House", "Rate"]]
  for feature in features {
    rows.push([feature.name, feature.typed_quantity, feature.typed_rate])
  }

  unicode.format_table(rows, [:left, :right, :right])
}

fn excluded_table(excluded: [Exclusion]) -> Text {
  var rows: List<List<Text>> = [["Excluded", "Sold", "Price", "Why"]]
  for Exclusion { sale, reason } in excluded.sorted_by(each => each.sale.id[..]) {
    rows.push([sale.id, "{sale.date}", money(sale.price), explain(reason)])
  }

  unicode.format_table(rows, [:left, :left, :right])
}

fn explain(reason: Reason) -> Text {
  match reason {
    :cannot_adjust(obstacle) => describe(obstacle)
    :outlier(price, fence) => {
      side = if price.is_below(fence.median) { "below" } else { "above" }
      "outlier: adjusts to {money(price)}, more than {money(fence.max_distance)} {side} "
        + money(fence.median)
    }
  }
}

fn money(amount: Fraction) -> Text { amount.to_fixed(2) }

fn percent(part: Nat, whole: Nat) -> Text {
  Fraction.ratio(part.mul(Nat.from_u64(100)), whole).to_fixed(2) + "%"
}
