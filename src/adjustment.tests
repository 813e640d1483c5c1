import ./records { Feature }
import ./samples { feature, house, market, sale }

fn adjusted(sold: Str, condition: Str) -> Text {
  adjust(sale("a", sold, 300_000, condition), house(), market()).price.to_fixed(2)
}

test "a price follows the index since the sale" {
  expect adjusted("2026-01-31", "good") == "360,000.00"
  expect adjusted("2026-02-01", "good") == "240,000.00"
  expect adjusted("2026-06-15", "good") == "300,000.00"
}

test "a sale in worse condition is raised, and one in better condition is lowered" {
  expect adjusted("2026-06-01", "fair") == "375,000.00"
  expect adjusted("2026-06-01", "Excellent") == "272,727.27"
  expect adjusted("2026-01-01", "fair") == "450,000.00"
}

test "nothing is guessed for a sale that can't be adjusted" {
  expect adjusted("2026-06-16", "good") fails :after_valuation_date
  expect adjusted("2026-03-01", "good") fails :no_index(_)
  expect adjusted("2025-06-01", "good") fails :no_index(_)
  expect adjusted("2026-06-01", "ruined") fails :no_factor(_)
}

test "a sale with several faults is refused for its date, and then for its month" {
  expect adjusted("2026-07-01", "ruined") fails :after_valuation_date
  expect adjusted("2026-03-01", "ruined") fails :no_index(_)
}

test "a concession comes off before the price is scaled" {
  discounted = Sale { ..sale("a", "2026-01-01", 300_000, "fair"), concession: Fraction(10_000) }
  expect adjust(discounted, house(), market()).price.to_fixed(2) == "435,000.00"
}

// The house has an age of 20, at -400 a year, and an area of 1,800, at 100 a unit.
fn with_figures(sold: Str, condition: Str, age: u64?, area: u64?) -> Text {
  features: List<Feature> = [feature("age", 20, "-400"), feature("area", 1800, "100")]
  var measured = sale("a", sold, 300_000, condition)
  if age is some(years) { measured.figures["age"] = Fraction(years) }
  if area is some(units) { measured.figures["area"] = Fraction(units) }
  adjust(measured, House { ..house(), features }, market()).price.to_fixed(2)
}

test "a feature's amount is added after the price is scaled" {
  expect with_figures("2026-01-01", "fair", 20, 1800) == "450,000.00"
  expect with_figures("2026-01-01", "fair", 30, 1800) == "454,000.00"
  expect with_figures("2026-01-01", "fair", 0, 1900) == "432,000.00"
}

test "only the whole adjusted price has to be above zero" {
  expect with_figures("2026-06-01", "good", 20, 4799) == "100.00"
  expect with_figures("2026-06-01", "good", 20, each(4800, 4801)) fails :zero_or_less
  expect with_figures("2026-06-01", "good", 21, 4801) == "300.00"
}

test "a missing figure comes after the other faults, and the first is named" {
  expect with_figures("2026-06-01", "ruined", none, none) fails :no_factor(_)
  expect with_figures("2026-06-01", "good", none, none) fails :no_figure("age")
  expect with_figures("2026-06-01", "good", none, 9000) fails :no_figure("age")
  expect with_figures("2026-06-01", "good", 20, none) fails :no_figure("area")
}
