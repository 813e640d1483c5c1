import ./samples { house, market, sale }

fn adjusted(sold: Str, condition: Str) -> Text {
  adjust(sale("a", sold, 300_000, condition), house(), market()).price.to_fixed(2)
}

test "a price follows the index since the sale" {
  expect adjusted("2026-01-31", "good") == "360,000.00"
  expect adjusted("2026-02-01", "good") == "240,000.00"
  expect adjusted("2026-06-15", "good") == "300,000.00"
}

test "a sale in worse condition is raised, and one in better condition is lowered" {
  expect adjusted("2026-06-01", "fair") == "375,000.00"
  expect adjusted("2026-06-01", "Excellent") == "272,727.27"
  expect adjusted("2026-01-01", "fair") == "450,000.00"
}

test "nothing is guessed for a sale that can't be adjusted" {
  expect adjusted("2026-06-16", "good") fails :after_valuation_date
  expect adjusted("2026-03-01", "good") fails :no_index(_)
  expect adjusted("2025-06-01", "good") fails :no_index(_)
  expect adjusted("2026-06-01", "ruined") fails :no_factor(_)
}

test "a sale with several faults is refused for its date, and then for its month" {
  expect adjusted("2026-07-01", "ruined") fails :after_valuation_date
  expect adjusted("2026-03-01", "ruined") fails :no_index(_)
}

test "a concession comes off before the price is scaled" {
  discounted = Sale { ..sale("a", "2026-01-01", 300_000, "fair"), concession: Fraction(10_000) }
  expect adjust(discounted, house(), market()).price.to_fixed(2) == "435,000.00"
}
