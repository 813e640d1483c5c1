import ./records { Condition, HalfWeightAge, Minimum }
import ./samples { date, house, market, sale }

fn appraised(
  sales: List<Sale>,
  minimum: Minimum,
  half_weight_age: HalfWeightAge = 180,
) -> Appraisal {
  appraise(sales, house(), market(), Policy { minimum, half_weight_age })
}

fn median_of(appraisal: Appraisal) -> Text? {
  appraisal.estimate.map(estimate => estimate.quartiles.median.to_fixed(2))
}

test "the minimum counts the sales that are left after exclusions" {
  sales: List<Sale> = [
    sale("a", "2026-06-01", 300),
    sale("b", "2026-06-01", 310),
    sale("wild", "2026-06-01", 900),
    sale("late", "2026-06-16", 305),
  ]

  expect median_of(appraised(sales, 2)) == "305.00"
  refused = appraised(sales, 3)
  expect refused.estimate is none
  expect refused.excluded.map(each => each.sale.id) == ["late", "wild"]
}

test "no sales give no value" { expect appraised([], 1).estimate is none }

test "outliers are judged by their adjusted prices" {
  sales: List<Sale> = [
    sale("a", "2026-06-01", 300),
    sale("b", "2026-06-01", 301),
    sale("cheap but in line", "2026-01-01", 200, "fair"),
    sale("typical but out of line", "2026-01-01", 300, "fair"),
  ]

  expect appraised(sales, 1).excluded.map(each => each.sale.id) == ["typical but out of line"]
}

test "the newer of two sales wins, even by a day" {
  expect median_of(appraised([sale("a", "2026-06-02", 300), sale("b", "2026-06-01", 310)], 1))
    == "300.00"
  expect median_of(appraised([sale("a", "2026-06-01", 300), sale("b", "2026-06-02", 310)], 1))
    == "310.00"
}

test "weights of 1/2, 1/3 and 1/6 land exactly on the half of 2" {
  sales: List<Sale> = [
    sale("a half", "2026-06-14", 300),
    sale("a third", "2026-06-13", 301),
    sale("a sixth", "2026-06-10", 302),
    sale("one", "2026-06-15", 305),
  ]

  expect median_of(appraised(sales, 4, half_weight_age: 1)) == "303.50"
}

test "the house needs an index level and a factor" {
  policy = Policy { minimum: 1, half_weight_age: 180 }
  expect appraise(
    [],
    House { ..house(), valuation_date: date("2026-07-01") },
    market(),
    policy,
  ) fails :no_index(_)
  expect appraise(
    [],
    House { ..house(), condition: Condition("odd") },
    market(),
    policy,
  ) fails :no_factor(_)
}
