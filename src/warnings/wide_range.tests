import ../samples { number }

fn are_wide(prices: [Str]) -> Bool { is_wide(prices.map(price => number(price))) }

test "exactly twice isn't wide, but anything more is" {
  expect not are_wide(["300000"])
  expect not are_wide(["300000", "600000.00"])
  expect are_wide(["300000", "600000.000000000000000000001"])
  expect are_wide(["600000", "299999.999999999999999999999"])
  expect not is_wide([Fraction(2, 3), Fraction(3, 9)])
}

test "the two ends decide, wherever they are" {
  expect are_wide(each(["2", "3", "5"], ["3", "5", "2"], ["5", "2", "3"], ["3", "2", "5"]))
}
