fn rejected(prices: List<u64>) -> List<u64> {
  fence = Fence.around(prices.map(price => Fraction(price)))
  prices.filter(price => fence.rejects(Fraction(price)))
}

test "a wild price is found on either side, even among three" {
  expect rejected([300, 310, 900]) == [900]
  expect rejected([30, 300, 310]) == [30]
  expect rejected([1, 300, 310, 320, 330, 5000]) == [1, 5000]
}

test "one or two prices have no outlier" {
  expect rejected([300]) == []
  expect rejected([1, 1_000_000]) == []
}

test "the fence is 4.5 median distances away, and a price on it is kept" {
  expect rejected([550, 900, 1000, 1000, 1100, 1100, 1450]) == []
  expect rejected([549, 900, 1000, 1000, 1100, 1100, 1451]) == [549, 1451]
}

test "a price within a tenth of the median is kept, however close the others are" {
  expect rejected([900, 1000, 1000, 1000, 1100]) == []
  expect rejected([899, 1000, 1000, 1000, 1101]) == [899, 1101]
}

test "outliers are never more than half of the prices" (first: u64, rest: List<u64>) {
  expect 2 * rejected([first] + rest).size <= 1 + rest.size
}
