import ./samples { date, house, sale }

test "ages count calendar days, leap days included" {
  expect age_of(sale("a", "2026-06-15", 1), house()) == 0
  expect age_of(sale("a", "2024-02-28", 1), house()) == 838
  expect age_of(sale("a", "2024-03-01", 1), house()) == 836

  last_day = House { ..house(), valuation_date: date("9999-12-31") }
  expect age_of(sale("a", "0000-01-01", 1), last_day) == 3_652_424
}

fn shown(ages: List<Age>, half_weight_age: HalfWeightAge) -> Text {
  weights(ages, half_weight_age).map(weight => weight.decimal()).join(" ")
}

test "a sale counts half at the half-weight age, and a third at twice that" {
  expect shown([0, 180, 360], 180) == "6 3 2"
  expect shown([360, 0, 360], 180) == "1 3 1"
  expect shown([], 180) == ""
}

test "one day matters at any age" {
  expect shown([6_999_999, 7_000_000], 7_000_000) == "14000000 13999999"
}

test "weights stay exact when they outgrow a machine word" {
  ages: List<Age> = List.filled_by(400, day => day)
  found = weights(ages, 1)
  expect found[0].bit_length() > 64
  for age, weight in found { expect weight.mul(Nat.from_u64(u64(1 + age))) == found[0] }
}

test "weights of 1/2, 1/3 and 1/6 exactly balance a weight of 1" {
  expect not outweigh([0], [1, 2, 5], 1) and not outweigh([1, 2, 5], [0], 1)
  expect outweigh([0], [1, 2, 6], 1)
  expect not outweigh([], [0], 1)
}

test "the least difference in weight is enough" {
  // These differ by about one part in 10^21.
  expect outweigh([0, 2, 2, 2], [1, 1, 1, 3], 7_000_000)
  expect not outweigh([1, 1, 1, 3], [0, 2, 2, 2], 7_000_000)
}
