fn shown(ages: List<Age>, half_weight_age: HalfWeightAge) -> Text {
  weights(ages, half_weight_age).map(weight => weight.decimal()).join(" ")
}

test "a sale counts half at the half-weight age, and a third at twice that" {
  expect shown([0, 180, 360], 180) == "6 3 2"
  expect shown([360, 0, 360], 180) == "1 3 1"
  expect shown([], 180) == ""
}

test "one day matters at any age" {
  expect shown([6_999_999, 7_000_000], 7_000_000) == "14000000 13999999"
}

test "weights stay exact when they outgrow a machine word" {
  ages: List<Age> = List.filled_by(400, day => day)
  found = weights(ages, 1)
  expect found[0].bit_length() > 64
  for age, weight in found { expect weight.mul(Nat.from_u64(u64(1 + age))) == found[0] }
}
