fn number(text: Str) -> Signed { Signed.parse(text) else panic("it's a number") }

test "a plain decimal may have one leading minus" {
  expect number("-400.25").to_fixed(2) == "-400.25"
  expect number("85").to_fixed(2) == "+85.00"
  expect not number("-0").is_above_zero() and not number("0").is_above_zero()

  text = each("", "-", "--1", "+1", "- 1", "1-", "-.5", "-1.", "\u{2212}1", "(1)", "-1,000")
  expect Signed.parse(text) is none
}

test "the size is rounded, and zero has no sign" {
  expect number("-2500.005").to_fixed(2) == "-2,500.01"
  expect number("2500.005").to_fixed(2) == "+2,500.01"
  expect number("-0.005").to_fixed(2) == "-0.01"
  expect number(each("0", "-0", "0.00499", "-0.00499")).to_fixed(2) == "0.00"
}

fn tenths(count: Int) -> Signed {
  size = Signed(Fraction(u64(count.abs()), 10))
  if count < 0 { size.negated() } else { size }
}

test "arithmetic agrees with whole numbers" (a: i16, b: i16) {
  (one, other) = (tenths(a), tenths(b))
  expect one.plus(other).to_fixed(9) == tenths(Int(a) + b).to_fixed(9)
  expect one.minus(other).to_fixed(9) == tenths(Int(a) - b).to_fixed(9)
  expect one.times(other).times(number("10")).to_fixed(9) == tenths(Int(a) * b).to_fixed(9)
  expect one.is_above_zero() == (a > 0)
}
