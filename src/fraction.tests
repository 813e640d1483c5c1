import ./samples { number }

fn is_same(a: Fraction, b: Fraction) -> Bool { not a.is_below(b) and not b.is_below(a) }

test "decimals are read exactly" {
  expect is_same(number("1.025"), Fraction(41, 40))
  expect is_same(number("007.50"), Fraction(15, 2))
  expect is_same(number("0.1").midpoint(number("0.2")), number("0.15"))
  expect number("1").is_below(number("1.000000000000000000000000000000000000000001"))
}

test "only plain decimals are read" {
  text = each("", ".", "1.", ".5", "-1", "+1", "1e3", "1,000", "$5", "1.2.3", "1 000", "NaN")
  expect Fraction.parse(text) is none
}

test "fractions compare by value, whether or not they share a denominator" {
  (a, b, c, d) = (each(0..4), each(1..4), each(0..4), each(1..4))
  expect Fraction(u64(a), u64(b)).compare(Fraction(u64(c), u64(d))).sign() == (a * d - c * b).sign()
}

test "they compare exactly on either side of a machine word's limits" {
  large: u64 = each((1 << 63) - 2, (1 << 63) - 1, 1 << 63, u64.max_value() - 1)
  (less, more) = (Fraction(large - 1, large), Fraction(large, large + 1))
  expect less.compare(more) < 0 and more.compare(less) > 0
  expect less.compare(Fraction(large, large)) < 0
  expect less.compare(less) == 0 and less.compare(less.times(Fraction(3, 3))) == 0
}

test "printing rounds a half up" {
  expect number("0.005").to_fixed(2) == "0.01"
  expect number("0.00499999999999999999999").to_fixed(2) == "0.00"
  expect number("999999.995").to_fixed(2) == "1,000,000.00"
  expect Fraction(2, 3).to_fixed(4) == "0.6667"
  expect number("123456789012345678901234").to_fixed(1) == "123,456,789,012,345,678,901,234.0"
}

test "arithmetic loses nothing" {
  expect is_same(Fraction(1, 3).times(Fraction(3)), Fraction(1))
  expect is_same(Fraction(1, 3).over(Fraction(2, 7)), Fraction(7, 6))
  expect is_same(Fraction(1, 3).distance(Fraction(1, 2)), Fraction(1, 6))
  expect is_same(Fraction(1, 2).distance(Fraction(1, 3)), Fraction(1, 6))
}

test "a number may be longer than the library's default of 5,000 digits" {
  zeros = "0".repeat(5_000)
  expect is_same(number("3{zeros}").over(number("2{zeros}.{zeros}")), Fraction(3, 2))
}

test "what's printed with enough places reads back" (whole: u32, thousandths: u16) {
  value = Fraction(u64(whole) * 1000 + u64(thousandths), 1000)
  expect is_same(number(value.to_fixed(3).replace(",", "")), value)
}
