import ./samples { number }

// Gives three places, so that a test can see a change of less than a cent.
fn rounded(quartile: Str, step: Step?, prices: [Str] = ["1", "9000000"]) -> Text {
  points = prices.map(price => Point { price: number(price), weight: Nat.from_u64(1) })
  found = Rounded.of(number(quartile), step, points)
  kind = match found.rounding {
    :unchanged => "unchanged"
    :nearest(_) => "nearest"
    :inward(_) => "inward"
    :no_multiple => "no_multiple"
  }

  "{found.amount.to_fixed(3)} {kind}"
}

test "a quartile goes to the nearest multiple, and exactly halfway goes up" {
  expect rounded("414602.53", 1000) == "415,000.000 nearest"
  expect rounded("422289.31", 1000) == "422,000.000 nearest"
  expect rounded("304500", 1000) == "305,000.000 nearest"
  expect rounded("305500", 1000) == "306,000.000 nearest"
  expect rounded("10.5", 1) == "11.000 nearest"
  expect rounded("10.5", 7) == "14.000 nearest"
  expect rounded("1499999", 1_000_000) == "1,000,000.000 nearest"
}

test "the exact quartile decides, and not its cents" {
  expect rounded("300499.996", 1000) == "300,000.000 nearest"
  expect rounded("307999.996", 1000) == "308,000.000 nearest"
  expect rounded("300499.{"9".repeat(40)}", 1000) == "300,000.000 nearest"
}

test "a multiple is left as it was, and so is any quartile when there's no step" {
  expect rounded(each("420000", "420000.00"), 500) == "420,000.000 unchanged"
  expect rounded("421995.6", none) == "421,995.600 unchanged"
}

test "a quartile isn't rounded to outside the prices" {
  expect rounded("421995.6", each(1, 1000, 1_000_000), ["421995.6"]) == "421,995.600 no_multiple"
  expect rounded("300400", 1000, ["310000", "300000.001"]) == "301,000.000 inward"
  expect rounded("309600", 1000, ["309999.999", "300000"]) == "309,000.000 inward"
  expect rounded("0.4", 1, ["0.1", "1"]) == "1.000 inward"
  expect rounded("300500", 1000, ["300000.001", "300999.999"]) == "300,500.000 no_multiple"
}

test "a quartile may be rounded to exactly the lowest or the highest price" {
  expect rounded("300400", 1000, ["310000", "300000"]) == "300,000.000 nearest"
  expect rounded("309600", 1000, ["310000", "300000"]) == "310,000.000 nearest"
}

test "halfway goes down only if the multiple above is outside the prices" {
  expect rounded("300500", 1000, ["300000", "301000"]) == "301,000.000 nearest"
  expect rounded("300500", 1000, ["300000", "300999.999"]) == "300,000.000 inward"
}
