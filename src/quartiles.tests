fn points_of(pairs: [(u64, u64)]) -> List<Point> {
  pairs.map(((price, weight)) => Point { price: Fraction(price), weight: Nat.from_u64(weight) })
}

fn shown(points: [Point]) -> Text {
  found = Quartiles.of(points)
  "{found.lower.to_fixed(1)} {found.median.to_fixed(1)} {found.upper.to_fixed(1)}"
}

test "a quartile is the price at which the weight reaches its share" {
  expect shown(points_of([(7, 1)])) == "7.0 7.0 7.0"
  expect shown(points_of([(30, 1), (10, 1), (20, 1)])) == "10.0 20.0 30.0"
  expect shown(points_of([(10, 1), (20, 1), (30, 9)])) == "30.0 30.0 30.0"
}

test "weight that lands on a boundary gives the midpoint" {
  expect shown(points_of([(10, 1), (20, 1), (31, 1), (40, 1)])) == "15.0 25.5 35.5"
  expect shown(points_of([(10, 1), (20, 2), (30, 3)])) == "20.0 25.0 30.0"
}

test "a boundary among equal prices gives that price" {
  expect shown(points_of([(10, 1), (20, 1), (20, 3), (30, 3)])) == "20.0 20.0 30.0"
  expect shown(points_of([(10, 1), (20, 3), (20, 1), (30, 3)])) == "20.0 20.0 30.0"
}

test "a miss that's too small for a float is still a miss" {
  large: u64 = 1 << 62
  expect shown(points_of([(10, large), (20, large)])) == "10.0 15.0 20.0"
  expect shown(points_of([(10, large + 1), (20, large)])) == "10.0 10.0 20.0"
  expect shown(points_of([(10, large), (20, large + 1)])) == "10.0 20.0 20.0"
}

type Small = u64 where 1 <= it <= 5

test "a weight acts as that many copies of its price" (
  first: (Small, Small),
  rest: List<(Small, Small)>,
) {
  var pairs = List<(u64, u64)>(), copies = List<u64>()
  for (price, weight) in [first] + rest {
    pairs.push((price, weight))

    // Four times as many, so that every boundary falls between two copies.
    copies.grow_by(4 * Int(weight), price)
  }

  copies.sort()
  expected = [1, 2, 3].map(quarters => {
    cut = copies.size * quarters / 4
    (F64(copies[cut - 1] + copies[cut]) / 2.0).to_fixed(1)
  })

  expect shown(points_of(pairs)) == expected.join(" ")
}
