part of quartiles

spec fn is_sorted_by_price(points: [Point]) -> Bool {
  points.sorted((a, b) => difference(a.price, b.price) < 0)
}

proof fn order_extends(points: [Point], at: Int) {
  require 1 <= at < points.size, is_sorted_by_price(points[..at])
  require difference(points[at - 1].price, points[at].price) <= 0
  claim is_sorted_by_price(points[..at + 1])

  prove every i in 0..at { difference(points[i].price, points[at].price) <= 0 } by {
    fraction.order_is_transitive(points[i].price, points[at - 1].price, points[at].price)
  }
}

// Equal prices may come before or after a point, so its position only bounds these weights.
proof fn weight_around(sorted: [Point], at: Int) {
  require is_sorted_by_price(sorted), 0 <= at < sorted.size
  claim weight_below(sorted, sorted[at].price) <= total_weight(sorted[..at])
  claim total_weight(sorted[..at + 1]) <= weight_up_to(sorted, sorted[at].price)

  price = sorted[at].price
  prove weight_below(sorted[at..], price) == 0
  prove weight_below(sorted[..at], price) <= total_weight(sorted[..at])
  prove weight_up_to(sorted[..at + 1], price) == total_weight(sorted[..at + 1])
  prove weight_up_to(sorted[at + 1..], price) >= 0
}

proof fn weights_survive_reordering(a: [Point], b: [Point], price: Fraction) {
  require is_permutation(a, b)
  claim total_weight(a) == total_weight(b)
  claim weight_below(a, price) == weight_below(b, price)
  claim weight_up_to(a, price) == weight_up_to(b, price)
}

proof fn quartile_survives_reordering(a: [Point], b: [Point], quarters: Int, answer: Fraction) {
  require is_permutation(a, b), is_quartile(a, quarters, answer)
  claim is_quartile(b, quarters, answer)

  permutation_has_same_items(a, b)
  prove every point in a {
    reaches(a, quarters, point.price) == reaches(b, quarters, point.price)
      and passes(a, quarters, point.price) == passes(b, quarters, point.price)
  } by {
    weights_survive_reordering(a, b, point.price)
  }
}

proof fn quartile_is_between(
  points: [Point],
  quarters: Int,
  low: Int,
  high: Int,
  answer: Fraction,
) {
  require 0 <= low < points.size, 0 <= high < points.size
  require reaches(points, quarters, points[low].price), passes(points, quarters, points[high].price)
  require is_midpoint(answer, points[low].price, points[high].price)
  claim is_quartile(points, quarters, answer)
}
