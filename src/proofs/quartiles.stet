part of quartiles

spec fn is_sorted_by_price(points: [Point]) -> Bool {
  points.sorted((a, b) => difference(a.price, b.price) < 0)
}

proof fn order_extends(points: [Point], at: Int) {
  require 1 <= at < points.size, is_sorted_by_price(points[..at])
  require difference(points[at - 1].price, points[at].price) <= 0
  claim is_sorted_by_price(points[..at + 1])

  prove every i in 0..at { difference(points[i].price, points[at].price) <= 0 } by {
    fraction.order_is_transitive(points[i].price, points[at - 1].price, points[at].price)
  }
}

// Equal prices may come before or after a point, so its position only bounds these weights.
proof fn weight_around(sorted: [Point], at: Int) {
  require is_sorted_by_price(sorted), 0 <= at < sorted.size
  claim weight_below(sorted, sorted[at].price) <= total_weight(sorted[..at])
  claim total_weight(sorted[..at + 1]) <= weight_up_to(sorted, sorted[at].price)

  price = sorted[at].price

  // Nothing from here on is cheaper, and nothing up to here is dearer.
  prove weight_below(sorted[at..], price) == 0
  prove weight_up_to(sorted[..at + 1], price) == total_weight(sorted[..at + 1])
  prove weight_up_to(sorted[at + 1..], price) >= 0
}

proof fn quartile_survives_reordering(a: [Point], b: [Point], quarters: Int, answer: Fraction) {
  require is_permutation(a, b), is_quartile(a, quarters, answer)
  claim is_quartile(b, quarters, answer)

  prove every point in a {
    reaches(a, quarters, point.price) == reaches(b, quarters, point.price)
      and passes(a, quarters, point.price) == passes(b, quarters, point.price)
  }
}

proof fn quartile_is_between(
  points: [Point],
  quarters: Int,
  low: Int,
  high: Int,
  answer: Fraction,
) {
  require 0 <= low < points.size, 0 <= high < points.size
  require reaches(points, quarters, points[low].price), passes(points, quarters, points[high].price)
  require is_midpoint(answer, points[low].price, points[high].price)
  claim is_quartile(points, quarters, answer)
}

proof fn weight_accumulates(points: [Point], low: Fraction, high: Fraction) {
  require difference(low, high) < 0
  claim weight_up_to(points, low) <= weight_below(points, high)

  prove every point in points {
    if difference(point.price, low) <= 0 { difference(point.price, high) < 0 }
  } by {
    fraction.order_is_transitive(point.price, low, high)
  }
}

proof fn weight_rises(points: [Point], low: Fraction, high: Fraction) {
  require difference(low, high) <= 0
  claim weight_up_to(points, low) <= weight_up_to(points, high)

  prove every point in points {
    if difference(point.price, low) <= 0 { difference(point.price, high) <= 0 }
  } by {
    fraction.order_is_transitive(point.price, low, high)
  }
}

proof fn boundaries_rise(points: [Point], fewer: Int, more: Int, a: Fraction, b: Fraction) {
  require fewer <= more
  claim if reaches(points, fewer, a) and reaches(points, more, b) { difference(a, b) <= 0 }
  claim if passes(points, fewer, a) and passes(points, more, b) { difference(a, b) <= 0 }

  if difference(b, a) < 0 { weight_accumulates(points, b, a) }
}

proof fn quartiles_rise(points: [Point], fewer: Int, more: Int, a: Fraction, b: Fraction) {
  require fewer <= more, is_quartile(points, fewer, a), is_quartile(points, more, b)
  claim difference(a, b) <= 0

  prove every low in points {
    every high in points {
      if reaches(points, fewer, low.price)
          and passes(points, fewer, high.price)
          and is_midpoint(a, low.price, high.price) {
        difference(a, b) <= 0
      }
    }
  } by {
    midpoint_is_below_quartile(points, fewer, more, low.price, high.price, a, b)
  }
}

proof fn midpoint_is_below_quartile(
  points: [Point],
  fewer: Int,
  more: Int,
  a_low: Fraction,
  a_high: Fraction,
  a: Fraction,
  b: Fraction,
) {
  require fewer <= more, is_quartile(points, more, b)
  require reaches(points, fewer, a_low),
    passes(points, fewer, a_high),
    is_midpoint(a, a_low, a_high)
  claim difference(a, b) <= 0

  prove every low in points {
    every high in points {
      if reaches(points, more, low.price)
          and passes(points, more, high.price)
          and is_midpoint(b, low.price, high.price) {
        difference(a, b) <= 0
      }
    }
  } by {
    boundaries_rise(points, fewer, more, a_low, low.price)
    boundaries_rise(points, fewer, more, a_high, high.price)
    fraction.midpoints_keep_order(a, a_low, a_high, b, low.price, high.price)
  }
}

pub proof fn quartile_is_in_range(points: [Point], quarters: Int, answer: Fraction) {
  require is_quartile(points, quarters, answer)
  claim any point in points { difference(point.price, answer) <= 0 }
  claim any point in points { difference(answer, point.price) <= 0 }

  prove every low in points {
    every high in points {
      if is_midpoint(answer, low.price, high.price) {
        (difference(low.price, answer) <= 0 or difference(high.price, answer) <= 0)
          and (difference(answer, low.price) <= 0 or difference(answer, high.price) <= 0)
      }
    }
  } by {
    fraction.midpoint_is_between(answer, low.price, high.price)
  }
}

proof fn scaled_sums_match<K: Exact>(
  a: [Point],
  a_keys: [K],
  a_scale: Int,
  b: [Point],
  b_keys: [K],
  b_scale: Int,
  part: fn(Point) -> Int,
) {
  require a.size == a_keys.size, b.size == b_keys.size, is_permutation(a_keys, b_keys)
  require every i in 0..a.size {
    every j in 0..b.size {
      if identical(a_keys[i], b_keys[j]) { b_scale * part(a[i]) == a_scale * part(b[j]) }
    }
  }

  claim b_scale * a.sum(part) == a_scale * b.sum(part)

  matching.sums_match(
    a.map(point => b_scale * part(point)),
    a_keys,
    b.map(point => a_scale * part(point)),
    b_keys,
  )
}

proof fn boundaries_match<K: Exact>(
  a: [Point],
  a_keys: [K],
  a_scale: Int,
  b: [Point],
  b_keys: [K],
  b_scale: Int,
  quarters: Int,
  price: Fraction,
) {
  require values_match(a.map(point => point.price), a_keys, b.map(point => point.price), b_keys)
  require weights_match(a, a_keys, a_scale, b, b_keys, b_scale)
  claim reaches(a, quarters, price) == reaches(b, quarters, price)
  claim passes(a, quarters, price) == passes(b, quarters, price)

  prove every i in 0..a.size {
    every j in 0..b.size {
      if identical(a_keys[i], b_keys[j]) {
        (difference(a[i].price, price) < 0) == (difference(b[j].price, price) < 0)
          and (difference(a[i].price, price) <= 0) == (difference(b[j].price, price) <= 0)
      }
    }
  } by {
    fraction.equal_values_compare_alike(a[i].price, b[j].price, price, price)
  }

  scaled_sums_match(a, a_keys, a_scale, b, b_keys, b_scale, point => point.weight.value())
  scaled_sums_match(
    a,
    a_keys,
    a_scale,
    b,
    b_keys,
    b_scale,
    point => if difference(point.price, price) < 0 { point.weight.value() } else { 0 },
  )
  scaled_sums_match(
    a,
    a_keys,
    a_scale,
    b,
    b_keys,
    b_scale,
    point => if difference(point.price, price) <= 0 { point.weight.value() } else { 0 },
  )
  shares_compare_alike(
    weight_below(a, price),
    total_weight(a),
    a_scale,
    weight_below(b, price),
    total_weight(b),
    b_scale,
    quarters,
  )
  shares_compare_alike(
    weight_up_to(a, price),
    total_weight(a),
    a_scale,
    weight_up_to(b, price),
    total_weight(b),
    b_scale,
    quarters,
  )
}

proof fn shares_compare_alike(
  a_part: Int,
  a_total: Int,
  a_scale: Int,
  b_part: Int,
  b_total: Int,
  b_scale: Int,
  quarters: Int,
) {
  require a_scale > 0,
    b_scale > 0,
    b_scale * a_part == a_scale * b_part,
    b_scale * a_total == a_scale * b_total
  claim (4 * a_part < quarters * a_total) == (4 * b_part < quarters * b_total)
  claim (4 * a_part <= quarters * a_total) == (4 * b_part <= quarters * b_total)

  prove b_scale * (4 * a_part - quarters * a_total) == a_scale * (4 * b_part - quarters * b_total)
}

proof fn quartile_is_no_higher(
  a: [Point],
  b: [Point],
  quarters: Int,
  of_a: Fraction,
  of_b: Fraction,
) {
  require is_quartile(a, quarters, of_a), is_quartile(b, quarters, of_b)
  require every price: Fraction {
    reaches(a, quarters, price) == reaches(b, quarters, price)
      and passes(a, quarters, price) == passes(b, quarters, price)
  }

  claim difference(of_a, of_b) <= 0

  prove every low in a {
    every high in a {
      if reaches(a, quarters, low.price)
          and passes(a, quarters, high.price)
          and is_midpoint(of_a, low.price, high.price) {
        difference(of_a, of_b) <= 0
      }
    }
  } by {
    midpoint_is_below_quartile(b, quarters, quarters, low.price, high.price, of_a, of_b)
  }
}
