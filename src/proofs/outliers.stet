part of outliers

proof fn distances_match<K: Exact>(
  a: [Fraction],
  a_keys: [K],
  a_distances: [Fraction],
  a_median: Fraction,
  b: [Fraction],
  b_keys: [K],
  b_distances: [Fraction],
  b_median: Fraction,
) {
  require values_match(a, a_keys, b, b_keys), has_same_value(a_median, b_median)
  require are_distances(a_distances, a, a_median), are_distances(b_distances, b, b_median)
  claim values_match(a_distances, a_keys, b_distances, b_keys)

  prove every i in 0..a.size {
    every j in 0..b.size {
      if identical(a_keys[i], b_keys[j]) { has_same_value(a_distances[i], b_distances[j]) }
    }
  } by {
    distance_is_unique(a_distances[i], a[i], a_median, b_distances[j], b[j], b_median)
  }
}

proof fn distance_is_unique(
  of_a: Fraction,
  a: Fraction,
  a_median: Fraction,
  of_b: Fraction,
  b: Fraction,
  b_median: Fraction,
) {
  require has_same_value(a, b), has_same_value(a_median, b_median)
  require is_distance(of_a, a, a_median), is_distance(of_b, b, b_median)
  claim has_same_value(of_a, of_b)

  fraction.equal_values_are_as_far_apart(a, b, a_median, b_median)
  fraction.compare_by_value(
    of_a,
    max(difference(a, a_median), difference(a_median, a)),
    a.bottom() * a_median.bottom(),
    of_b,
    max(difference(b, b_median), difference(b_median, b)),
    b.bottom() * b_median.bottom(),
  )
}

proof fn widths_match<K: Exact>(
  a: [Fraction],
  a_keys: [K],
  b: [Fraction],
  b_keys: [K],
  of_a: Fence,
  of_b: Fence,
) {
  require values_match(a, a_keys, b, b_keys), has_same_value(of_a.median, of_b.median)
  require has_width_from(of_a, a), has_width_from(of_b, b)
  claim has_same_value(of_a.max_distance, of_b.max_distance)

  prove every a_spread: Fraction {
    every b_spread: Fraction {
      if is_median(a, a_spread)
          and has_width_for(of_a, a_spread)
          and is_median(b, b_spread)
          and has_width_for(of_b, b_spread) {
        has_same_value(of_a.max_distance, of_b.max_distance)
      }
    }
  } by {
    quartiles.medians_match(a, a_keys, b, b_keys, a_spread, b_spread)

    // Neither is wider than the other.
    width_is_no_greater(of_a, a_spread, of_b, b_spread)
    width_is_no_greater(of_b, b_spread, of_a, a_spread)
  }
}

// One width is exactly one of the two amounts, and the other width is at least both.
proof fn width_is_no_greater(a: Fence, a_spread: Fraction, b: Fence, b_spread: Fraction) {
  require has_same_value(a.median, b.median), has_same_value(a_spread, b_spread)
  require has_width_for(a, a_spread), has_width_for(b, b_spread)
  claim difference(a.max_distance, b.max_distance) <= 0

  (own, other) = (a.max_distance, b.max_distance)
  fraction.equal_ratios_compare_alike(
    other,
    other,
    9 * a_spread.top(),
    2 * a_spread.bottom(),
    9 * b_spread.top(),
    2 * b_spread.bottom(),
  )
  fraction.equal_ratios_compare_alike(
    other,
    other,
    a.median.top(),
    10 * a.median.bottom(),
    b.median.top(),
    10 * b.median.bottom(),
  )

  // The first width is set by the spread, or else by the median.
  if fraction.has_value(own, 9 * a_spread.top(), 2 * a_spread.bottom()) {
    fraction.compare_by_value(
      other,
      other.top(),
      other.bottom(),
      own,
      9 * a_spread.top(),
      2 * a_spread.bottom(),
    )
  } else {
    fraction.compare_by_value(
      other,
      other.top(),
      other.bottom(),
      own,
      a.median.top(),
      10 * a.median.bottom(),
    )
  }
}

proof fn half_are_inside(
  fence: Fence,
  prices: [Fraction],
  distances: [Fraction],
  spread: Fraction,
) {
  require are_distances(distances, prices, fence.median),
    is_median(distances, spread),
    has_width_for(fence, spread)
  claim 2 * prices.count(price => not is_outside(fence, price)) >= prices.size

  quartiles.half_are_at_most_median(distances, spread)
  prove every i in 0..prices.size {
    if difference(distances[i], spread) <= 0 { not is_outside(fence, prices[i]) }
  } by {
    near_price_is_inside(fence, prices[i], distances[i], spread)
  }

  prove distances.count(distance => difference(distance, spread) <= 0)
    <= prices.count(price => not is_outside(fence, price))
}

proof fn near_price_is_inside(fence: Fence, price: Fraction, distance: Fraction, spread: Fraction) {
  require is_distance(distance, price, fence.median),
    has_width_for(fence, spread),
    difference(distance, spread) <= 0
  claim not is_outside(fence, price)

  Fence { median, max_distance } = fence

  // The price is within the spread, and the spread is within the fence.
  prove difference(spread, max_distance) <= 0
  fraction.order_is_transitive(distance, spread, max_distance)
  fraction.compare_by_value(
    max_distance,
    max_distance.top(),
    max_distance.bottom(),
    distance,
    max(difference(price, median), difference(median, price)),
    price.bottom() * median.bottom(),
  )
}
