part of rounding

proof fn amounts_keep_order(
  low: Fraction,
  low_amount: Fraction,
  high: Fraction,
  high_amount: Fraction,
  step: Step?,
  points: [Point],
) {
  require difference(low, high) <= 0
  require is_reported_as(low_amount, low, step, points),
    is_reported_as(high_amount, high, step, points)
  claim difference(low_amount, high_amount) <= 0

  if step is some(size) and has_multiple(size, points) {
    preference_keeps_order(low, low_amount.top(), high, high_amount.top())
  }
}

proof fn preference_keeps_order(low: Fraction, for_low: Int, high: Fraction, for_high: Int) {
  require difference(low, high) <= 0
  require is_preferred(for_low, for_high, low), is_preferred(for_high, for_low, high)
  claim for_low <= for_high

  // Otherwise the point halfway between them would be at most `low`, and yet above `high`.
  if for_low > for_high {
    prove (for_low + for_high) * low.bottom() <= 2 * low.top()
    prove 2 * high.top() < (for_low + for_high) * high.bottom()
  }
}

proof fn quartiles_are_in_range(points: [Point], exact: Quartiles) {
  require are_quartiles(points, exact)
  claim is_in_range(exact.lower.value(), points)
  claim is_in_range(exact.median.value(), points)
  claim is_in_range(exact.upper.value(), points)

  quartiles.quartile_is_in_range(points, 1, exact.lower)
  quartiles.quartile_is_in_range(points, 2, exact.median)
  quartiles.quartile_is_in_range(points, 3, exact.upper)
}

proof fn multiples_are_a_step_apart(a: Int, b: Int, step: Step) {
  require a % step == 0, b % step == 0
  claim a == b or a + step <= b or b + step <= a
}

proof fn nearest_is_best(quartile: Fraction, step: Step, points: [Point]) {
  require is_in_range(whole(nearest(quartile, step)), points)
  claim is_nearest_allowed(whole(nearest(quartile, step)), quartile, step, points)

  prove every other: Rational {
    if is_allowed(other, step, points) {
      is_preferred(nearest(quartile, step), other.top, quartile)
    }
  } by {
    multiples_are_a_step_apart(nearest(quartile, step), other.top, step)
  }
}

proof fn range_has_no_gaps(low: Rational, middle: Rational, high: Rational, points: [Point]) {
  claim if is_in_range(low, points)
      and is_in_range(high, points)
      and not low.is_above(middle)
      and not middle.is_above(high) {
    is_in_range(middle, points)
  }
}

proof fn neighbor_is_next_best(quartile: Fraction, step: Step, points: [Point]) {
  require not is_in_range(whole(nearest(quartile, step)), points)
  claim if is_in_range(quartile.value(), points) and has_multiple(step, points) {
    is_nearest_allowed(whole(neighbor(quartile, step)), quartile, step, points)
  }

  claim if is_in_range(quartile.value(), points) {
    not whole(nearest(quartile, step)).equals(quartile.value())
  }

  range_has_no_gaps(quartile.value(), whole(nearest(quartile, step)), quartile.value(), points)
  inward = neighbor(quartile, step)
  prove every other: Rational {
    if is_in_range(quartile.value(), points) and is_allowed(other, step, points) {
      is_allowed(whole(inward), step, points) and is_preferred(inward, other.top, quartile)
    }
  } by {
    neighbor_is_on_the_way(other.top, quartile, step, points)
  }
}

// An allowed multiple can't be past the nearest, which is out of range. So it's the neighbor, or is
// past that.
proof fn neighbor_is_on_the_way(other: Int, quartile: Fraction, step: Step, points: [Point]) {
  require is_in_range(quartile.value(), points), is_allowed(whole(other), step, points)
  require not is_in_range(whole(nearest(quartile, step)), points)
  claim is_allowed(whole(neighbor(quartile, step)), step, points)
  claim is_preferred(neighbor(quartile, step), other, quartile)

  (plain, inward) = (nearest(quartile, step), neighbor(quartile, step))
  multiples_are_a_step_apart(plain, other, step)
  if inward < plain {
    range_has_no_gaps(quartile.value(), whole(plain), whole(other), points)
    range_has_no_gaps(whole(other), whole(inward), quartile.value(), points)
  } else {
    range_has_no_gaps(whole(other), whole(plain), quartile.value(), points)
    range_has_no_gaps(quartile.value(), whole(inward), whole(other), points)
  }
}
