part of rounding

proof fn figure_stays_in_range(quartile: Fraction, figure: Fraction, step: Step?, points: [Point]) {
  require is_reported_as(figure, quartile, step, points)
  claim if any point in points { difference(point.price, quartile) <= 0 } {
    any point in points { difference(point.price, figure) <= 0 }
  }

  claim if any point in points { difference(quartile, point.price) <= 0 } {
    any point in points { difference(figure, point.price) <= 0 }
  }
}

proof fn figures_keep_order(
  low: Fraction,
  low_figure: Fraction,
  high: Fraction,
  high_figure: Fraction,
  step: Step?,
  points: [Point],
) {
  require difference(low, high) <= 0
  require is_reported_as(low_figure, low, step, points),
    is_reported_as(high_figure, high, step, points)
  claim difference(low_figure, high_figure) <= 0

  size = step else return
  multiples_keep_order(low, high, size)
}

// The second claim is for when only one of the two is rounded: it can't pass the other.
proof fn multiples_keep_order(low: Fraction, high: Fraction, step: Step) {
  require difference(low, high) <= 0
  claim nearest(low, step) <= nearest(high, step)
  claim if nearest(low, step) != nearest(high, step) {
    low.top() <= nearest(high, step) * low.bottom()
      and nearest(low, step) * high.bottom() <= high.top()
  }

  (below, above) = (nearest(low, step), nearest(high, step))

  // Each number is within half a step of its multiple, so `below` can't be a whole step higher.
  prove (2 * below - step) * low.bottom() * high.bottom() <= 2 * low.top() * high.bottom()
  prove 2 * high.top() * low.bottom() < (2 * above + step) * high.bottom() * low.bottom()
  prove below < above + step
  prove below == above or below + step <= above
}
