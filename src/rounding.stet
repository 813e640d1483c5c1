// Rounds a quartile to the user's step, for the report.
part proofs/rounding

import big { Nat }
import ./fraction { Fraction, difference, has_same_value }
import ./quartiles { Point, Quartiles, are_quartiles }
import ./rational { Rational, whole }

pub type Step = Int where 1 <= it <= 1_000_000

// One figure of the value range. If the step changed it, it has the quartile that it came from.
pub data Figure { amount: Fraction, rounded_from: Fraction? = none }

// The multiple of `step` that's nearest to `number`. Of two that are as near, it's the higher.
spec fn nearest(number: Fraction, step: Step) -> Int {
  claim result % step == 0
  claim -step * number.bottom()
    < 2 * (result * number.bottom() - number.top())
    <= step * number.bottom()

  step * nearest_steps(number, step)
}

spec fn nearest_steps(number: Fraction, step: Step) -> Int {
  (2 * number.top() + step * number.bottom()).floor_div(2 * step * number.bottom())
}

// Whether `amount` is neither below all of the prices nor above them all.
spec fn is_in_range(amount: Rational, points: [Point]) -> Bool {
  (any point in points { not point.price.value().is_above(amount) })
    and any point in points { not amount.is_above(point.price.value()) }
}

spec fn is_allowed(amount: Int, step: Step, points: [Point]) -> Bool {
  amount % step == 0 and is_in_range(whole(amount), points)
}

spec fn has_multiple(step: Step, points: [Point]) -> Bool {
  any amount: Int { is_allowed(amount, step, points) }
}

spec fn is_reported_as(amount: Fraction, quartile: Fraction, step: Step?, points: [Point]) -> Bool {
  if step is some(size) and is_in_range(whole(nearest(quartile, size)), points) {
    amount.value() == whole(nearest(quartile, size))
  } else {
    identical(amount, quartile)
  }
}

// The value range may never leave the prices that it rests on. So a quartile stays as it is if its
// nearest multiple is outside those of `points`.
pub fn Figure.of(quartile: Fraction, step: Step?, points: [Point]) -> Figure {
  claim is_reported_as(result.amount, quartile, step, points)

  // The cents are never left on when there's a multiple to go to.
  claim if step is some(size)
      and is_in_range(quartile.value(), points)
      and has_multiple(size, points) {
    result.amount.bottom() == 1 and result.amount.top() % size == 0
  }

  // A figure says where it came from exactly when it was changed.
  claim (result.rounded_from is none) == has_same_value(result.amount, quartile)
  claim if result.rounded_from is some(source) { identical(source, quartile) }

  unchanged = Figure { amount: quartile }
  multiple = nearest_multiple(quartile, step else return unchanged)
  if not is_within(multiple, points) { return unchanged }
  if multiple.distance(quartile).is_zero() { return Figure { amount: multiple } }
  Figure { amount: multiple, rounded_from: quartile }
}

fn nearest_multiple(number: Fraction, step: Step) -> Fraction {
  claim result.value() == whole(nearest(number, step))

  size = u64(step)
  steps = nearest_whole(number.over(Fraction(size)))
  Fraction.ratio(steps.mul(Nat.from_u64(size)), Nat.from_u64(1))
}

// Exactly halfway goes up.
fn nearest_whole(number: Fraction) -> Nat {
  claim result.value() == fraction.nearest_units(number, 1)

  (top, bottom) = (number.numerator.to_integer(), number.denominator.to_integer())
  rounded = top.div_rounded(bottom, :half_up) else panic("a denominator isn't zero")
  rounded.magnitude
}

fn is_within(amount: Fraction, points: [Point]) -> Bool {
  claim result == is_in_range(amount.value(), points)

  points.any(point => not amount.is_below(point.price))
    and points.any(point => not point.price.is_below(amount))
}

// Whatever the step, the reported range never runs backward, or outside the prices that it rests
// on.
pub proof fn range_is_sound(points: [Point], exact: Quartiles, step: Step?) {
  require are_quartiles(points, exact)
  claim if Figure.of(exact.lower, step, points) returns lower
      and Figure.of(exact.median, step, points) returns median
      and Figure.of(exact.upper, step, points) returns upper {
    difference(lower.amount, median.amount) <= 0
      and difference(median.amount, upper.amount) <= 0
      and (any point in points { difference(point.price, lower.amount) <= 0 })
      and any point in points { difference(upper.amount, point.price) <= 0 }
  }

  quartiles.range_is_sound(points, exact)
  if Figure.of(exact.lower, step, points) returns lower
      and Figure.of(exact.median, step, points) returns median
      and Figure.of(exact.upper, step, points) returns upper {
    figures_keep_order(exact.lower, lower.amount, exact.median, median.amount, step, points)
    figures_keep_order(exact.median, median.amount, exact.upper, upper.amount, step, points)
    figure_stays_in_range(exact.lower, lower.amount, step, points)
    figure_stays_in_range(exact.upper, upper.amount, step, points)
  }
}
