// Rounds a quartile to the user's step, for the report.
part proofs/rounding

import big { Nat }
import ./fraction { Fraction, difference, has_same_value }
import ./quartiles { Point, Quartiles, are_quartiles }
import ./rational { Rational, whole }

pub type Step = Int where 1 <= it <= 1_000_000

// How an amount came from its quartile. The report's note is made from this alone.
pub type Rounding =
  | unchanged  // There's no step, or the quartile is a multiple of it.
  | nearest(quartile: Fraction)
  | inward(quartile: Fraction)  // The nearest is outside the prices, so it went the other way.
  | no_multiple                 // No multiple is within the prices, so it stayed as it was.

// A quartile as the value range shows it.
pub data Rounded { amount: Fraction, rounding: Rounding }

// The multiple of `step` that's nearest to `number`. Of two that are as near, it's the higher.
spec fn nearest(number: Fraction, step: Step) -> Int {
  claim result % step == 0
  claim -step * number.bottom()
    < 2 * (result * number.bottom() - number.top())
    <= step * number.bottom()

  step * number.value().over(whole(step)).nearest_whole()
}

// The multiple on the other side of `number` from its nearest.
spec fn neighbor(number: Fraction, step: Step) -> Int {
  claim result % step == 0 and result >= 0

  plain = nearest(number, step)
  if whole(plain).is_above(number.value()) { plain - step } else { plain + step }
}

// Whether `amount` is neither below all of the prices nor above them all.
spec fn is_in_range(amount: Rational, points: [Point]) -> Bool {
  (any point in points { not point.price.value().is_above(amount) })
    and any point in points { not amount.is_above(point.price.value()) }
}

spec fn is_multiple(amount: Rational, step: Step) -> Bool {
  amount.bottom == 1 and amount.top % step == 0
}

// The amount is a Rational, since an `any` or an `every` over Ints would stop at 64 bits.
spec fn is_allowed(amount: Rational, step: Step, points: [Point]) -> Bool {
  opaque
  is_multiple(amount, step) and is_in_range(amount, points)
}

spec fn has_multiple(step: Step, points: [Point]) -> Bool {
  any amount: Rational { is_allowed(amount, step, points) }
}

// Whether `amount` is nearer to `number` than `other` is, or is as near and no lower.
spec fn is_preferred(amount: Int, other: Int, number: Fraction) -> Bool {
  opaque
  gap = (amount * number.bottom() - number.top()).abs()
  other_gap = (other * number.bottom() - number.top()).abs()
  gap < other_gap or (gap == other_gap and amount >= other)
}

spec fn is_nearest_allowed(
  amount: Rational,
  quartile: Fraction,
  step: Step,
  points: [Point],
) -> Bool {
  is_allowed(amount, step, points) and every other: Rational {
    if is_allowed(other, step, points) { is_preferred(amount.top, other.top, quartile) }
  }
}

spec fn is_reported_as(amount: Fraction, quartile: Fraction, step: Step?, points: [Point]) -> Bool {
  if step is some(size) and has_multiple(size, points) {
    is_nearest_allowed(amount.value(), quartile, size, points)
  } else {
    identical(amount, quartile)
  }
}

spec fn rounding_of(quartile: Fraction, step: Step?, points: [Point]) -> Rounding {
  size = step else return :unchanged
  if not has_multiple(size, points) { return :no_multiple }
  plain = whole(nearest(quartile, size))
  if plain.equals(quartile.value()) { return :unchanged }
  if is_in_range(plain, points) { :nearest(quartile) } else { :inward(quartile) }
}

// The value range may never leave the prices that it rests on. So a quartile goes to the nearest
// multiple that's within those of `points`.
pub fn Rounded.of(quartile: Fraction, step: Step?, points: [Point]) -> Rounded {
  // Every true quartile is in range, as `range_is_sound` shows.
  claim if is_in_range(quartile.value(), points) {
    is_reported_as(result.amount, quartile, step, points)
      and result.rounding == rounding_of(quartile, step, points)
  }

  // A note says where the amount came from exactly when it was changed, and has the exact quartile.
  claim (result.rounding is :nearest(_) | :inward(_)) != has_same_value(result.amount, quartile)
  claim if result.rounding is :nearest(source) | :inward(source) { identical(source, quartile) }

  size = step else return Rounded { amount: quartile, rounding: :unchanged }
  plain = nearest_multiple(quartile, size)
  if is_within(plain, points) {
    proof nearest_is_best(quartile, size, points)
    is_exact = plain.distance(quartile).is_zero()
    return Rounded {
      amount: plain,
      rounding: if is_exact { :unchanged } else { :nearest(quartile) },
    }
  }

  inward = step_toward(plain, quartile, size)
  proof neighbor_is_next_best(quartile, size, points)
  if is_within(inward, points) {
    return Rounded { amount: inward, rounding: :inward(quartile) }
  }

  Rounded { amount: quartile, rounding: :no_multiple }
}

fn step_toward(multiple: Fraction, number: Fraction, step: Step) -> Fraction {
  proved require multiple.value() == whole(nearest(number, step))
  claim result.value() == whole(neighbor(number, step))

  size = Fraction(u64(step))

  // A Fraction can't be negative, so it has no `minus`. But a multiple that's above `number` is at
  // least one step, so its distance from the step is what subtracting would leave.
  if number.is_below(multiple) { multiple.distance(size) } else { multiple.plus(size) }
}

fn nearest_multiple(number: Fraction, step: Step) -> Fraction {
  claim result.value() == whole(nearest(number, step))

  size = u64(step)
  steps = number.over(Fraction(size)).nearest_whole()
  Fraction.ratio(steps.mul(Nat.from_u64(size)), Nat.from_u64(1))
}

fn is_within(amount: Fraction, points: [Point]) -> Bool {
  claim result == is_in_range(amount.value(), points)

  points.any(point => not amount.is_below(point.price))
    and points.any(point => not point.price.is_below(amount))
}

// Whatever the step, the reported range never runs backward, or outside the prices that it rests
// on.
pub proof fn range_is_sound(points: [Point], exact: Quartiles, step: Step?) {
  require are_quartiles(points, exact)
  claim every quartile in [exact.lower, exact.median, exact.upper] {
    is_in_range(quartile.value(), points)
  }

  claim if Rounded.of(exact.lower, step, points) returns lower
      and Rounded.of(exact.median, step, points) returns median
      and Rounded.of(exact.upper, step, points) returns upper {
    difference(lower.amount, median.amount) <= 0
      and difference(median.amount, upper.amount) <= 0
      and every each in [lower, median, upper] { is_in_range(each.amount.value(), points) }
  }

  // If any multiple is within the prices, all three amounts are multiples.
  claim every quartile in [exact.lower, exact.median, exact.upper] {
    if step is some(size)
        and has_multiple(size, points)
        and Rounded.of(quartile, step, points) returns rounded {
      is_multiple(rounded.amount.value(), size)
    }
  }

  quartiles.range_is_sound(points, exact)
  quartiles_are_in_range(points, exact)
  if Rounded.of(exact.lower, step, points) returns lower
      and Rounded.of(exact.median, step, points) returns median
      and Rounded.of(exact.upper, step, points) returns upper {
    amounts_keep_order(exact.lower, lower.amount, exact.median, median.amount, step, points)
    amounts_keep_order(exact.median, median.amount, exact.upper, upper.amount, step, points)
  }
}
