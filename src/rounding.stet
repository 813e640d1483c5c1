// Rounds a quartile to the user's step, for the report.
import big { Nat }
import ./fraction { Fraction }
import ./quartiles { Point }

pub type Step = Int where 1 <= it <= 1_000_000

// One figure of the value range. If the step changed it, it has the quartile that it came from.
pub data Figure { amount: Fraction, rounded_from: Fraction? = none }

// The value range may never leave the prices that it rests on. So a quartile stays as it is if its
// nearest multiple is outside those of `points`.
pub fn Figure.of(quartile: Fraction, step: Step?, points: [Point]) -> Figure {
  unchanged = Figure { amount: quartile }
  multiple = nearest_multiple(quartile, step else return unchanged)
  if multiple.distance(quartile).is_zero() or not is_within(multiple, points) { return unchanged }
  Figure { amount: multiple, rounded_from: quartile }
}

// Exactly halfway goes up.
fn nearest_multiple(number: Fraction, step: Step) -> Fraction {
  size = Nat.from_u64(u64(step))
  divisor = number.denominator.mul(size).to_integer()
  steps =
    number.numerator.to_integer().div_rounded(divisor, :half_up) else panic("a step isn't zero")
  Fraction.ratio(steps.magnitude.mul(size), Nat.from_u64(1))
}

fn is_within(amount: Fraction, points: [Point]) -> Bool {
  points.any(point => not amount.is_below(point.price))
    and points.any(point => not point.price.is_below(amount))
}
