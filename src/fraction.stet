// Exact fractions of any size, which are never negative. Prices stay in this form until they're
// printed, so rounding can't decide a comparison.
part proofs/fraction

import big { Nat, power }
import ./rational { Rational }

// It isn't kept in lowest terms, so compare values with `is_below`, and not `==`.
pub type Fraction { pub readonly numerator: Nat, pub readonly denominator: Nat }
  where not denominator.is_zero()

// A price, an index level or a condition factor.
pub type Positive = Fraction where not it.is_zero()

// The numerator and the denominator, for claims.
pub spec fn Fraction.top(self) -> Int {
  claim result >= 0

  @numerator.value()
}

pub spec fn Fraction.bottom(self) -> Int {
  claim result > 0

  @denominator.value()
}

pub spec fn Fraction.value(self) -> Rational { Rational { top: @top(), bottom: @bottom() } }

// `a - b`, times both denominators. Its sign says which is larger.
pub spec fn difference(a: Fraction, b: Fraction) -> Int {
  a.top() * b.bottom() - b.top() * a.bottom()
}

pub spec fn has_same_value(a: Fraction, b: Fraction) -> Bool { difference(a, b) == 0 }

pub fn Fraction.new(numerator: u64, denominator: u64 = 1) -> Fraction {
  require denominator > 0
  claim result.top() == numerator and result.bottom() == denominator

  Fraction { numerator: Nat.from_u64(numerator), denominator: Nat.from_u64(denominator) }
}

pub fn Fraction.ratio(take part: Nat, take whole: Nat) -> Fraction {
  require not whole.is_zero()

  Fraction { numerator: part, denominator: whole }
}

spec fn is_digits(text: [u8]) -> Bool {
  text.size > 0 and every c in text { '0' <= c <= '9' }
}

// Whether `text` is digits, with an optional decimal point between them, such as 350000 or 1.025.
pub spec fn is_decimal(text: [u8]) -> Bool {
  (whole, after_point) = text.cut('.')
  is_digits(whole) and if after_point is some(places) { is_digits(places) }
}

// Whether `number` is the digits before the point, plus those after it over a power of ten.
pub spec fn is_written_as(number: Fraction, text: [u8]) -> Bool {
  (whole, after_point) = text.cut('.')
  places = after_point else []
  scale = power(10, places.size)
  number.top() * scale
    == number.bottom() * (value_of_digits(whole, 10) * scale + value_of_digits(places, 10))
}

pub fn Fraction.parse(text: Str) -> Fraction? {
  claim (result is not none) == is_decimal(text)
  claim if result is some(number) { is_written_as(number, text) }

  (whole, after_point) = text.cut('.')
  if whole.is_empty() or after_point == "" { return none }
  places = after_point else ""
  numerator = try Nat.parse_decimal(whole + places, max_digits: text.size)
  proof digits_join(whole, places)
  Fraction { numerator, denominator: Nat.from_u64(10).pow(places.size) }
}

// Exactly halfway goes up.
pub fn Fraction.nearest_whole(take self) -> Nat {
  claim result.value() == (old self).value().nearest_whole()

  Fraction { numerator, denominator } = take self
  (top, bottom) = (numerator.to_integer(), denominator.to_integer())
  rounded = top.div_rounded(bottom, :half_up) else panic("a denominator isn't zero")
  rounded.magnitude
}

// The whole number that's nearest to `number * scale`. Of two that are as near, it's the higher.
pub spec fn nearest_units(number: Fraction, scale: Int) -> Int {
  claim -number.bottom() < 2 * (result * number.bottom() - number.top() * scale) <= number.bottom()

  Rational { top: number.top() * scale, bottom: number.bottom() }.nearest_whole()
}

pub spec fn fixed_text(number: Fraction, places: Int) -> [u8] {
  scale = power(10, places)
  units = nearest_units(number, scale)
  decimal_with_commas(units / scale) + ['.'] + zero_padded(units % scale, places)
}

// Rounds to `places` decimal places, with a half going up, and groups the thousands.
pub fn Fraction.to_fixed(self, places: Size) -> Text {
  require places > 0
  claim result == fixed_text(self, places)

  scale = Nat.from_u64(10).pow(places)
  units = Fraction { numerator: @numerator.mul(scale), denominator: @denominator }.nearest_whole()
  parts = units.div_rem(scale) else panic("a power of ten isn't zero")
  whole = parts.quotient.decimal().with_commas()
  after_point = parts.remainder.decimal().pad_start(places, '0')
  proof digits_are_single_bytes(decimal(parts.remainder.value()))
  "{whole}.{after_point}"
}

pub fn Fraction.is_zero(self) -> Bool {
  claim result == (@top() == 0)

  @numerator.is_zero()
}

// Returns a number below zero if this is less than `other`, above zero if it's more, or else zero.
pub fn Fraction.compare(self, other: Fraction) -> Int {
  claim (result < 0) == (difference(self, other) < 0)
  claim (result == 0) == has_same_value(self, other)

  // A sort calls this so often that it pays to avoid multiplying Nats, which allocates.
  if small_product(@numerator, other.denominator) is some(own)
      and small_product(other.numerator, @denominator) is some(others) {
    return Int(own > others) - Int(own < others)
  }

  if @denominator == other.denominator { return @numerator.compare(other.numerator) }
  @numerator.mul(other.denominator).compare(other.numerator.mul(@denominator))
}

// Returns none unless both fit in an Int.
fn small_product(a: Nat, b: Nat) -> i128? {
  claim if result is some(product) { product == a.value() * b.value() }

  i128(try Int.of(try a.to_u64())) * i128(try Int.of(try b.to_u64()))
}

pub fn Fraction.is_below(self, other: Fraction) -> Bool {
  claim result == (difference(self, other) < 0)

  @compare(other) < 0
}

pub fn Fraction.plus(self, other: Fraction) -> Fraction {
  claim result.top() == @top() * other.bottom() + other.top() * @bottom()
  claim result.bottom() == @bottom() * other.bottom()

  Fraction {
    numerator: @numerator.mul(other.denominator).add(other.numerator.mul(@denominator)),
    denominator: @denominator.mul(other.denominator),
  }
}

pub fn Fraction.times(self, other: Fraction) -> Fraction {
  claim result.top() == @top() * other.top() and result.bottom() == @bottom() * other.bottom()

  Fraction {
    numerator: @numerator.mul(other.numerator),
    denominator: @denominator.mul(other.denominator),
  }
}

pub fn Fraction.over(self, divisor: Positive) -> Fraction {
  claim result.top() == @top() * divisor.bottom() and result.bottom() == @bottom() * divisor.top()

  Fraction {
    numerator: @numerator.mul(divisor.denominator),
    denominator: @denominator.mul(divisor.numerator),
  }
}

// Whether `middle` is `(a + b) / 2`.
pub spec fn is_midpoint(middle: Fraction, a: Fraction, b: Fraction) -> Bool {
  middle.top() * 2 * a.bottom() * b.bottom()
    == middle.bottom() * (a.top() * b.bottom() + b.top() * a.bottom())
}

pub fn Fraction.midpoint(self, other: Fraction) -> Fraction {
  claim is_midpoint(result, self, other)

  @plus(other).over(Fraction(2))
}

// Whether `distance` is how far apart `a` and `b` are.
pub spec fn is_distance(distance: Fraction, a: Fraction, b: Fraction) -> Bool {
  distance.top() * a.bottom() * b.bottom()
    == distance.bottom() * max(difference(a, b), difference(b, a))
}

pub fn Fraction.distance(self, other: Fraction) -> Fraction {
  claim is_distance(result, self, other)
  claim result.top() == max(difference(self, other), difference(other, self))
  claim result.bottom() == @bottom() * other.bottom()

  own = @numerator.mul(other.denominator).to_integer()
  others = other.numerator.mul(@denominator).to_integer()
  Fraction {
    numerator: own.sub(others).magnitude,
    denominator: @denominator.mul(other.denominator),
  }
}

// How a number prints depends on its value alone, and not on the terms that it was worked out in.
pub proof fn equal_values_print_alike(a: Fraction, b: Fraction, places: Int) {
  require has_same_value(a, b)
  claim fixed_text(a, places) == fixed_text(b, places)

  rounding_keeps_order(a, b, power(10, places))
  rounding_keeps_order(b, a, power(10, places))
}

// Rounding can't turn a range backward.
pub proof fn rounding_keeps_order(a: Fraction, b: Fraction, scale: Int) {
  require scale > 0, difference(a, b) <= 0
  claim nearest_units(a, scale) <= nearest_units(b, scale)

  (low, high) = (2 * nearest_units(a, scale) - 1, 2 * nearest_units(b, scale) + 1)

  // Each is within half a unit of what it rounds to.
  prove low * a.bottom() * b.bottom() <= 2 * scale * a.top() * b.bottom()
  prove 2 * scale * b.top() * a.bottom() < high * b.bottom() * a.bottom()
  prove 2 * scale * difference(a, b) <= 0
}

pub proof fn order_is_transitive(a: Fraction, b: Fraction, c: Fraction) {
  claim if difference(a, b) <= 0 and difference(b, c) <= 0 { difference(a, c) <= 0 }
  claim if difference(a, b) < 0 and difference(b, c) <= 0 { difference(a, c) < 0 }
  claim if difference(a, b) <= 0 and difference(b, c) < 0 { difference(a, c) < 0 }

  prove difference(a, c) * b.bottom()
    == difference(a, b) * c.bottom() + difference(b, c) * a.bottom()
}

pub proof fn equal_values_compare_alike(
  a: Fraction,
  like_a: Fraction,
  b: Fraction,
  like_b: Fraction,
) {
  require has_same_value(a, like_a), has_same_value(b, like_b)
  claim (difference(a, b) < 0) == (difference(like_a, like_b) < 0)
  claim (difference(a, b) <= 0) == (difference(like_a, like_b) <= 0)

  order_is_transitive(like_a, a, b)
  order_is_transitive(like_a, b, like_b)
  order_is_transitive(a, like_a, like_b)
  order_is_transitive(a, like_b, b)
}

// Whether `number` is `top / bottom`.
pub spec fn has_value(number: Fraction, top: Int, bottom: Int) -> Bool {
  bottom > 0 and number.top() * bottom == number.bottom() * top
}

// Fractions compare as their values do, whatever terms those are given in.
pub proof fn compare_by_value(
  a: Fraction,
  a_top: Int,
  a_bottom: Int,
  b: Fraction,
  b_top: Int,
  b_bottom: Int,
) {
  require has_value(a, a_top, a_bottom), has_value(b, b_top, b_bottom)
  claim (difference(a, b) < 0) == (a_top * b_bottom < b_top * a_bottom)
  claim has_same_value(a, b) == (a_top * b_bottom == b_top * a_bottom)

  prove difference(a, b) * (a_bottom * b_bottom)
    == (a_top * b_bottom - b_top * a_bottom) * (a.bottom() * b.bottom())
}

pub proof fn equal_ratios_compare_alike(
  a: Fraction,
  like_a: Fraction,
  top: Int,
  bottom: Int,
  like_top: Int,
  like_bottom: Int,
) {
  require has_same_value(a, like_a),
    bottom > 0,
    like_bottom > 0,
    top * like_bottom == like_top * bottom
  claim (a.top() * bottom < top * a.bottom())
    == (like_a.top() * like_bottom < like_top * like_a.bottom())
  claim (a.top() * bottom == top * a.bottom())
    == (like_a.top() * like_bottom == like_top * like_a.bottom())

  big.multiply_both_sides(
    bottom * like_bottom,
    a.top() * like_a.bottom(),
    like_a.top() * a.bottom(),
  )
}

// Equal values are equally far apart. Both sides are distances, times all four denominators.
pub proof fn equal_values_are_as_far_apart(
  a: Fraction,
  like_a: Fraction,
  b: Fraction,
  like_b: Fraction,
) {
  require has_same_value(a, like_a), has_same_value(b, like_b)
  claim max(difference(a, b), difference(b, a)) * (like_a.bottom() * like_b.bottom())
    == max(difference(like_a, like_b), difference(like_b, like_a)) * (a.bottom() * b.bottom())

  prove difference(a, b) * (like_a.bottom() * like_b.bottom())
    == difference(like_a, like_b) * (a.bottom() * b.bottom())
}

pub proof fn midpoints_keep_order(
  first: Fraction,
  a: Fraction,
  b: Fraction,
  second: Fraction,
  c: Fraction,
  d: Fraction,
) {
  require is_midpoint(first, a, b), is_midpoint(second, c, d)
  require difference(a, c) <= 0, difference(b, d) <= 0
  claim difference(first, second) <= 0

  scale = 2 * a.bottom() * b.bottom() * c.bottom() * d.bottom()
  gap = difference(a, c) * b.bottom() * d.bottom() + difference(b, d) * a.bottom() * c.bottom()

  // Both midpoints' equations are brought to the same scale, and then subtracted.
  big.multiply_both_sides(
    second.bottom() * c.bottom() * d.bottom(),
    first.top() * 2 * a.bottom() * b.bottom(),
    first.bottom() * (a.top() * b.bottom() + b.top() * a.bottom()),
  )
  big.multiply_both_sides(
    first.bottom() * a.bottom() * b.bottom(),
    second.top() * 2 * c.bottom() * d.bottom(),
    second.bottom() * (c.top() * d.bottom() + d.top() * c.bottom()),
  )
  prove difference(first, second) * scale == gap * first.bottom() * second.bottom()
  prove gap <= 0
  prove scale > 0
}

pub proof fn midpoint_is_between(middle: Fraction, a: Fraction, b: Fraction) {
  require is_midpoint(middle, a, b)
  claim difference(a, middle) <= 0 or difference(b, middle) <= 0
  claim difference(middle, a) <= 0 or difference(middle, b) <= 0

  if difference(a, b) <= 0 {
    midpoints_keep_order(a, a, a, middle, a, b)
    midpoints_keep_order(middle, a, b, b, b, b)
  } else {
    midpoints_keep_order(b, b, b, middle, a, b)
    midpoints_keep_order(middle, a, b, a, a, a)
  }
}
