// Exact fractions that may be negative, for rates and for the amounts that adjust a price.
import big { Integer }
import ./fraction { Fraction, is_decimal, is_written_as }
import ./rational { Rational }

// Like a Fraction, it isn't kept in lowest terms.
pub type Signed { numerator: Integer, denominator: Integer } where denominator.sign() > 0

pub spec fn Signed.value(self) -> Rational {
  Rational { top: @numerator.value(), bottom: @denominator.value() }
}

pub spec fn values(numbers: [Signed]) -> [Rational] { numbers.map(number => number.value()) }

pub fn Signed.new(take size: Fraction) -> Signed {
  claim result.value() == (old size).value()

  Signed { numerator: size.numerator.to_integer(), denominator: size.denominator.to_integer() }
}

// Reads a plain decimal, which may have a leading minus.
pub fn Signed.parse(text: Str) -> Signed? {
  claim (result is not none) == is_decimal(text.trim_prefix("-"))
  claim if result is some(number) {
    is_written_as(number.size(), text.trim_prefix("-"))
      and if text.starts_with("-") { number.value().top <= 0 } else { number.value().top >= 0 }
  }

  if text.strip_prefix("-") is some(rest) { return Signed(try Fraction.parse(rest)).negated() }
  Signed(try Fraction.parse(text))
}

pub fn Signed.size(self) -> Fraction {
  claim result.value() == @value().size()

  Fraction.ratio(@numerator.magnitude, @denominator.magnitude)
}

pub fn Signed.is_above_zero(self) -> Bool {
  claim result == (@value().top > 0)

  @numerator.sign() > 0
}

pub fn Signed.negated(self) -> Signed {
  claim result.value() == @value().negated()

  Signed { numerator: @numerator.neg(), denominator: @denominator }
}

pub fn Signed.plus(self, other: Signed) -> Signed {
  claim result.value() == @value().plus(other.value())

  Signed {
    numerator: @numerator.mul(other.denominator).add(other.numerator.mul(@denominator)),
    denominator: @denominator.mul(other.denominator),
  }
}

pub fn Signed.minus(self, other: Signed) -> Signed { @plus(other.negated()) }

pub fn Signed.times(self, other: Signed) -> Signed {
  claim result.value() == @value().times(other.value())

  Signed {
    numerator: @numerator.mul(other.numerator),
    denominator: @denominator.mul(other.denominator),
  }
}

pub fn sum(numbers: [Signed]) -> Signed {
  claim result.value() == rational.sum(values(numbers))

  var total = Signed(Fraction(0))
  for at, number in numbers {
    invariant total.value() == rational.sum(values(numbers[..at]))

    total = total.plus(number)
  }

  total
}

// Rounds the size, and then gives it a sign, unless it has rounded to zero.
pub fn Signed.to_fixed(self, places: Size) -> Text {
  require places > 0

  digits = @size().to_fixed(places)
  if digits == Fraction(0).to_fixed(places) { return digits }
  if @is_above_zero() { "+{digits}" } else { "-{digits}" }
}
