// School arithmetic on fractions, for claims. It's never built, and its numbers have no limit.

pub spec data Rational { top: Int, bottom: Int } where bottom > 0

pub spec fn whole(number: Int) -> Rational { Rational { top: number, bottom: 1 } }

// `==` compares the terms, and this compares the values.
pub spec fn Rational.equals(self, other: Rational) -> Bool {
  @top * other.bottom == other.top * @bottom
}

pub spec fn Rational.is_above(self, other: Rational) -> Bool {
  @top * other.bottom > other.top * @bottom
}

pub spec fn Rational.negated(self) -> Rational { Rational { top: -@top, bottom: @bottom } }

pub spec fn Rational.size(self) -> Rational { Rational { top: max(@top, -@top), bottom: @bottom } }

pub spec fn Rational.plus(self, other: Rational) -> Rational {
  Rational { top: @top * other.bottom + other.top * @bottom, bottom: @bottom * other.bottom }
}

pub spec fn Rational.minus(self, other: Rational) -> Rational { @plus(other.negated()) }

pub spec fn Rational.times(self, other: Rational) -> Rational {
  Rational { top: @top * other.top, bottom: @bottom * other.bottom }
}

pub spec fn Rational.over(self, divisor: Rational) -> Rational {
  require divisor.top > 0

  Rational { top: @top * divisor.bottom, bottom: @bottom * divisor.top }
}

pub spec fn sum(numbers: [Rational]) -> Rational {
  last = numbers.last() else return whole(0)
  sum(numbers[..numbers.size - 1]).plus(last)
}
