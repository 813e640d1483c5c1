// School arithmetic on fractions, for claims. It's never built, and its numbers have no limit.

pub spec data Rational { top: Int, bottom: Int } where bottom > 0

pub spec fn whole(number: Int) -> Rational { Rational { top: number, bottom: 1 } }

// `==` compares the terms, and this compares the values.
pub spec fn Rational.equals(self, other: Rational) -> Bool {
  @top * other.bottom == other.top * @bottom
}

pub spec fn Rational.is_above(self, other: Rational) -> Bool {
  @top * other.bottom > other.top * @bottom
}

pub spec fn Rational.negated(self) -> Rational { Rational { top: -@top, bottom: @bottom } }

pub spec fn Rational.size(self) -> Rational { Rational { top: max(@top, -@top), bottom: @bottom } }

// `plus` and `times` are opaque, so that proofs about lists of sales don't multiply them out.
pub spec fn Rational.plus(self, other: Rational) -> Rational {
  opaque
  Rational { top: @top * other.bottom + other.top * @bottom, bottom: @bottom * other.bottom }
}

pub spec fn Rational.minus(self, other: Rational) -> Rational { @plus(other.negated()) }

pub spec fn Rational.times(self, other: Rational) -> Rational {
  opaque
  Rational { top: @top * other.top, bottom: @bottom * other.bottom }
}

pub spec fn Rational.over(self, divisor: Rational) -> Rational {
  require divisor.top > 0

  Rational { top: @top * divisor.bottom, bottom: @bottom * divisor.top }
}

// Of two whole numbers that are as near, it's the higher.
pub spec fn Rational.nearest_whole(self) -> Int { (2 * @top + @bottom).floor_div(2 * @bottom) }

pub spec fn sum(numbers: [Rational]) -> Rational {
  last = numbers.last() else return whole(0)
  sum(numbers[..numbers.size - 1]).plus(last)
}

pub proof fn equals_is_transitive(a: Rational, b: Rational, c: Rational) {
  require a.equals(b), b.equals(c)
  claim a.equals(c)
}

pub proof fn equals_share_a_sign(a: Rational, b: Rational) {
  require a.equals(b)
  claim (a.top > 0) == (b.top > 0)
}

pub proof fn change_leads_there(from: Rational, to: Rational) {
  claim to.equals(from.plus(to.minus(from)))
}

// If all but the last amount lead from `start` to `reached`, and that one leads on to `next`, then
// all of them lead to `next`.
pub proof fn sum_extends(start: Rational, reached: Rational, amounts: [Rational], next: Rational) {
  require amounts.size > 0
  require reached.equals(start.plus(sum(amounts[..amounts.size - 1])))
  require next.equals(reached.plus(amounts[amounts.size - 1]))
  claim next.equals(start.plus(sum(amounts)))
}

pub proof fn sum_ignores_order(a: [Rational], b: [Rational]) {
  require is_permutation(a, b)
  decreases a.size
  claim sum(a) == sum(b)

  last = a.size - 1
  if last >= 0 and b.find_where(number => identical(number, a[last])) is some(twin) {
    sum_ignores_order(a[..last], b.without(twin))
    any_can_come_last(b, twin)
  }
}

proof fn any_can_come_last(numbers: [Rational], at: Int) {
  require 0 <= at < numbers.size
  decreases numbers.size
  claim sum(numbers) == sum(numbers.without(at)).plus(numbers[at])

  last = numbers.size - 1
  if at < last {
    any_can_come_last(numbers[..last], at)
    terms_can_swap(sum(numbers[..last].without(at)), numbers[at], numbers[last])
  }
}

proof fn terms_can_swap(start: Rational, a: Rational, b: Rational) {
  claim start.plus(a).plus(b) == start.plus(b).plus(a)
}
