// Tells when a kept sale was adjusted by so much that one of its figures may be wrong.
part proofs/large_gross

import ../comparables { Comparable }
import ../fraction { Fraction }
import ../rational { Rational, whole }
import ../records { House }

const usual_percent = 25

pub data LargeGross { comparable: Comparable, percent: Fraction }

// All that decides which sale is named.
spec data Rank { gross: Rational, price: Rational, id: Text }

spec fn rank(comparable: Comparable, house: House) -> Rank {
  Rank { gross: comparable.gross(house), price: comparable.price.value(), id: comparable.sale.id }
}

spec fn Rank.is_above(self, other: Rank) -> Bool {
  opaque
  if not @gross.equals(other.gross) { return @gross.is_above(other.gross) }
  if @price.equals(other.price) { @id < other.id } else { other.price.is_above(@price) }
}

spec fn is_large(gross: Rational) -> Bool { gross.is_above(whole(25)) }

// Whether `found` is the kept sale that ranks highest, or is none if no gross is over 25%.
pub spec fn is_largest(found: LargeGross?, kept: [Comparable], house: House) -> Bool {
  large = found else return every each in kept { not is_large(each.gross(house)) }
  (any each in kept { identical(each, large.comparable) })
    and large.percent.value() == large.comparable.gross(house)
    and is_large(large.percent.value())
    and every each in kept {
      not rank(each, house).is_above(rank(large.comparable, house))
    }
}

// Returns the sale with the largest gross adjustment, unless that's 25% or less.
pub fn LargeGross.among(kept: [Comparable], house: House) -> LargeGross? {
  claim is_largest(result, kept, house)

  usual = Fraction(usual_percent)
  var largest: LargeGross? = none
  for at, comparable in kept {
    invariant is_largest(largest, kept[..at], house)

    found = LargeGross { comparable, percent: comparable.grid(house).gross }
    leads = if largest is some(leader) {
      found.outranks(leader)
    } else {
      usual.is_below(found.percent)
    }

    proof largest_extends(largest, found, kept, at, house)
    if leads { largest = found }
  }

  largest
}

spec fn LargeGross.rank(self) -> Rank {
  Rank { gross: @percent.value(), price: @comparable.price.value(), id: @comparable.sale.id }
}

// Of equals, the first in the Kept table wins.
fn LargeGross.outranks(self, other: LargeGross) -> Bool {
  claim result == @rank().is_above(other.rank())

  order = @percent.compare(other.percent)
  if order == 0 { @comparable.is_listed_before(other.comparable) } else { order > 0 }
}

// Whether each sale of `a` is also in `b`, with the same gross and adjusted price.
pub spec fn have_twins(a: [Comparable], b: [Comparable], house: House) -> Bool {
  every one in a {
    any other in b { are_twins(one, other, house) }
  }
}

pub spec fn are_twins(a: Comparable, b: Comparable, house: House) -> Bool {
  a.sale.id == b.sale.id
    and a.gross(house) == b.gross(house)
    and fraction.has_same_value(a.price, b.price)
}

pub spec fn is_same_warning(a: LargeGross?, b: LargeGross?) -> Bool {
  one = a else return b is none
  other = b else return false
  one.comparable.sale.id == other.comparable.sale.id
    and fraction.has_same_value(one.percent, other.percent)
}

// The same sales in another order get the same warning.
pub proof fn largest_match(
  of_a: LargeGross?,
  a: [Comparable],
  of_b: LargeGross?,
  b: [Comparable],
  house: House,
) {
  require have_twins(a, b, house), have_twins(b, a, house)
  require is_largest(of_a, a, house), is_largest(of_b, b, house)
  claim is_same_warning(of_a, of_b)

  // Each has a twin in the other list, so neither ranks above the other.
  if of_a is some(one) and of_b is some(other) {
    twin_is_no_higher(one.comparable, other.comparable, b, house)
    twin_is_no_higher(other.comparable, one.comparable, a, house)
  }
}
