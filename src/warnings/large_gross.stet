// Tells when a kept sale was adjusted by so much that one of its figures may be wrong.
part proofs/large_gross

import ../adjustment { is_usable }
import ../comparables { Comparable, sales_of }
import ../fraction { Fraction }
import ../grid
import ../rational { Rational, whole }
import ../records { House, Market }

const usual_percent = 25

pub data LargeGross { comparable: Comparable, percent: Fraction }

// All that decides which sale is named.
spec data Rank { gross: Rational, price: Rational, id: Text }

spec fn rank(comparable: Comparable, house: House) -> Rank {
  Rank { gross: comparable.gross(house), price: comparable.price.value(), id: comparable.sale.id }
}

spec fn Rank.is_above(self, other: Rank) -> Bool {
  opaque
  if not @gross.equals(other.gross) { return @gross.is_above(other.gross) }
  if @price.equals(other.price) { @id < other.id } else { other.price.is_above(@price) }
}

spec fn is_large(gross: Rational) -> Bool { gross.is_above(whole(25)) }

// Whether `found` is the kept sale that ranks highest, or is none if no gross is over 25%.
pub spec fn is_largest(found: LargeGross?, kept: [Comparable], house: House) -> Bool {
  large = found else return every each in kept { not is_large(each.gross(house)) }
  (any each in kept { identical(each, large.comparable) })
    and large.percent.value().equals(large.comparable.gross(house))
    and is_large(large.comparable.gross(house))
    and every each in kept {
      not rank(each, house).is_above(rank(large.comparable, house))
    }
}

// Returns the sale with the largest gross adjustment, unless that's 25% or less.
pub fn LargeGross.among(kept: [Comparable], house: House) -> LargeGross? {
  claim is_largest(result, kept, house)
  claim if result is some(large) { large.percent.value() == large.comparable.gross(house) }

  usual = Fraction(usual_percent)
  var largest: LargeGross? = none
  for at, comparable in kept {
    invariant is_largest(largest, kept[..at], house)

    percent = comparable.grid(house).gross
    leads = if largest is some(leader) {
      leader.is_outranked_by(comparable, percent)
    } else {
      usual.is_below(percent)
    }

    proof largest_extends(largest, LargeGross { comparable, percent }, kept, at, house)
    if leads { largest = LargeGross { comparable, percent } }
  }

  largest
}

spec fn LargeGross.rank(self) -> Rank {
  Rank { gross: @percent.value(), price: @comparable.price.value(), id: @comparable.sale.id }
}

// Of equals, the first in the Kept table wins.
fn LargeGross.is_outranked_by(self, other: Comparable, percent: Fraction) -> Bool {
  claim result == LargeGross { comparable: other, percent }.rank().is_above(@rank())

  order = percent.compare(@percent)
  if order == 0 { other.is_listed_before(@comparable) } else { order > 0 }
}

pub spec fn is_same_warning(a: LargeGross?, b: LargeGross?) -> Bool {
  one = a else return b is none
  other = b else return false
  one.comparable.sale.id == other.comparable.sale.id
    and fraction.has_same_value(one.percent, other.percent)
}

// The same sales in another order get the same warning.
pub proof fn largest_match(
  of_a: LargeGross?,
  a: [Comparable],
  of_b: LargeGross?,
  b: [Comparable],
  house: House,
  market: Market,
) {
  require is_permutation(sales_of(a), sales_of(b))
  require every each in a { is_usable(each, house, market, none) }
  require every each in b { is_usable(each, house, market, none) }
  require is_largest(of_a, a, house), is_largest(of_b, b, house)
  claim is_same_warning(of_a, of_b)

  // Each has a twin in the other list, so neither ranks above the other.
  kept_sales_have_twins(a, b, house, market)
  kept_sales_have_twins(b, a, house, market)
  if of_a is some(one) and of_b is some(other) {
    twin_is_no_higher(one.comparable, other.comparable, b, house)
    twin_is_no_higher(other.comparable, one.comparable, a, house)
    (gross, other_gross) = (one.comparable.gross(house), other.comparable.gross(house))
    rational.equals_is_transitive(one.percent.value(), gross, other_gross)
    rational.equals_is_transitive(one.percent.value(), other_gross, other.percent.value())
  }
}

// Features that every kept sale matches don't change the warning.
pub proof fn largest_holds_without_features(
  found: LargeGross?,
  kept: [Comparable],
  house: House,
  bare: House,
) {
  require bare.features.size == 0, every each in kept { grid.matches(each.sale, house.features) }
  require is_largest(found, kept, house)
  claim is_largest(found, kept, bare)

  prove every each in kept {
    each.gross(house).equals(each.gross(bare))
      and is_large(each.gross(house)) == is_large(each.gross(bare))
  } by {
    gross_holds_without_features(each, house, bare)
  }

  if found is some(large) {
    named = large.comparable
    prove every each in kept { not rank(each, bare).is_above(rank(named, bare)) } by {
      equal_grosses_rank_alike(each, named, house, bare)
    }
  }
}
