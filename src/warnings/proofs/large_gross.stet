part of large_gross

proof fn is_above_one(a: Rational, b: Rational, c: Rational) {
  claim if a.is_above(c) { a.is_above(b) or b.is_above(c) }
}

// If `a` ranks above `c`, any third rank is below the one or above the other.
proof fn ranks_are_ordered(a: Rank, b: Rank, c: Rank) {
  claim if a.is_above(c) { not c.is_above(a) and (a.is_above(b) or b.is_above(c)) }
}

proof fn largest_extends(
  largest: LargeGross?,
  found: LargeGross,
  kept: [Comparable],
  at: Int,
  house: House,
) {
  require 0 <= at < kept.size, is_largest(largest, kept[..at], house)
  require identical(found.comparable, kept[at]), found.percent.value() == kept[at].gross(house)

  spec leads = if largest is some(leader) {
    found.rank().is_above(leader.rank())
  } else {
    is_large(found.percent.value())
  }

  claim if leads {
    is_largest(found, kept[..at + 1], house)
  } else {
    is_largest(largest, kept[..at + 1], house)
  }

  prove every each in kept[..at + 1] {
    if leads { not rank(each, house).is_above(found.rank()) }
  } by {
    if largest is some(leader) {
      ranks_are_ordered(rank(each, house), leader.rank(), found.rank())
    } else {
      is_above_one(each.gross(house), whole(25), found.percent.value())
    }
  }
}

proof fn twin_is_no_higher(
  one: Comparable,
  highest: Comparable,
  others: [Comparable],
  house: House,
) {
  require any other in others { are_twins(one, other, house) }
  require every other in others { not rank(other, house).is_above(rank(highest, house)) }
  claim not rank(one, house).is_above(rank(highest, house))

  if others.find_where(other => are_twins(one, other, house)) is some(twin) {
    ranks_are_ordered(rank(one, house), rank(others[twin], house), rank(highest, house))
  }
}
