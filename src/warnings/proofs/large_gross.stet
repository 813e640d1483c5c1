part of large_gross

proof fn is_above_one(a: Rational, b: Rational, c: Rational) {
  claim if a.is_above(c) { a.is_above(b) or b.is_above(c) }
}

// If `a` ranks above `c`, any third rank is below the one or above the other.
proof fn ranks_are_ordered(a: Rank, b: Rank, c: Rank) {
  claim if a.is_above(c) { not c.is_above(a) and (a.is_above(b) or b.is_above(c)) }
}

proof fn largest_extends(
  largest: LargeGross?,
  found: LargeGross,
  kept: [Comparable],
  at: Int,
  house: House,
) {
  require 0 <= at < kept.size, is_largest(largest, kept[..at], house)
  require if largest is some(leader) { leader.percent.value() == leader.comparable.gross(house) }
  require identical(found.comparable, kept[at]), found.percent.value() == kept[at].gross(house)

  spec leads = if largest is some(leader) {
    found.rank().is_above(leader.rank())
  } else {
    is_large(found.percent.value())
  }

  claim if leads {
    is_largest(found, kept[..at + 1], house)
  } else {
    is_largest(largest, kept[..at + 1], house)
  }

  prove every each in kept[..at + 1] {
    if leads { not rank(each, house).is_above(found.rank()) }
  } by {
    if largest is some(leader) {
      ranks_are_ordered(rank(each, house), leader.rank(), found.rank())
    } else {
      is_above_one(each.gross(house), whole(25), found.percent.value())
    }
  }
}

// Whether each sale of `a` is also in `b`, with the same gross and adjusted price.
spec fn have_twins(a: [Comparable], b: [Comparable], house: House) -> Bool {
  every one in a {
    any other in b { are_twins(one, other, house) }
  }
}

spec fn are_twins(a: Comparable, b: Comparable, house: House) -> Bool {
  a.sale.id == b.sale.id
    and a.gross(house) == b.gross(house)
    and fraction.has_same_value(a.price, b.price)
}

proof fn kept_sales_have_twins(a: [Comparable], b: [Comparable], house: House, market: Market) {
  require is_permutation(sales_of(a), sales_of(b))
  require every each in a { is_usable(each, house, market, none) }
  require every each in b { is_usable(each, house, market, none) }
  claim have_twins(a, b, house)

  prove every i in 0..a.size {
    any other in b { are_twins(a[i], other, house) }
  } by {
    if sales_of(b).find_where(sale => identical(sale, sales_of(a)[i])) is some(twin) {
      adjustment.price_is_unique(a[i].price, b[twin].price, a[i].sale, house, market)
    }
  }
}

proof fn twin_is_no_higher(
  one: Comparable,
  highest: Comparable,
  others: [Comparable],
  house: House,
) {
  require any other in others { are_twins(one, other, house) }
  require every other in others { not rank(other, house).is_above(rank(highest, house)) }
  claim not rank(one, house).is_above(rank(highest, house))

  if others.find_where(other => are_twins(one, other, house)) is some(twin) {
    ranks_are_ordered(rank(one, house), rank(others[twin], house), rank(highest, house))
  }
}

proof fn gross_holds_without_features(kept: Comparable, house: House, bare: House) {
  require bare.features.size == 0, grid.matches(kept.sale, house.features)
  claim kept.gross(house).equals(kept.gross(bare))
  claim is_large(kept.gross(house)) == is_large(kept.gross(bare))

  grid.matches_add_no_gross(
    kept.sale,
    kept.index_ratio.value(),
    kept.condition_ratio.value(),
    house.features,
  )
}

proof fn equal_grosses_rank_alike(a: Comparable, b: Comparable, house: House, bare: House) {
  require a.gross(house).equals(a.gross(bare)), b.gross(house).equals(b.gross(bare))
  require not rank(a, house).is_above(rank(b, house))
  claim not rank(a, bare).is_above(rank(b, bare))

  // Each sale's two ranks are tied, so either can stand in for the other.
  ranks_are_ordered(rank(a, bare), rank(a, house), rank(b, bare))
  ranks_are_ordered(rank(a, house), rank(b, house), rank(b, bare))
}
