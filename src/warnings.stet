// The warnings of a shaky value. Each has a module in warnings/, with its rule, the code that finds
// it, and the proof that the order of rows can't change it.
import ./adjustment { is_usable }
import ./comparables { Comparable, are_same_comparables, prices_of, sales_of }
import ./exclusions { Exclusion, are_same_exclusions }
import ./grid
import ./records { House, Market, Policy }
import ./warnings/heavy_outliers
import ./warnings/large_gross { LargeGross }
import ./warnings/wide_range

pub data Warnings {
  is_wide: Bool,             // whether the highest kept price is more than twice the lowest
  large_gross: LargeGross?,  // always none if the user set a limit
  is_outweighed: Bool,       // whether the outliers would have weighed more than the kept sales
}

// Whether each warning was raised exactly when its rule holds.
pub spec fn are_due(
  found: Warnings,
  kept: [Comparable],
  excluded: [Exclusion],
  house: House,
  policy: Policy,
) -> Bool {
  opaque
  found.is_wide == wide_range.has_wide_pair(prices_of(kept))
    and found.is_outweighed == heavy_outliers.outliers_outweigh(kept, excluded, house, policy)
    and if policy.max_gross is none {
      large_gross.is_largest(found.large_gross, kept, house)
    } else {
      found.large_gross is none
    }
}

pub fn Warnings.of(
  kept: [Comparable],
  excluded: [Exclusion],
  house: House,
  policy: Policy,
) -> Warnings {
  proved require kept.size > 0
  claim are_due(result, kept, excluded, house, policy)

  Warnings {
    is_wide: wide_range.is_wide(kept.map(each => each.price)),
    large_gross: if policy.max_gross is none { LargeGross.among(kept, house) } else { none },
    is_outweighed: heavy_outliers.are_heavy(kept, excluded, house, policy),
  }
}

pub spec fn are_same(a: Warnings, b: Warnings) -> Bool {
  a.is_wide == b.is_wide
    and large_gross.is_same_warning(a.large_gross, b.large_gross)
    and a.is_outweighed == b.is_outweighed
}

// The same sales in another order get the same warnings.
pub proof fn warnings_match(
  a: Warnings,
  a_kept: [Comparable],
  a_excluded: [Exclusion],
  b: Warnings,
  b_kept: [Comparable],
  b_excluded: [Exclusion],
  house: House,
  market: Market,
  policy: Policy,
) {
  require are_same_comparables(a_kept, b_kept), are_same_exclusions(a_excluded, b_excluded)
  require every each in a_kept { is_usable(each, house, market, policy.max_gross) }
  require every each in b_kept { is_usable(each, house, market, policy.max_gross) }
  require are_due(a, a_kept, a_excluded, house, policy)
  require are_due(b, b_kept, b_excluded, house, policy)
  claim are_same(a, b)

  // Each warning has its own proof.
  wide_range.wide_pairs_match(
    prices_of(a_kept),
    sales_of(a_kept),
    prices_of(b_kept),
    sales_of(b_kept),
  )
  heavy_outliers.outliers_weigh_alike(a_kept, a_excluded, b_kept, b_excluded, house, policy)
  if policy.max_gross is none {
    large_gross.largest_match(a.large_gross, a_kept, b.large_gross, b_kept, house, market)
  }
}

// Features that every kept sale matches change no warning.
pub proof fn warnings_hold_without_features(
  found: Warnings,
  kept: [Comparable],
  excluded: [Exclusion],
  house: House,
  bare: House,
  policy: Policy,
) {
  require adjustment.is_without_features(bare, house), policy.max_gross is none
  require every each in kept { grid.matches(each.sale, house.features) }
  require are_due(found, kept, excluded, house, policy)
  claim are_due(found, kept, excluded, bare, policy)

  large_gross.largest_holds_without_features(found.large_gross, kept, house, bare)
}
