// Tells when old sales may have outvoted recent ones, since the outlier test ignores age.
part proofs/heavy_outliers

import ../comparables { Comparable, are_same_comparables, sales_of }
import ../exclusions { Exclusion, are_same_exclusions, outliers_of }
import ../matching
import ../rational { Rational }
import ../recency { Age, ages_of }
import ../records { House, Policy, Sale }

spec fn weight_of(sales: [Sale], house: House, policy: Policy) -> Rational {
  recency.weight_of(ages_of(sales, house), policy.half_weight_age)
}

pub spec fn outliers_outweigh(
  kept: [Comparable],
  excluded: [Exclusion],
  house: House,
  policy: Policy,
) -> Bool {
  opaque
  weight_of(outliers_of(excluded), house, policy).is_above(weight_of(sales_of(kept), house, policy))
}

// Whether the outliers would have weighed more than the kept sales.
pub fn are_heavy(kept: [Comparable], excluded: [Exclusion], house: House, policy: Policy) -> Bool {
  claim result == outliers_outweigh(kept, excluded, house, policy)

  kept_ages = kept.map(comparable => recency.age_of(comparable.sale, house))
  recency.outweigh(outlier_ages(excluded, house), kept_ages, policy.half_weight_age)
}

fn outlier_ages(excluded: [Exclusion], house: House) -> List<Age> {
  claim result == ages_of(outliers_of(excluded), house)

  var ages = List<Age>()
  for exclusion in excluded {
    if exclusion.reason is :outlier(_, _) { ages.push(recency.age_of(exclusion.sale, house)) }
  }

  ages
}

// The same sales in another order get the same warning.
pub proof fn outliers_weigh_alike(
  a_kept: [Comparable],
  a_excluded: [Exclusion],
  b_kept: [Comparable],
  b_excluded: [Exclusion],
  house: House,
  policy: Policy,
) {
  require are_same_comparables(a_kept, b_kept), are_same_exclusions(a_excluded, b_excluded)
  claim outliers_outweigh(a_kept, a_excluded, house, policy)
    == outliers_outweigh(b_kept, b_excluded, house, policy)

  matching.filters_match(
    a_excluded,
    b_excluded,
    each => each.sale,
    each => each.reason is :outlier(_, _),
    each => each.reason is :outlier(_, _),
  )

  // Each side of the comparison has the same sales in both runs.
  sales_weigh_alike(outliers_of(a_excluded), outliers_of(b_excluded), house, policy)
  sales_weigh_alike(sales_of(a_kept), sales_of(b_kept), house, policy)
}
