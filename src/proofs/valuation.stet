part of valuation

// What `appraise` claims of its result, in the same order.
spec fn follows_method(
  appraisal: Appraisal,
  sales: [Sale],
  house: House,
  market: Market,
  policy: Policy,
) -> Bool {
  Appraisal { kept, excluded, estimate } = appraisal
  (estimate is not none) == (kept.size >= policy.minimum)
    and (every sale: Sale {
      times_listed(sale, kept, excluded) == sales.count(each => identical(each, sale))
    })
    and (every each in kept { is_usable(each, house, market, policy.max_gross) })
    and (every each in excluded { has_true_reason(each, house, market, policy) })
    and (any adjusted: List<Comparable> {
      are_adjusted(adjusted, sales, house, market, policy) and is_screened(adjusted, kept, excluded)
    })
    and 2 * kept.size >= sales.count(sale => can_adjust(sale, house, market, policy.max_gross))
    and if estimate is some(found) { is_estimate_of(found, kept, excluded, house, policy) }
}

proof fn market_order_is_ignored(
  appraisal: Appraisal,
  sales: [Sale],
  house: House,
  market: Market,
  reordered: Market,
  policy: Policy,
) {
  require reordered == market, follows_method(appraisal, sales, house, market, policy)
  claim follows_method(appraisal, sales, house, reordered, policy)

  prove every each in appraisal.kept { is_usable(each, house, reordered, policy.max_gross) } by {
    adjustment.lookups_match(each.sale, house, market, reordered)
  }

  prove every each in appraisal.excluded { has_true_reason(each, house, reordered, policy) } by {
    adjustment.lookups_match(each.sale, house, market, reordered)
  }

  prove every sale in sales {
    can_adjust(sale, house, market, policy.max_gross)
      == can_adjust(sale, house, reordered, policy.max_gross)
  } by {
    adjustment.lookups_match(sale, house, market, reordered)
  }

  filter_same(
    sales,
    sale => can_adjust(sale, house, market, policy.max_gross),
    sale => can_adjust(sale, house, reordered, policy.max_gross),
  )
  prove every adjusted: List<Comparable> {
    if are_adjusted(adjusted, sales, house, market, policy) {
      are_adjusted(adjusted, sales, house, reordered, policy)
    }
  } by {
    prove every each in adjusted { is_usable(each, house, reordered, policy.max_gross) } by {
      adjustment.lookups_match(each.sale, house, market, reordered)
    }
  }
}

proof fn method_holds_without_features(
  appraisal: Appraisal,
  sales: [Sale],
  house: House,
  bare: House,
  market: Market,
  policy: Policy,
) {
  require adjustment.is_without_features(bare, house), policy.max_gross is none
  require every sale in sales { grid.matches(sale, house.features) }
  require follows_method(appraisal, sales, house, market, policy)
  claim follows_method(appraisal, sales, bare, market, policy)

  prove every each in appraisal.kept {
    grid.matches(each.sale, house.features) and is_usable(each, bare, market, policy.max_gross)
  } by {
    prove times_listed(each.sale, appraisal.kept, appraisal.excluded) > 0
    prove grid.matches(each.sale, house.features)
    adjustment.matching_sale_fares_alike(each.sale, house, bare, market)
  }

  if appraisal.estimate is some(found) {
    warnings.warnings_hold_without_features(
      found.warnings, appraisal.kept, appraisal.excluded, house, bare, policy,
    )
  }

  prove every each in appraisal.excluded { has_true_reason(each, bare, market, policy) } by {
    prove times_listed(each.sale, appraisal.kept, appraisal.excluded) > 0
    prove grid.matches(each.sale, house.features)
    adjustment.matching_sale_fares_alike(each.sale, house, bare, market)
  }

  prove every sale in sales {
    can_adjust(sale, house, market, policy.max_gross)
      == can_adjust(sale, bare, market, policy.max_gross)
  } by {
    adjustment.matching_sale_fares_alike(sale, house, bare, market)
  }

  filter_same(
    sales,
    sale => can_adjust(sale, house, market, policy.max_gross),
    sale => can_adjust(sale, bare, market, policy.max_gross),
  )
  prove every adjusted: List<Comparable> {
    if are_adjusted(adjusted, sales, house, market, policy) {
      are_adjusted(adjusted, sales, bare, market, policy)
    }
  } by {
    prove every sale in sales_of(adjusted) { grid.matches(sale, house.features) }
    prove every each in adjusted { is_usable(each, bare, market, policy.max_gross) } by {
      prove grid.matches(each.sale, house.features)
      adjustment.matching_sale_fares_alike(each.sale, house, bare, market)
    }
  }
}

proof fn answers_match(
  a: Appraisal,
  a_sales: [Sale],
  b: Appraisal,
  b_sales: [Sale],
  house: House,
  market: Market,
  policy: Policy,
) {
  require is_permutation(a_sales, b_sales)
  require follows_method(a, a_sales, house, market, policy),
    follows_method(b, b_sales, house, market, policy)
  claim is_same_answer(a, b)

  prove every a_adjusted: List<Comparable> {
    every b_adjusted: List<Comparable> {
      if are_adjusted(a_adjusted, a_sales, house, market, policy)
          and is_screened(a_adjusted, a.kept, a.excluded)
          and are_adjusted(b_adjusted, b_sales, house, market, policy)
          and is_screened(b_adjusted, b.kept, b.excluded) {
        are_screened_alike(a, b)
      }
    }
  } by {
    adjustments_match(a_adjusted, a_sales, b_adjusted, b_sales, house, market, policy)
    screenings_match(a, a_adjusted, b, b_adjusted)
  }

  exclusions_match(a, a_sales, b, b_sales, house, market, policy)
  if a.estimate is some(of_a) and b.estimate is some(of_b) {
    ranges_match(of_a, a.kept, of_b, b.kept, house, policy)
    warnings.warnings_match(
      of_a.warnings, a.kept, a.excluded, of_b.warnings, b.kept, b.excluded, house, market, policy,
    )
  }
}

proof fn adjustments_match(
  a: [Comparable],
  a_sales: [Sale],
  b: [Comparable],
  b_sales: [Sale],
  house: House,
  market: Market,
  policy: Policy,
) {
  require is_permutation(a_sales, b_sales)
  require are_adjusted(a, a_sales, house, market, policy),
    are_adjusted(b, b_sales, house, market, policy)
  claim are_same_comparables(a, b)

  permutation_filter(a_sales, b_sales, sale => can_adjust(sale, house, market, policy.max_gross))
  prove is_permutation(sales_of(a), sales_of(b))
  prove every i in 0..a.size {
    every j in 0..b.size {
      if identical(a[i].sale, b[j].sale) { has_same_value(a[i].price, b[j].price) }
    }
  } by {
    adjustment.price_is_unique(a[i].price, b[j].price, a[i].sale, house, market)
  }
}

spec fn are_screened_alike(a: Appraisal, b: Appraisal) -> Bool {
  are_same_comparables(a.kept, b.kept) and every one in a.excluded {
    every other in b.excluded {
      if one.reason is :outlier(_, of_a) and other.reason is :outlier(_, of_b) {
        is_same_fence(of_a, of_b)
      }
    }
  }
}

proof fn screenings_match(
  a: Appraisal,
  a_adjusted: [Comparable],
  b: Appraisal,
  b_adjusted: [Comparable],
) {
  require are_same_comparables(a_adjusted, b_adjusted)
  require is_screened(a_adjusted, a.kept, a.excluded), is_screened(b_adjusted, b.kept, b.excluded)
  claim are_screened_alike(a, b)

  (a_sales, b_sales) = (sales_of(a_adjusted), sales_of(b_adjusted))
  prove every of_a: Fence {
    every of_b: Fence {
      if is_fence_of(of_a, prices_of(a_adjusted))
          and is_split_by(of_a, a_adjusted, a.kept, a.excluded)
          and is_fence_of(of_b, prices_of(b_adjusted))
          and is_split_by(of_b, b_adjusted, b.kept, b.excluded) {
        are_screened_alike(a, b)
      }
    }
  } by {
    outliers.fences_match(
      prices_of(a_adjusted),
      a_sales,
      prices_of(b_adjusted),
      b_sales,
      of_a,
      of_b,
    )
    kept_sales_match(a_adjusted, of_a, b_adjusted, of_b)
  }
}

proof fn kept_sales_match(a: [Comparable], of_a: Fence, b: [Comparable], of_b: Fence) {
  require are_same_comparables(a, b), is_same_fence(of_a, of_b)
  claim are_same_comparables(
    a.filter(each => not is_outside(of_a, each.price)),
    b.filter(each => not is_outside(of_b, each.price)),
  )

  prove every i in 0..a.size {
    every j in 0..b.size {
      if identical(a[i].sale, b[j].sale) {
        has_same_value(a[i].price, b[j].price)
          and is_outside(of_a, a[i].price) == is_outside(of_b, b[j].price)
      }
    }
  } by {
    outliers.verdicts_match(of_a, a[i].price, of_b, b[j].price)
  }

  matching.filters_match(
    a,
    b,
    each => each.sale,
    each => not is_outside(of_a, each.price),
    each => not is_outside(of_b, each.price),
  )
}

proof fn exclusions_match(
  a: Appraisal,
  a_sales: [Sale],
  b: Appraisal,
  b_sales: [Sale],
  house: House,
  market: Market,
  policy: Policy,
) {
  require is_permutation(a_sales, b_sales), are_screened_alike(a, b)
  require follows_method(a, a_sales, house, market, policy),
    follows_method(b, b_sales, house, market, policy)
  claim are_same_exclusions(a.excluded, b.excluded)

  (of_a, of_b) = (a.excluded.map(each => each.sale), b.excluded.map(each => each.sale))
  prove every sale in of_a + of_b { of_a.count_of(sale) == of_b.count_of(sale) } by {
    permutation_count_of(sales_of(a.kept), sales_of(b.kept), sale)
    prove times_listed(sale, a.kept, a.excluded)
      == sales_of(a.kept).count_of(sale) + of_a.count_of(sale)
    prove times_listed(sale, b.kept, b.excluded)
      == sales_of(b.kept).count_of(sale) + of_b.count_of(sale)
  }

  prove every one in a.excluded {
    every other in b.excluded {
      if identical(one.sale, other.sale) { is_same_reason(one.reason, other.reason) }
    }
  } by {
    if one.reason is :outlier(price, _) and other.reason is :outlier(other_price, _) {
      adjustment.price_is_unique(price, other_price, one.sale, house, market)
    }

    if one.reason is :cannot_adjust(fault) {
      adjustment.fault_is_unique(fault, one.sale, house, market, policy.max_gross)
    }

    if other.reason is :cannot_adjust(fault) {
      adjustment.fault_is_unique(fault, one.sale, house, market, policy.max_gross)
    }
  }
}

// The number that all of the weights were divided from.
spec fn scale_at(
  points: [Point],
  kept: [Comparable],
  house: House,
  policy: Policy,
  at: Int,
) -> Int {
  require 0 <= at < kept.size, points.size == kept.size

  points[at].weight.value() * fading(kept[at].sale, house, policy)
}

proof fn scale_is_shared(
  points: [Point],
  kept: [Comparable],
  house: House,
  policy: Policy,
  at: Int,
) {
  require 0 <= at < kept.size, are_weighted(points, kept, house, policy)
  claim scale_at(points, kept, house, policy, at) == scale_at(points, kept, house, policy, 0)
}

proof fn fading_cancels(a_weight: Int, a_scale: Int, b_weight: Int, b_scale: Int, divisor: Int) {
  require a_scale == a_weight * divisor, b_scale == b_weight * divisor
  claim b_scale * a_weight == a_scale * b_weight
}

proof fn ranges_match(
  a: Estimate,
  a_kept: [Comparable],
  b: Estimate,
  b_kept: [Comparable],
  house: House,
  policy: Policy,
) {
  require are_same_comparables(a_kept, b_kept), a_kept.size > 0, b_kept.size > 0
  require every each in a_kept { each.sale.date <= house.valuation_date }
  require are_weighted(a.points, a_kept, house, policy), are_quartiles(a.points, a.quartiles)
  require are_weighted(b.points, b_kept, house, policy), are_quartiles(b.points, b.quartiles)
  claim quartiles.are_same(a.quartiles, b.quartiles)

  (a_sales, b_sales) = (sales_of(a_kept), sales_of(b_kept))
  permutation_has_same_items(a_sales, b_sales)
  prove fading(a_sales[0], house, policy) > 0 and fading(b_sales[0], house, policy) > 0
  a_scale = scale_at(a.points, a_kept, house, policy, 0)
  b_scale = scale_at(b.points, b_kept, house, policy, 0)
  prove every i in 0..a_kept.size {
    every j in 0..b_kept.size {
      if identical(a_sales[i], b_sales[j]) {
        b_scale * a.points[i].weight.value() == a_scale * b.points[j].weight.value()
      }
    }
  } by {
    scale_is_shared(a.points, a_kept, house, policy, i)
    scale_is_shared(b.points, b_kept, house, policy, j)
    fading_cancels(
      a.points[i].weight.value(),
      a_scale,
      b.points[j].weight.value(),
      b_scale,
      fading(a_sales[i], house, policy),
    )
  }

  prove quartiles.weights_match(a.points, a_sales, a_scale, b.points, b_sales, b_scale)
  (of_a, of_b) = (a.quartiles, b.quartiles)
  quartiles.quartiles_match(
    a.points,
    a_sales,
    a_scale,
    b.points,
    b_sales,
    b_scale,
    1,
    of_a.lower,
    of_b.lower,
  )
  quartiles.quartiles_match(
    a.points,
    a_sales,
    a_scale,
    b.points,
    b_sales,
    b_scale,
    2,
    of_a.median,
    of_b.median,
  )
  quartiles.quartiles_match(
    a.points,
    a_sales,
    a_scale,
    b.points,
    b_sales,
    b_scale,
    3,
    of_a.upper,
    of_b.upper,
  )
}
