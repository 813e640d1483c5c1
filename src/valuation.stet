// Values a house: adjusts the sales, removes outliers, and weighs the rest if there are enough.
part proofs/valuation

import ./adjustment { can_adjust, is_adjusted, is_covered, is_usable }
import ./comparables { Comparable, are_same_comparables, prices_of, sales_of }
import ./exclusions { Exclusion, are_same_exclusions, is_same_reason }
import ./fraction { has_same_value }
import ./grid
import ./matching
import ./outliers { Fence, is_fence_of, is_outside, is_same_fence }
import ./quartiles { Point, Quartiles, are_quartiles }
import ./recency { days_old }
import ./records { House, Market, Policy, Sale }
import ./warnings { Warnings }

pub data Estimate {
  points: List<Point>,  // one for each sale that was kept, in the same order
  quartiles: Quartiles,
  warnings: Warnings,
}

// It has no estimate if too few sales were kept.
pub data Appraisal { kept: List<Comparable>, excluded: List<Exclusion>, estimate: Estimate? }

spec fn has_true_reason(
  exclusion: Exclusion,
  house: House,
  market: Market,
  policy: Policy,
) -> Bool {
  match exclusion.reason {
    :cannot_adjust(obstacle) =>
      adjustment.is_first_fault(obstacle, exclusion.sale, house, market, policy.max_gross)
    :outlier(price, fence) => can_adjust(exclusion.sale, house, market, policy.max_gross)
      and is_adjusted(price, exclusion.sale, house, market)
      and is_outside(fence, price)
  }
}

// Whether `adjusted` has all the sales that can be adjusted, and no others.
spec fn are_adjusted(
  adjusted: [Comparable],
  sales: [Sale],
  house: House,
  market: Market,
  policy: Policy,
) -> Bool {
  identical(
    sales_of(adjusted),
    sales.filter(sale => can_adjust(sale, house, market, policy.max_gross)),
  ) and every each in adjusted { is_usable(each, house, market, policy.max_gross) }
}

// Whether the sales inside this fence are the ones that were kept, and every outlier names it.
spec fn is_split_by(
  fence: Fence,
  adjusted: [Comparable],
  kept: [Comparable],
  excluded: [Exclusion],
) -> Bool {
  identical(kept, adjusted.filter(each => not is_outside(fence, each.price)))
    and every each in excluded {
      if each.reason is :outlier(_, named) { identical(named, fence) }
    }
}

// Whether one fence, set from all of the adjusted prices, decided which were kept.
spec fn is_screened(adjusted: [Comparable], kept: [Comparable], excluded: [Exclusion]) -> Bool {
  if adjusted.size == 0 {
    return kept.size == 0 and every each in excluded { each.reason is :cannot_adjust(_) }
  }

  any fence: Fence {
    is_fence_of(fence, prices_of(adjusted)) and is_split_by(fence, adjusted, kept, excluded)
  }
}

spec fn times_listed(sale: Sale, kept: [Comparable], excluded: [Exclusion]) -> Int {
  kept.count(each => identical(each.sale, sale))
    + excluded.count(each => identical(each.sale, sale))
}

// A sale weighs H / (H + its age), so its weight times this is the same for every sale.
spec fn fading(sale: Sale, house: House, policy: Policy) -> Int {
  policy.half_weight_age + days_old(sale, house)
}

spec fn are_weighted(points: [Point], kept: [Comparable], house: House, policy: Policy) -> Bool {
  points.size == kept.size
    and (every i in 0..kept.size { identical(points[i].price, kept[i].price) })
    and every i in 0..kept.size {
      every j in 0..kept.size {
        points[i].weight.value() * fading(kept[i].sale, house, policy)
          == points[j].weight.value() * fading(kept[j].sale, house, policy)
      }
    }
}

// Whatever the formula, a newer sale counts more, and two of one day count the same.
spec fn favors_newer(points: [Point], kept: [Comparable]) -> Bool {
  points.size == kept.size and every i in 0..kept.size {
    every j in 0..kept.size {
      (kept[i].sale.date > kept[j].sale.date)
        == (points[i].weight.value() > points[j].weight.value())
    }
  }
}

spec fn is_estimate_of(
  estimate: Estimate,
  kept: [Comparable],
  excluded: [Exclusion],
  house: House,
  policy: Policy,
) -> Bool {
  are_weighted(estimate.points, kept, house, policy)
    and favors_newer(estimate.points, kept)
    and are_quartiles(estimate.points, estimate.quartiles)
    and warnings.are_due(estimate.warnings, kept, excluded, house, policy)
}

// Fails with an Obstacle if the market has no index level or no factor for the house itself.
pub fn appraise(sales: [Sale], house: House, market: Market, policy: Policy) -> Appraisal {
  claim succeeds == is_covered(house, market)
  claim if succeeds {
    (result.estimate is not none) == (result.kept.size >= policy.minimum)
  }

  claim if succeeds {
    every sale: Sale {
      times_listed(sale, result.kept, result.excluded) == sales.count(each => identical(each, sale))
    }
  }

  claim if succeeds {
    every kept in result.kept { is_usable(kept, house, market, policy.max_gross) }
  }

  claim if succeeds {
    every each in result.excluded { has_true_reason(each, house, market, policy) }
  }

  claim if succeeds {
    any adjusted: List<Comparable> {
      are_adjusted(adjusted, sales, house, market, policy)
        and is_screened(adjusted, result.kept, result.excluded)
    }
  }

  // At least half of the sales that can be adjusted are kept.
  claim if succeeds {
    2 * result.kept.size >= sales.count(sale => can_adjust(sale, house, market, policy.max_gross))
  }

  claim if succeeds and result.estimate is some(found) {
    is_estimate_of(found, result.kept, result.excluded, house, policy)
  }

  _ = adjustment.basis_at(market, house.valuation_date, house.condition)

  var adjusted = List<Comparable>(), excluded = List<Exclusion>()
  for at, sale in sales {
    invariant are_adjusted(adjusted, sales[..at], house, market, policy)
    invariant every each in excluded { each.reason is :cannot_adjust(_) }
    invariant every one: Sale {
      times_listed(one, adjusted, excluded) == sales[..at].count(each => identical(each, one))
    }

    comparable = adjustment.adjust(sale, house, market, policy.max_gross) catch obstacle {
      excluded.push(Exclusion { sale, reason: :cannot_adjust(obstacle) })
      continue
    }

    adjusted.push(comparable)
  }

  kept = without_outliers(adjusted, edit excluded)
  if kept.size < policy.minimum { return Appraisal { kept, excluded, estimate: none } }
  estimate = Estimate.of(kept, excluded, house, policy)
  Appraisal { kept, excluded, estimate }
}

spec fn is_among<T: Exact>(item: T, items: [T]) -> Bool {
  any each in items { identical(each, item) }
}

spec fn is_outlier_among(exclusion: Exclusion, adjusted: [Comparable]) -> Bool {
  exclusion.reason is :outlier(price, fence) and is_outside(fence, price) and any each in adjusted {
    identical(each.sale, exclusion.sale) and identical(each.price, price)
  }
}

// The fence is set once, from all of the prices, so removing one outlier never makes another.
fn without_outliers(adjusted: [Comparable], edit excluded: List<Exclusion>) -> List<Comparable> {
  proved require every each in excluded { each.reason is :cannot_adjust(_) }
  claim is_screened(adjusted, result, excluded)
  claim 2 * result.size >= adjusted.size
  claim every each in result { is_among(each, adjusted) }
  claim every each in excluded {
    is_among(each, old excluded) or is_outlier_among(each, adjusted)
  }

  claim every sale: Sale {
    times_listed(sale, result, excluded) == times_listed(sale, adjusted, old excluded)
  }

  if adjusted.is_empty() { return [] }
  fence = Fence.around(adjusted.map(comparable => comparable.price))
  var kept = List<Comparable>()
  for at, comparable in adjusted {
    invariant is_split_by(fence, adjusted[..at], kept, excluded)
    invariant every sale: Sale {
      times_listed(sale, kept, excluded) == times_listed(sale, adjusted[..at], old excluded)
    }

    if fence.rejects(comparable.price) {
      excluded.push(Exclusion { sale: comparable.sale, reason: :outlier(comparable.price, fence) })
    } else {
      kept.push(comparable)
    }
  }

  kept
}

fn Estimate.of(
  kept: [Comparable],
  excluded: [Exclusion],
  house: House,
  policy: Policy,
) -> Estimate {
  proved require kept.size > 0
  claim is_estimate_of(result, kept, excluded, house, policy)

  points = weigh(kept, house, policy)
  Estimate {
    points,
    quartiles: Quartiles.of(points),
    warnings: Warnings.of(kept, excluded, house, policy),
  }
}

fn weigh(kept: [Comparable], house: House, policy: Policy) -> List<Point> {
  claim are_weighted(result, kept, house, policy) and favors_newer(result, kept)

  ages = kept.map(comparable => recency.age_of(comparable.sale, house))
  weights = recency.weights(ages, policy.half_weight_age)
  List.filled_by(kept.size, i => Point { price: kept[i].price, weight: weights[i] })
}

spec fn is_same_estimate(a: Estimate?, b: Estimate?) -> Bool {
  one = a else return b is none
  other = b else return false
  quartiles.are_same(one.quartiles, other.quartiles)
    and warnings.are_same(one.warnings, other.warnings)
}

spec fn is_same_answer(a: Appraisal, b: Appraisal) -> Bool {
  are_same_comparables(a.kept, b.kept)
    and are_same_exclusions(a.excluded, b.excluded)
    and is_same_estimate(a.estimate, b.estimate)
}

// The order of the rows never changes the answer. Markets are `==` whatever the order of their
// rows.
pub proof fn order_is_ignored(
  sales: [Sale],
  market: Market,
  reordered_sales: [Sale],
  reordered_market: Market,
  house: House,
  policy: Policy,
) {
  require is_permutation(sales, reordered_sales), market == reordered_market
  claim is_covered(house, market) == is_covered(house, reordered_market)
  claim if appraise(sales, house, market, policy) returns a
      and appraise(reordered_sales, house, reordered_market, policy) returns b {
    is_same_answer(a, b)
  }

  if appraise(sales, house, market, policy) returns a
      and appraise(reordered_sales, house, reordered_market, policy) returns b {
    market_order_is_ignored(b, reordered_sales, house, reordered_market, market, policy)
    answers_match(a, sales, b, reordered_sales, house, market, policy)
  }
}

// Features in which every sale matches the house change nothing, whatever their rates.
pub proof fn matching_features_are_ignored(
  sales: [Sale],
  house: House,
  market: Market,
  policy: Policy,
) {
  require policy.max_gross is none, every sale in sales { grid.matches(sale, house.features) }

  spec bare = House { ..house, features: [] }
  claim if appraise(sales, house, market, policy) returns a
      and appraise(sales, bare, market, policy) returns b {
    is_same_answer(a, b)
  }

  if appraise(sales, house, market, policy) returns a
      and appraise(sales, bare, market, policy) returns b {
    method_holds_without_features(a, sales, house, bare, market, policy)
    answers_match(a, sales, b, sales, bare, market, policy)
  }
}
