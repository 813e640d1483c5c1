// The outlier test. It measures spread by the median distance from the median, because a wild price
// can't stretch that to hide itself, even among three sales. Fences at the quartiles need five.
part proofs/outliers

import ./fraction { Fraction, difference, has_same_value, is_distance }
import ./matching { values_match }
import ./quartiles { is_median }

// For normally distributed prices, this is about three standard deviations.
const median_distances_allowed = Fraction(9, 2)

// Without this, a few nearly equal prices would make an outlier of every other one.
const share_always_allowed = Fraction(1, 10)

pub data Fence { median: Fraction, max_distance: Fraction }

spec fn are_distances(distances: [Fraction], prices: [Fraction], median: Fraction) -> Bool {
  distances.size == prices.size
    and every i in 0..prices.size { is_distance(distances[i], prices[i], median) }
}

// Whether the fence stands at 4.5 times `spread` or at a tenth of its median, whichever is further.
// The numbers are README.md's, and are written out so that the constants above are checked too.
spec fn has_width_for(fence: Fence, spread: Fraction) -> Bool {
  Fence { median, max_distance } = fence
  past_spread = 2 * max_distance.top() * spread.bottom() - 9 * spread.top() * max_distance.bottom()
  past_share = 10 * max_distance.top() * median.bottom() - median.top() * max_distance.bottom()
  min(past_spread, past_share) == 0
}

spec fn has_width_from(fence: Fence, distances: [Fraction]) -> Bool {
  any spread: Fraction {
    is_median(distances, spread) and has_width_for(fence, spread)
  }
}

// Whether this is the fence that README.md describes. Its spread is the median distance of the
// prices from their median.
pub spec fn is_fence_of(fence: Fence, prices: [Fraction]) -> Bool {
  is_median(prices, fence.median) and any distances: List<Fraction> {
    are_distances(distances, prices, fence.median) and has_width_from(fence, distances)
  }
}

pub fn Fence.around(prices: [Fraction]) -> Fence {
  require prices.size > 0
  claim is_fence_of(result, prices)

  // However the prices lie, the test never throws most of them away.
  claim 2 * prices.count(price => not is_outside(result, price)) >= prices.size

  median = quartiles.median(prices)
  distances = prices.map(price => price.distance(median))
  spread = quartiles.median(distances)
  by_spread = spread.times(median_distances_allowed)
  by_share = median.times(share_always_allowed)
  fence = Fence {
    median,
    max_distance: if by_spread.is_below(by_share) { by_share } else { by_spread },
  }

  proof half_are_inside(fence, prices, distances, spread)
  fence
}

// Whether `price` is more than the fence's distance from its median. One that's on it is kept.
pub spec fn is_outside(fence: Fence, price: Fraction) -> Bool {
  gap = max(difference(price, fence.median), difference(fence.median, price))
  gap * fence.max_distance.bottom()
    > fence.max_distance.top() * price.bottom() * fence.median.bottom()
}

pub fn Fence.rejects(self, price: Fraction) -> Bool {
  claim result == is_outside(self, price)

  @max_distance.is_below(price.distance(@median))
}

pub spec fn is_same_fence(a: Fence, b: Fence) -> Bool {
  has_same_value(a.median, b.median) and has_same_value(a.max_distance, b.max_distance)
}

// The same prices in another order, or in other terms, have the same fence.
pub proof fn fences_match<K: Exact>(
  a: [Fraction],
  a_keys: [K],
  b: [Fraction],
  b_keys: [K],
  of_a: Fence,
  of_b: Fence,
) {
  require values_match(a, a_keys, b, b_keys), is_fence_of(of_a, a), is_fence_of(of_b, b)
  claim is_same_fence(of_a, of_b)

  quartiles.medians_match(a, a_keys, b, b_keys, of_a.median, of_b.median)
  prove every a_distances: List<Fraction> {
    every b_distances: List<Fraction> {
      if are_distances(a_distances, a, of_a.median) and are_distances(b_distances, b, of_b.median) {
        values_match(a_distances, a_keys, b_distances, b_keys)
      }
    }
  } by {
    distances_match(a, a_keys, a_distances, of_a.median, b, b_keys, b_distances, of_b.median)
  }

  prove every a_distances: List<Fraction> {
    every b_distances: List<Fraction> {
      if has_width_from(of_a, a_distances)
          and has_width_from(of_b, b_distances)
          and values_match(a_distances, a_keys, b_distances, b_keys) {
        has_same_value(of_a.max_distance, of_b.max_distance)
      }
    }
  } by {
    widths_match(a_distances, a_keys, b_distances, b_keys, of_a, of_b)
  }
}

pub proof fn verdicts_match(a: Fence, a_price: Fraction, b: Fence, b_price: Fraction) {
  require is_same_fence(a, b), has_same_value(a_price, b_price)
  claim is_outside(a, a_price) == is_outside(b, b_price)

  fraction.equal_values_are_as_far_apart(a_price, b_price, a.median, b.median)
  fraction.equal_ratios_compare_alike(
    a.max_distance,
    b.max_distance,
    max(difference(a_price, a.median), difference(a.median, a_price)),
    a_price.bottom() * a.median.bottom(),
    max(difference(b_price, b.median), difference(b.median, b_price)),
    b_price.bottom() * b.median.bottom(),
  )
}
