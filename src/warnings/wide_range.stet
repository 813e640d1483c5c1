// Tells when prices are too far apart to trust, though none of them is an outlier.
part proofs/wide_range

import ../fraction { Fraction, difference }
import ../matching { values_match }

spec fn is_over_twice(high: Fraction, low: Fraction) -> Bool {
  high.top() * low.bottom() > 2 * low.top() * high.bottom()
}

// Whether any two of the prices are more than a factor of two apart.
pub spec fn has_wide_pair(prices: [Fraction]) -> Bool {
  any low in prices {
    any high in prices { is_over_twice(high, low) }
  }
}

// Whether the highest price is more than twice the lowest.
pub fn is_wide(prices: [Fraction]) -> Bool {
  require prices.size > 0
  claim result == has_wide_pair(prices)

  lowest = lowest_of(prices)
  limit = lowest.times(Fraction(2))

  // If any pair is wide, so is one with the lowest price.
  prove every low in prices {
    every high in prices {
      if is_over_twice(high, low) { is_over_twice(high, lowest) }
    }
  } by {
    wider_pair_is_wide(high, low, high, lowest)
  }

  prove every price in prices {
    (difference(limit, price) < 0) == is_over_twice(price, lowest)
  }

  prices.any(price => limit.is_below(price))
}

fn lowest_of(prices: [Fraction]) -> Fraction {
  proved require prices.size > 0
  claim any price in prices { identical(price, result) }
  claim every price in prices { difference(result, price) <= 0 }

  var lowest = 0
  for at, price in prices {
    invariant every i in 0..at { difference(prices[lowest], prices[i]) <= 0 }

    if price.is_below(prices[lowest]) {
      prove every i in 0..at { difference(price, prices[i]) <= 0 } by {
        fraction.order_is_transitive(price, prices[lowest], prices[i])
      }

      lowest = at
    }
  }

  prices[lowest]
}

// The same prices in another order, or in other terms, are as wide.
pub proof fn wide_pairs_match<K: Exact>(a: [Fraction], a_keys: [K], b: [Fraction], b_keys: [K]) {
  require values_match(a, a_keys, b, b_keys)
  claim has_wide_pair(a) == has_wide_pair(b)

  // A wide pair in either list has its twin in the other.
  wide_pair_carries_over(a, a_keys, b, b_keys)
  wide_pair_carries_over(b, b_keys, a, a_keys)
}
