part of wide_range

proof fn wider_pair_is_wide(high: Fraction, low: Fraction, higher: Fraction, lower: Fraction) {
  require is_over_twice(high, low), difference(high, higher) <= 0, difference(lower, low) <= 0
  claim is_over_twice(higher, lower)

  prove is_over_twice(high, lower)
}

proof fn wide_pair_carries_over<K: Exact>(a: [Fraction], a_keys: [K], b: [Fraction], b_keys: [K]) {
  require values_match(a, a_keys, b, b_keys)
  claim if has_wide_pair(a) { has_wide_pair(b) }

  permutation_has_same_items(a_keys, b_keys)
  prove every i in 0..a.size {
    every j in 0..a.size {
      if is_over_twice(a[i], a[j]) { has_wide_pair(b) }
    }
  } by {
    if b_keys.find_where(key => identical(key, a_keys[i])) is some(high)
        and b_keys.find_where(key => identical(key, a_keys[j])) is some(low) {
      wider_pair_is_wide(a[i], a[j], b[high], b[low])
    }
  }
}
