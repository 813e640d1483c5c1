// Terms for proving that order doesn't matter. Two runs on reordered sales may reach the same
// values in different terms, so their lists needn't be permutations of each other. Each item is
// therefore labeled with a key, which is the sale that it came from, and items are compared by key.
import ./fraction { Fraction, has_same_value }

// Whether the lists have the same keys in any order, and the same value wherever the keys are
// alike.
pub spec fn values_match<K: Exact>(a: [Fraction], a_keys: [K], b: [Fraction], b_keys: [K]) -> Bool {
  a.size == a_keys.size
    and b.size == b_keys.size
    and is_permutation(a_keys, b_keys)
    and every i in 0..a.size {
      every j in 0..b.size {
        if identical(a_keys[i], b_keys[j]) { has_same_value(a[i], b[j]) }
      }
    }
}

pub proof fn sums_match<K: Exact>(a: [Int], a_keys: [K], b: [Int], b_keys: [K]) {
  require a.size == a_keys.size, b.size == b_keys.size, is_permutation(a_keys, b_keys)
  require every i in 0..a.size {
    every j in 0..b.size {
      if identical(a_keys[i], b_keys[j]) { a[i] == b[j] }
    }
  }

  decreases a.size
  claim a.sum() == b.sum()

  last = a.size - 1
  if last >= 0 and b_keys.find_where(key => identical(key, a_keys[last])) is some(twin) {
    sums_match(a[..last], a_keys[..last], b.without(twin), b_keys.without(twin))
  }
}

// Tests that agree wherever the keys are alike leave the same keys.
pub proof fn filters_match<T: Exact, K: Exact>(
  a: [T],
  b: [T],
  key: fn(T) -> K,
  a_test: fn(T) -> Bool,
  b_test: fn(T) -> Bool,
) {
  require is_permutation(a.map(key), b.map(key))
  require every one in a {
    every other in b {
      if identical(key(one), key(other)) { a_test(one) == b_test(other) }
    }
  }

  claim is_permutation(a.filter(a_test).map(key), b.filter(b_test).map(key))

  (left_a, left_b) = (a.filter(a_test).map(key), b.filter(b_test).map(key))
  prove every wanted in left_a + left_b { left_a.count_of(wanted) == left_b.count_of(wanted) } by {
    in_a = a.map(item => Int(a_test(item) and identical(key(item), wanted)))
    in_b = b.map(item => Int(b_test(item) and identical(key(item), wanted)))
    sums_match(in_a, a.map(key), in_b, b.map(key))
    count_is_sum(a, key, a_test, wanted)
    count_is_sum(b, key, b_test, wanted)
  }
}

proof fn count_is_sum<T: Exact, K: Exact>(
  items: [T],
  key: fn(T) -> K,
  test: fn(T) -> Bool,
  wanted: K,
) {
  claim items.filter(test).map(key).count_of(wanted)
    == items.map(item => Int(test(item) and identical(key(item), wanted))).sum()
}
