// Weighted quartiles of exact prices.
part proofs/quartiles

import big { Nat }
import ./fraction { Fraction, difference, has_same_value, is_midpoint }
import ./matching { values_match }

pub type Weight = Nat where not it.is_zero()
pub data Point { price: Fraction, weight: Weight }
pub data Quartiles { lower: Fraction, median: Fraction, upper: Fraction }

type Quarters = Int where 1 <= it <= 3

pub spec fn total_weight(points: [Point]) -> Int { points.sum(point => point.weight.value()) }

pub spec fn weight_below(points: [Point], price: Fraction) -> Int {
  points.sum(point => if difference(point.price, price) < 0 { point.weight.value() } else { 0 })
}

pub spec fn weight_up_to(points: [Point], price: Fraction) -> Int {
  points.sum(point => if difference(point.price, price) <= 0 { point.weight.value() } else { 0 })
}

// Whether `price` is the lowest at which accumulated weight is at least this share of the total.
pub spec fn reaches(points: [Point], quarters: Int, price: Fraction) -> Bool {
  4 * weight_below(points, price)
    < quarters * total_weight(points)
    <= 4 * weight_up_to(points, price)
}

// Whether `price` is the lowest at which accumulated weight is more than this share of the total.
pub spec fn passes(points: [Point], quarters: Int, price: Fraction) -> Bool {
  4 * weight_below(points, price)
    <= quarters * total_weight(points)
    < 4 * weight_up_to(points, price)
}

// The definition of a quartile, which doesn't depend on the order of `points`. One price both
// reaches and passes the boundary, and is its own midpoint, unless the weight lands exactly there.
// Then the two are the neighbors on either side.
pub spec fn is_quartile(points: [Point], quarters: Int, answer: Fraction) -> Bool {
  any low in points {
    any high in points {
      reaches(points, quarters, low.price)
        and passes(points, quarters, high.price)
        and is_midpoint(answer, low.price, high.price)
    }
  }
}

pub spec fn are_quartiles(points: [Point], answer: Quartiles) -> Bool {
  is_quartile(points, 1, answer.lower)
    and is_quartile(points, 2, answer.median)
    and is_quartile(points, 3, answer.upper)
}

pub spec fn are_same(a: Quartiles, b: Quartiles) -> Bool {
  has_same_value(a.lower, b.lower)
    and has_same_value(a.median, b.median)
    and has_same_value(a.upper, b.upper)
}

pub fn Quartiles.of(points: [Point]) -> Quartiles {
  require points.size > 0
  claim are_quartiles(points, result)

  sorted = sorted_by_price(points)
  (lower, middle, upper) = (quartile(sorted, 1), quartile(sorted, 2), quartile(sorted, 3))

  // What holds of the sorted points holds of them in their first order.
  proof quartile_survives_reordering(sorted, points, 1, lower)
  proof quartile_survives_reordering(sorted, points, 2, middle)
  proof quartile_survives_reordering(sorted, points, 3, upper)
  Quartiles { lower, median: middle, upper }
}

spec fn equally_weighted(prices: [Fraction]) -> [Point] {
  prices.map(price => Point { price, weight: Nat { limbs: [1] } })
}

// The ordinary median, in which every price counts the same.
pub spec fn is_median(prices: [Fraction], answer: Fraction) -> Bool {
  is_quartile(equally_weighted(prices), 2, answer)
}

pub fn median(prices: [Fraction]) -> Fraction {
  require prices.size > 0
  claim is_median(prices, result)

  points = prices.map(price => Point { price, weight: Nat { limbs: [1] } })
  sorted = sorted_by_price(points)
  middle = quartile(sorted, 2)
  proof quartile_survives_reordering(sorted, points, 2, middle)
  middle
}

fn sorted_by_price(points: [Point]) -> List<Point> {
  proved require points.size > 0
  claim is_permutation(result, points) and is_sorted_by_price(result)

  var sorted = copy points
  sorted.sort_with((a, b) => a.price.is_below(b.price))

  // The sort only promises an order if its comparison always returns, and one that allocates could
  // run out of memory. So the proof rests on this check.
  for at in 1..sorted.size {
    if sorted[at].price.is_below(sorted[at - 1].price) { panic("the prices were just sorted") }
    proof order_extends(sorted, at)
  }

  sorted
}

fn quartile(sorted: [Point], quarters: Quarters) -> Fraction {
  proved require sorted.size > 0 and is_sorted_by_price(sorted)
  claim is_quartile(sorted, quarters, result)

  // Both sides are multiplied by four, so that there's no division.
  boundary = sum_weights(sorted).mul(Nat.from_u64(u64(quarters)))
  var accumulated = Nat.zero()
  for at, point in sorted {
    invariant accumulated.value() == total_weight(sorted[..at])
    invariant 4 * accumulated.value() < boundary.value()

    accumulated = accumulated.add(point.weight)
    order = accumulated.mul(Nat.from_u64(4)).compare(boundary)
    proof weight_around(sorted, at)
    if order > 0 {
      proof quartile_is_between(sorted, quarters, at, at, point.price)
      return point.price
    }

    if order == 0 {
      prove at + 1 < sorted.size
      prove total_weight(sorted[..at + 2]) == accumulated.value() + sorted[at + 1].weight.value()
      prove sorted[at + 1].weight.value() > 0
      middle = point.price.midpoint(sorted[at + 1].price)
      proof weight_around(sorted, at + 1)
      proof quartile_is_between(sorted, quarters, at, at + 1, middle)
      return middle
    }
  }

  panic("the whole weight is more than three quarters of it")
}

pub fn sum_weights(points: [Point]) -> Nat {
  claim result.value() == total_weight(points)

  var total = Nat.zero()
  for point in points { total = total.add(point.weight) }

  total
}

// The range never runs backward, or outside the prices that it came from.
pub proof fn range_is_sound(points: [Point], found: Quartiles) {
  require are_quartiles(points, found)
  claim difference(found.lower, found.median) <= 0 and difference(found.median, found.upper) <= 0
  claim any point in points { difference(point.price, found.lower) <= 0 }
  claim any point in points { difference(found.upper, point.price) <= 0 }

  // The three are in order, so it's enough to bound the outer two.
  quartiles_rise(points, 1, 2, found.lower, found.median)
  quartiles_rise(points, 2, 3, found.median, found.upper)
  quartile_is_in_range(points, 1, found.lower)
  quartile_is_in_range(points, 3, found.upper)
}

// Whether weights that have the same key are all in the ratio of `a_scale` to `b_scale`.
pub spec fn weights_match<K: Exact>(
  a: [Point],
  a_keys: [K],
  a_scale: Int,
  b: [Point],
  b_keys: [K],
  b_scale: Int,
) -> Bool {
  a.size == a_keys.size
    and b.size == b_keys.size
    and a_scale > 0
    and b_scale > 0
    and every i in 0..a.size {
      every j in 0..b.size {
        if identical(a_keys[i], b_keys[j]) {
          b_scale * a[i].weight.value() == a_scale * b[j].weight.value()
        }
      }
    }
}

// A quartile depends on the prices' values and the weights' ratios, and not on their order or
// terms.
pub proof fn quartiles_match<K: Exact>(
  a: [Point],
  a_keys: [K],
  a_scale: Int,
  b: [Point],
  b_keys: [K],
  b_scale: Int,
  quarters: Int,
  of_a: Fraction,
  of_b: Fraction,
) {
  require values_match(a.map(point => point.price), a_keys, b.map(point => point.price), b_keys)
  require weights_match(a, a_keys, a_scale, b, b_keys, b_scale)
  require is_quartile(a, quarters, of_a), is_quartile(b, quarters, of_b)
  claim has_same_value(of_a, of_b)

  prove every price: Fraction {
    reaches(a, quarters, price) == reaches(b, quarters, price)
      and passes(a, quarters, price) == passes(b, quarters, price)
  } by {
    boundaries_match(a, a_keys, a_scale, b, b_keys, b_scale, quarters, price)
  }

  // Neither is above the other.
  quartile_is_no_higher(a, b, quarters, of_a, of_b)
  quartile_is_no_higher(b, a, quarters, of_b, of_a)
}

pub proof fn half_are_at_most_median(prices: [Fraction], middle: Fraction) {
  require is_median(prices, middle)
  claim 2 * prices.count(price => difference(price, middle) <= 0) >= prices.size

  points = equally_weighted(prices)
  prove total_weight(points) == prices.size
  prove weight_up_to(points, middle) == prices.count(price => difference(price, middle) <= 0)
  prove every low in points {
    every high in points {
      if reaches(points, 2, low.price)
          and passes(points, 2, high.price)
          and is_midpoint(middle, low.price, high.price) {
        2 * weight_up_to(points, middle) >= total_weight(points)
      }
    }
  } by {
    fraction.midpoint_is_between(middle, low.price, high.price)
    if difference(low.price, middle) <= 0 {
      weight_rises(points, low.price, middle)
    } else {
      weight_rises(points, high.price, middle)
    }
  }
}

pub proof fn medians_match<K: Exact>(
  a: [Fraction],
  a_keys: [K],
  b: [Fraction],
  b_keys: [K],
  of_a: Fraction,
  of_b: Fraction,
) {
  require values_match(a, a_keys, b, b_keys), is_median(a, of_a), is_median(b, of_b)
  claim has_same_value(of_a, of_b)

  quartiles_match(equally_weighted(a), a_keys, 1, equally_weighted(b), b_keys, 1, 2, of_a, of_b)
}
