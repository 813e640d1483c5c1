// The outlier test. It measures spread by the median distance from the median, because a wild price
// can't stretch that to hide itself, even among three sales. Fences at the quartiles need five.
import ./fraction { Fraction, difference }
import ./quartiles

// For normally distributed prices, this is about three standard deviations.
const median_distances_allowed = Fraction(9, 2)

// Without this, a few nearly equal prices would make an outlier of every other one.
const share_always_allowed = Fraction(1, 10)

pub data Fence { median: Fraction, max_distance: Fraction }

pub fn Fence.around(prices: [Fraction]) -> Fence {
  require prices.size > 0

  median = quartiles.median(prices)
  by_spread =
    quartiles.median(prices.map(price => price.distance(median))).times(median_distances_allowed)
  by_share = median.times(share_always_allowed)
  Fence { median, max_distance: if by_spread.is_below(by_share) { by_share } else { by_spread } }
}

// Whether `price` is more than the fence's distance from its median. One that's on it is kept.
pub spec fn is_outside(fence: Fence, price: Fraction) -> Bool {
  gap = max(difference(price, fence.median), difference(fence.median, price))
  gap * fence.max_distance.bottom()
    > fence.max_distance.top() * price.bottom() * fence.median.bottom()
}

pub fn Fence.rejects(self, price: Fraction) -> Bool {
  claim result == is_outside(self, price)

  @max_distance.is_below(price.distance(@median))
}
