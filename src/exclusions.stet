// A sale that the value doesn't rest on, and why.
import ./adjustment { Obstacle }
import ./fraction { Fraction, has_same_value }
import ./outliers { Fence, is_same_fence }
import ./records { Sale }

pub type Reason = cannot_adjust(Obstacle) | outlier(price: Fraction, fence: Fence)
pub data Exclusion { sale: Sale, reason: Reason }

pub spec fn outliers_of(excluded: [Exclusion]) -> [Sale] {
  excluded.filter(each => each.reason is :outlier(_, _)).map(each => each.sale)
}

pub spec fn is_same_reason(a: Reason, b: Reason) -> Bool {
  match a {
    :cannot_adjust(obstacle) =>
      b is :cannot_adjust(other) and adjustment.is_same_obstacle(obstacle, other)
    :outlier(price, fence) => b is :outlier(other_price, other_fence)
      and has_same_value(price, other_price)
      and is_same_fence(fence, other_fence)
  }
}

pub spec fn are_same_exclusions(a: [Exclusion], b: [Exclusion]) -> Bool {
  is_permutation(a.map(each => each.sale), b.map(each => each.sale)) and every one in a {
    every other in b {
      if identical(one.sale, other.sale) { is_same_reason(one.reason, other.reason) }
    }
  }
}
