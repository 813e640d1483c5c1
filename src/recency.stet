// How weight fades with age: a sale weighs H / (H + age), where H is the age in days at which it
// counts half. Exponential decay would be irrational, and then a tie couldn't be found exactly.
import big { Nat }
import ./quartiles { Weight }

// In days. No two dates are further apart than this.
pub type Age = Int where 0 <= it <= 7_000_000
pub type HalfWeightAge = Int where 1 <= it <= 7_000_000

type Divisor = Int where 1 <= it <= 14_000_000

// Only the ratios between weights matter, so they're all scaled up to whole numbers.
pub fn weights(ages: [Age], half_weight_age: HalfWeightAge) -> List<Weight> {
  claim result.size == ages.size
  claim every i, a in result {
    every j, b in result {
      a.value() * (half_weight_age + ages[i]) == b.value() * (half_weight_age + ages[j])
    }
  }

  claim every i, newer in result {
    every j, older in result { (ages[i] < ages[j]) == (newer.value() > older.value()) }
  }

  var scale = Nat.from_u64(1)
  for at, age in ages {
    invariant every done in ages[..at] { scale.value() % (half_weight_age + done) == 0 }

    scale = least_common_multiple(scale, half_weight_age + age)
  }

  var found = List<Weight>()
  for at, age in ages {
    invariant found.size == at
    invariant every i, weight in found {
      weight.value() * (half_weight_age + ages[i]) == scale.value()
    }

    found.push(divide(scale, half_weight_age + age).quotient)
  }

  found
}

fn least_common_multiple(a: Nat, b: Divisor) -> Nat {
  claim result.value() >= a.value() and result.value() % b == 0
  claim every divisor: Divisor {
    if a.value() % divisor == 0 { result.value() % divisor == 0 }
  }

  remainder = divide(a, b).remainder.to_u64() else panic("a remainder is below its divisor")
  missing_factor = b / b.gcd(Int(remainder))
  a.mul(Nat.from_u64(u64(missing_factor)))
}

fn divide(dividend: Nat, divisor: Divisor) -> big.NatDivision {
  dividend.div_rem(Nat.from_u64(u64(divisor))) else panic("a divisor isn't zero")
}
