// How weight fades with age: a sale weighs H / (H + age), where H is the age in days at which it
// counts half. Exponential decay would be irrational, and then a tie couldn't be found exactly.
part proofs/recency

import big { Nat }
import time
import ./quartiles { Weight }
import ./rational { Rational, whole }
import ./records { HalfWeightAge, House, Sale }

// In days. No two dates are further apart than this.
pub type Age = Int where 0 <= it <= 7_000_000

type Divisor = Int where 1 <= it <= 14_000_000

pub spec fn days_old(sale: Sale, house: House) -> Int {
  time.epoch_day(house.valuation_date) - time.epoch_day(sale.date)
}

pub spec fn ages_of(sales: [Sale], house: House) -> [Int] {
  sales.map(sale => days_old(sale, house))
}

pub fn age_of(sale: Sale, house: House) -> Age {
  claim result == days_old(sale, house)

  time.days_between(sale.date, house.valuation_date)
}

// Only the ratios between weights matter, so they're all scaled up to whole numbers.
pub fn weights(ages: [Age], half_weight_age: HalfWeightAge) -> List<Weight> {
  claim result.size == ages.size
  claim every i, a in result {
    every j, b in result {
      a.value() * (half_weight_age + ages[i]) == b.value() * (half_weight_age + ages[j])
    }
  }

  claim every i, newer in result {
    every j, older in result { (ages[i] < ages[j]) == (newer.value() > older.value()) }
  }

  scale = common_scale(ages, half_weight_age)
  var found = List<Weight>()
  for at, age in ages {
    invariant found.size == at
    invariant every i, weight in found {
      weight.value() * (half_weight_age + ages[i]) == scale.value()
    }

    found.push(divide(scale, half_weight_age + age).quotient)
  }

  found
}

// A sale after the valuation date is excluded, so no claim rests on its weight.
spec fn weight_at(age: Int, half_weight_age: HalfWeightAge) -> Rational {
  if age < 0 {
    whole(0)
  } else {
    Rational { top: half_weight_age, bottom: half_weight_age + age }
  }
}

pub spec fn weight_of(ages: [Int], half_weight_age: HalfWeightAge) -> Rational {
  opaque
  rational.sum(ages.map(age => weight_at(age, half_weight_age)))
}

// Whether sales of these `ages` together weigh more than sales of the `others`.
pub fn outweigh(ages: [Age], others: [Age], half_weight_age: HalfWeightAge) -> Bool {
  claim result == weight_of(ages, half_weight_age).is_above(weight_of(others, half_weight_age))

  proof weight_is_not_negative(others, half_weight_age)
  if ages.is_empty() { return false }  // This saves weighing the others.

  scale = common_scale(ages + others, half_weight_age)
  proof totals_compare_alike(ages, others, half_weight_age, scale.value())
  total(ages, half_weight_age, scale).compare(total(others, half_weight_age, scale)) > 0
}

spec fn scaled_total(ages: [Int], half_weight_age: HalfWeightAge, scale: Int) -> Int {
  ages.sum(age => scale / weight_at(age, half_weight_age).bottom)
}

fn total(ages: [Age], half_weight_age: HalfWeightAge, scale: Nat) -> Nat {
  claim result.value() == scaled_total(ages, half_weight_age, scale.value())

  var sum = Nat.zero()
  for age in ages { sum = sum.add(divide(scale, half_weight_age + age).quotient) }

  sum
}

// The least number that H + age divides, for each of the ages.
fn common_scale(ages: [Age], half_weight_age: HalfWeightAge) -> Nat {
  claim result.value() > 0
  claim every age in ages { result.value() % (half_weight_age + age) == 0 }

  var scale = Nat.from_u64(1)
  for age in ages { scale = least_common_multiple(scale, half_weight_age + age) }

  scale
}

fn least_common_multiple(a: Nat, b: Divisor) -> Nat {
  claim result.value() >= a.value() and result.value() % b == 0
  claim every divisor: Divisor {
    if a.value() % divisor == 0 { result.value() % divisor == 0 }
  }

  remainder = divide(a, b).remainder.to_u64() else panic("a remainder is below its divisor")
  missing_factor = b / b.gcd(Int(remainder))
  a.mul(Nat.from_u64(u64(missing_factor)))
}

fn divide(dividend: Nat, divisor: Divisor) -> big.NatDivision {
  dividend.div_rem(Nat.from_u64(u64(divisor))) else panic("a divisor isn't zero")
}

pub proof fn weight_ignores_order(a: [Int], b: [Int], half_weight_age: HalfWeightAge) {
  require is_permutation(a, b)
  claim weight_of(a, half_weight_age) == weight_of(b, half_weight_age)

  rational.sum_ignores_order(
    a.map(age => weight_at(age, half_weight_age)),
    b.map(age => weight_at(age, half_weight_age)),
  )
}
