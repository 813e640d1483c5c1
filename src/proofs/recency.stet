part of recency

proof fn weight_is_not_negative(ages: [Int], half_weight_age: HalfWeightAge) {
  decreases ages.size
  claim weight_of(ages, half_weight_age).top >= 0

  if ages.size > 0 {
    weight_is_not_negative(ages[..ages.size - 1], half_weight_age)
  }
}

proof fn weight_extends(ages: [Int], half_weight_age: HalfWeightAge) {
  require ages.size > 0
  claim weight_of(ages, half_weight_age) == weight_of(ages[..ages.size - 1], half_weight_age)
    .plus(weight_at(ages[ages.size - 1], half_weight_age))
}

spec fn is_scale_for(scale: Int, ages: [Int], half_weight_age: HalfWeightAge) -> Bool {
  scale > 0 and every age in ages { age >= 0 and scale % (half_weight_age + age) == 0 }
}

proof fn total_is_scaled(ages: [Int], half_weight_age: HalfWeightAge, scale: Int) {
  require is_scale_for(scale, ages, half_weight_age)
  decreases ages.size
  claim weight_of(ages, half_weight_age).equals(Rational {
    top: half_weight_age * scaled_total(ages, half_weight_age, scale),
    bottom: scale,
  })

  last = ages.last() else return
  rest = ages[..ages.size - 1]
  total_is_scaled(rest, half_weight_age, scale)
  weight_extends(ages, half_weight_age)
  prove scaled_total(ages, half_weight_age, scale)
    == scaled_total(rest, half_weight_age, scale) + scale / (half_weight_age + last)
  tops_add_up(
    weight_of(rest, half_weight_age),
    half_weight_age * scaled_total(rest, half_weight_age, scale),
    weight_at(last, half_weight_age),
    half_weight_age * (scale / (half_weight_age + last)),
    scale,
  )
}

proof fn tops_add_up(a: Rational, a_top: Int, b: Rational, b_top: Int, bottom: Int) {
  require bottom > 0
  require a.equals(Rational { top: a_top, bottom }), b.equals(Rational { top: b_top, bottom })
  claim a.plus(b).equals(Rational { top: a_top + b_top, bottom })
}

proof fn tops_compare_alike(a: Rational, a_top: Int, b: Rational, b_top: Int, bottom: Int) {
  require bottom > 0
  require a.equals(Rational { top: a_top, bottom }), b.equals(Rational { top: b_top, bottom })
  claim a.is_above(b) == (a_top > b_top)
}

proof fn totals_compare_alike(a: [Int], b: [Int], half_weight_age: HalfWeightAge, scale: Int) {
  require is_scale_for(scale, a, half_weight_age), is_scale_for(scale, b, half_weight_age)
  claim weight_of(a, half_weight_age).is_above(weight_of(b, half_weight_age))
    == (scaled_total(a, half_weight_age, scale) > scaled_total(b, half_weight_age, scale))

  // Both totals are the true weights times the same factor.
  total_is_scaled(a, half_weight_age, scale)
  total_is_scaled(b, half_weight_age, scale)
  tops_compare_alike(
    weight_of(a, half_weight_age),
    half_weight_age * scaled_total(a, half_weight_age, scale),
    weight_of(b, half_weight_age),
    half_weight_age * scaled_total(b, half_weight_age, scale),
    scale,
  )
}
