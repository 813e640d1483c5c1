part of heavy_outliers

proof fn sales_weigh_alike(a: [Sale], b: [Sale], house: House, policy: Policy) {
  require is_permutation(a, b)
  claim weight_of(a, house, policy) == weight_of(b, house, policy)

  recency.weight_ignores_order(ages_of(a, house), ages_of(b, house), policy.half_weight_age)
}
