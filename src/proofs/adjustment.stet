part of adjustment

proof fn matching_sale_is_scaled(sale: Sale, house: House, market: Market) {
  require matches(sale, house.features)

  spec index_ratio = index_change(sale, house, market)
  spec condition_ratio = condition_change(sale, house, market)
  claim scaled_price(sale, index_ratio, condition_ratio).equals(true_price(sale, house, market))

  grid.matches_add_nothing(sale, index_ratio, condition_ratio, house.features, house.features.size)
}

proof fn zero_takes_nothing(
  price: Rational,
  sale: Sale,
  index_ratio: Rational,
  condition_ratio: Rational,
) {
  require sale.given_back().top == 0, price.equals(scaled_price(sale, index_ratio, condition_ratio))
  claim price.equals(sale.price.value().times(index_ratio).times(condition_ratio))

  rational.equals_is_transitive(
    price,
    scaled_price(sale, index_ratio, condition_ratio),
    sale.price.value().times(index_ratio).times(condition_ratio),
  )
}

proof fn ratios_multiply_out(price: Fraction, sale: Sale, house: House, market: Market) {
  require is_covered(house, market), has_basis(sale, house, market)
  require price.value().equals(
    sale.price.value()
      .times(index_change(sale, house, market))
      .times(condition_change(sale, house, market))
  )
  claim is_scaled(price, sale, house, market)

  if market.index.get(house.valuation_date.year_month()) is some(level_now)
      and market.index.get(sale.date.year_month()) is some(level_then)
      and market.factors.get(house.condition) is some(house_factor)
      and market.factors.get(sale.condition) is some(sale_factor) {
    two_ratios_cross_multiply(
      price.value(),
      sale.price.value(),
      level_now.value(),
      level_then.value(),
      house_factor.value(),
      sale_factor.value(),
    )
  }
}

// The algebra is much quicker to prove apart from the lookups.
proof fn two_ratios_cross_multiply(
  product: Rational,
  start: Rational,
  a: Rational,
  b: Rational,
  c: Rational,
  d: Rational,
) {
  require b.top > 0, d.top > 0, product.equals(start.times(a.over(b)).times(c.over(d)))
  claim product.top * start.bottom * a.bottom * b.top * c.bottom * d.top
    == product.bottom * start.top * a.top * b.bottom * c.top * d.bottom
}
