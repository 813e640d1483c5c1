part of grid

// The amounts for the concession, the market and the condition lead to the scaled price.
proof fn scaling_adds_up(
  sale: Sale,
  index_ratio: Rational,
  condition_ratio: Rational,
  features: [Feature],
) {
  require features.size == 0
  claim scaled_price(sale, index_ratio, condition_ratio)
    .equals(total_for(sale, index_ratio, condition_ratio, features))

  price = sale.price.value()
  left = price.minus(sale.given_back())
  at_market = left.times(index_ratio)
  at_condition = at_market.times(condition_ratio)
  amounts = amounts_for(sale, index_ratio, condition_ratio, features)

  // Each amount leads from one of those prices to the next.
  rational.sum_extends(price, price, amounts[..1], left)
  rational.change_leads_there(left, at_market)
  rational.sum_extends(price, left, amounts[..2], at_market)
  rational.change_leads_there(at_market, at_condition)
  rational.sum_extends(price, at_market, amounts, at_condition)
}

proof fn feature_adds_up(
  reached: Rational,
  sale: Sale,
  index_ratio: Rational,
  condition_ratio: Rational,
  features: [Feature],
  at: Int,
) {
  require 0 <= at < features.size
  require reached.equals(total_for(sale, index_ratio, condition_ratio, features[..at]))
  claim reached.plus(feature_amount(features[at], sale))
    .equals(total_for(sale, index_ratio, condition_ratio, features[..at + 1]))

  amounts = amounts_for(sale, index_ratio, condition_ratio, features[..at + 1])
  prove amounts[..amounts.size - 1]
    == amounts_for(sale, index_ratio, condition_ratio, features[..at])
  rational.sum_extends(
    sale.price.value(),
    reached,
    amounts,
    reached.plus(feature_amount(features[at], sale)),
  )
}

proof fn matching_amount_is_zero(feature: Feature, sale: Sale) {
  require sale.figures.get(feature.name) is some(figure)
    and has_same_value(figure, feature.quantity)
  claim feature_amount(feature, sale).top == 0
}

proof fn zeros_add_no_size(amounts: [Rational], from: Int) {
  require 0 <= from <= amounts.size, every i in from..amounts.size { amounts[i].top == 0 }
  decreases amounts.size
  claim sum_of_sizes(amounts).equals(sum_of_sizes(amounts[..from]))

  if from < amounts.size {
    rest = amounts[..amounts.size - 1]
    zeros_add_no_size(rest, from)
    prove sum_of_sizes(amounts) == sum_of_sizes(rest).plus(amounts[amounts.size - 1].size())
  }
}

proof fn equal_parts_are_equal_percents(a: Rational, b: Rational, price: Positive) {
  require a.equals(b)
  claim percent_of(a, price).equals(percent_of(b, price))
}
