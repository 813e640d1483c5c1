// The adjustment grid: the amounts that lead from a sale's price to its adjusted price.
part proofs/grid

import ./fraction { Fraction, Positive, has_same_value }
import ./rational { Rational, whole }
import ./records { Feature, Sale, has_figures }
import ./signed { Signed }

// The amounts are for the concession, the market, the condition and each feature, in that order.
// The gross is a percentage of the full price.
pub data Grid { amounts: List<Signed>, gross: Fraction }

// A sale that lacks the figure is excluded, so no claim rests on its amount.
spec fn feature_amount(feature: Feature, sale: Sale) -> Rational {
  figure = sale.figures.get(feature.name) else return whole(0)
  feature.quantity.value().minus(figure.value()).times(feature.rate.value())
}

fn amount_for(feature: Feature, sale: Sale) -> Signed {
  proved require sale.figures.has(feature.name)
  claim result.value() == feature_amount(feature, sale)

  figure = sale.figures.get(feature.name) else panic("a sale that lacks a figure is excluded first")
  Signed(feature.quantity).minus(Signed(figure)).times(feature.rate)
}

// The amounts as README.md describes them.
pub spec fn amounts_for(
  sale: Sale,
  index_ratio: Rational,
  condition_ratio: Rational,
  features: [Feature],
) -> [Rational] {
  left = sale.price.value().minus(sale.given_back())
  scaled = left.times(index_ratio)
  [sale.given_back().negated(), scaled.minus(left), scaled.times(condition_ratio).minus(scaled)]
    + features.map(feature => feature_amount(feature, sale))
}

// The adjusted price is the sale's, plus all of its amounts.
pub spec fn total_for(
  sale: Sale,
  index_ratio: Rational,
  condition_ratio: Rational,
  features: [Feature],
) -> Rational {
  sale.price.value().plus(rational.sum(amounts_for(sale, index_ratio, condition_ratio, features)))
}

spec fn sum_of_sizes(amounts: [Rational]) -> Rational {
  claim result.top >= 0

  rational.sum(amounts.map(amount => amount.size()))
}

spec fn percent_of(part: Rational, price: Positive) -> Rational {
  part.times(whole(100).over(price.value()))
}

pub spec fn gross_of(amounts: [Rational], price: Positive) -> Rational {
  percent_of(sum_of_sizes(amounts), price)
}

pub fn Grid.of(
  sale: Sale,
  index_ratio: Fraction,
  condition_ratio: Fraction,
  features: [Feature],
) -> Grid {
  require every feature in features { sale.figures.has(feature.name) }
  claim signed.values(result.amounts)
    == amounts_for(sale, index_ratio.value(), condition_ratio.value(), features)
  claim result.gross.value() == gross_of(signed.values(result.amounts), sale.price)

  net_price = sale.net_price()
  at_market = net_price.times(Signed(index_ratio))
  at_condition = at_market.times(Signed(condition_ratio))
  var amounts: List<Signed> = [
    Signed(sale.concession else Fraction(0)).negated(),
    at_market.minus(net_price),
    at_condition.minus(at_market),
  ]

  for at, feature in features {
    // The prover can do without this, but takes far longer.
    invariant signed.values(amounts)
      == amounts_for(sale, index_ratio.value(), condition_ratio.value(), features[..at])

    amounts.push(amount_for(feature, sale))
  }

  sizes = amounts.map(amount => Signed(amount.size()))
  prove signed.values(sizes) == signed.values(amounts).map(amount => amount.size())
  Grid { amounts, gross: to_percent(signed.sum(sizes), sale.price).size() }
}

// The sum of the amounts, as a percentage of the full price.
pub fn Grid.net(self, sale: Sale) -> Signed {
  claim result.value() == percent_of(rational.sum(signed.values(@amounts)), sale.price)

  to_percent(signed.sum(@amounts), sale.price)
}

fn to_percent(part: Signed, price: Positive) -> Signed {
  part.times(Signed(Fraction(100).over(price)))
}

// This scales the price directly, which is quicker than adding up the grid, and comes to the same.
pub fn adjusted_price(
  sale: Sale,
  index_ratio: Fraction,
  condition_ratio: Fraction,
  features: [Feature],
) -> Signed {
  proved require has_figures(sale, features)
  claim result.value()
    .equals(total_for(sale, index_ratio.value(), condition_ratio.value(), features))

  var price = sale.net_price().times(Signed(index_ratio)).times(Signed(condition_ratio))
  proof scaling_adds_up(sale, index_ratio.value(), condition_ratio.value(), features[..0])
  for at, feature in features {
    invariant price.value()
      .equals(total_for(sale, index_ratio.value(), condition_ratio.value(), features[..at]))

    proof feature_adds_up(
      price.value(),
      sale,
      index_ratio.value(),
      condition_ratio.value(),
      features,
      at,
    )
    price = price.plus(amount_for(feature, sale))
  }

  price
}

pub spec fn matches(sale: Sale, features: [Feature]) -> Bool {
  every feature in features {
    sale.figures.get(feature.name) is some(figure) and has_same_value(figure, feature.quantity)
  }
}

pub spec fn scaled_price(sale: Sale, index_ratio: Rational, condition_ratio: Rational) -> Rational {
  sale.price.value().minus(sale.given_back()).times(index_ratio).times(condition_ratio)
}

// The first `count` features add nothing to a sale that matches the house in all of them.
pub proof fn matches_add_nothing(
  sale: Sale,
  index_ratio: Rational,
  condition_ratio: Rational,
  features: [Feature],
  count: Int,
) {
  require 0 <= count <= features.size, matches(sale, features)
  decreases count
  claim scaled_price(sale, index_ratio, condition_ratio)
    .equals(total_for(sale, index_ratio, condition_ratio, features[..count]))

  if count == 0 {
    scaling_adds_up(sale, index_ratio, condition_ratio, features[..0])
  } else {
    scaled = scaled_price(sale, index_ratio, condition_ratio)
    amount = feature_amount(features[count - 1], sale)
    matches_add_nothing(sale, index_ratio, condition_ratio, features, count - 1)
    feature_adds_up(scaled, sale, index_ratio, condition_ratio, features, count - 1)
    rational.equals_is_transitive(
      scaled,
      scaled.plus(amount),
      total_for(sale, index_ratio, condition_ratio, features[..count]),
    )
  }
}

// Nor do they add to its gross.
pub proof fn matches_add_no_gross(
  sale: Sale,
  index_ratio: Rational,
  condition_ratio: Rational,
  features: [Feature],
) {
  require matches(sale, features)
  claim gross_of(amounts_for(sale, index_ratio, condition_ratio, features), sale.price)
    .equals(gross_of(amounts_for(sale, index_ratio, condition_ratio, []), sale.price))

  amounts = amounts_for(sale, index_ratio, condition_ratio, features)
  prove every i in 3..amounts.size { amounts[i].top == 0 } by {
    matching_amount_is_zero(features[i - 3], sale)
  }

  zeros_add_no_size(amounts, 3)
  equal_parts_are_equal_percents(sum_of_sizes(amounts), sum_of_sizes(amounts[..3]), sale.price)
}
