// The adjustment grid: the amounts that lead from a sale's price to its adjusted price.
import ./adjustment { Comparable }
import ./fraction { Fraction, Positive }
import ./rational { Rational, whole }
import ./records { Feature, House, Market, Sale }
import ./signed { Signed }

// The amounts are for the concession, the market, the condition and each feature, in that order.
// Net and gross are percentages of the full price.
pub data Grid { amounts: List<Signed>, net: Signed, gross: Fraction }

// A sale that lacks the figure is excluded, so no claim rests on its amount.
pub spec fn feature_amount(feature: Feature, sale: Sale) -> Rational {
  figure = sale.figures.get(feature.name) else return whole(0)
  feature.quantity.value().minus(figure.value()).times(feature.rate.value())
}

pub fn amount_for(feature: Feature, sale: Sale) -> Signed {
  proved require sale.figures.has(feature.name)
  claim result.value() == feature_amount(feature, sale)

  figure = sale.figures.get(feature.name) else panic("a sale that lacks a figure is excluded first")
  Signed(feature.quantity).minus(Signed(figure)).times(feature.rate)
}

// The amounts as README.md describes them.
pub spec fn amounts_for(
  sale: Sale,
  index_ratio: Rational,
  condition_ratio: Rational,
  features: [Feature],
) -> [Rational] {
  left = sale.price.value().minus(sale.given_back())
  scaled = left.times(index_ratio)
  [sale.given_back().negated(), scaled.minus(left), scaled.times(condition_ratio).minus(scaled)]
    + features.map(feature => feature_amount(feature, sale))
}

pub spec fn sum_of_sizes(amounts: [Rational]) -> Rational {
  claim result.top >= 0

  rational.sum(amounts.map(amount => amount.size()))
}

pub spec fn percent_of(part: Rational, price: Positive) -> Rational {
  part.times(whole(100).over(price.value()))
}

pub fn Grid.of(comparable: Comparable, house: House) -> Grid {
  require every feature in house.features { comparable.sale.figures.has(feature.name) }
  claim signed.values(result.amounts) == amounts_for(
    comparable.sale,
    comparable.index_ratio.value(),
    comparable.condition_ratio.value(),
    house.features,
  )
  claim result.net.value()
    == percent_of(rational.sum(signed.values(result.amounts)), comparable.sale.price)
  claim result.gross.value()
    == percent_of(sum_of_sizes(signed.values(result.amounts)), comparable.sale.price)

  sale = comparable.sale
  net_price = sale.net_price()
  at_market = net_price.times(Signed(comparable.index_ratio))
  at_condition = at_market.times(Signed(comparable.condition_ratio))
  var amounts: List<Signed> = [
    Signed(sale.concession else Fraction(0)).negated(),
    at_market.minus(net_price),
    at_condition.minus(at_market),
  ]

  for at, feature in house.features {
    // The prover can do without this, but takes far longer.
    invariant signed.values(amounts) == amounts_for(
      sale,
      comparable.index_ratio.value(),
      comparable.condition_ratio.value(),
      house.features[..at],
    )

    amounts.push(amount_for(feature, sale))
  }

  sizes = amounts.map(amount => Signed(amount.size()))
  prove signed.values(sizes) == signed.values(amounts).map(amount => amount.size())
  to_percent = Signed(Fraction(100).over(sale.price))
  Grid {
    net: signed.sum(amounts).times(to_percent),
    gross: signed.sum(sizes).times(to_percent).size(),
    amounts,
  }
}

// What an appraiser can count on in the grid of any sale that's kept.
pub proof fn kept_sale_is_sound(
  kept: Comparable,
  house: House,
  market: Market,
  max_gross: Positive?,
) {
  require adjustment.is_usable(kept, house, market, max_gross)
  claim every feature in house.features { kept.sale.figures.has(feature.name) }
  claim not kept.price.is_zero()

  spec shown = Grid.of(kept, house)
  claim signed.values(shown.amounts) == adjustment.true_amounts(kept.sale, house, market)
  claim kept.price.value()
    .equals(kept.sale.price.value().plus(rational.sum(signed.values(shown.amounts))))
  claim if max_gross is some(limit) { not limit.is_below(shown.gross) }
}
