// Brings one sale's price to the valuation date, and to the house's condition and features.
part proofs/adjustment

import time { Date, YearMonth }
import ./comparables { Comparable }
import ./fraction { Fraction, Positive, has_same_value }
import ./grid { matches, scaled_price }
import ./rational { Rational, whole }
import ./records { Condition, House, Market, Sale, has_figures }
import ./signed

// Why a sale can't be adjusted. The house too may have no index or no factor.
pub type Obstacle =
  | after_valuation_date
  | no_index(YearMonth)
  | no_factor(Condition)
  | no_figure(feature: Text)
  | zero_or_less
  | over_limit(gross: Fraction, limit: Fraction)

// The index level and the condition factor that a price stands at.
pub data Basis { level: Positive, factor: Positive }

pub fn basis_at(market: Market, date: Date, condition: Condition) -> Basis {
  level = market.index.get(date.year_month()) else fail Obstacle.no_index(date.year_month())
  factor = market.factors.get(condition) else fail Obstacle.no_factor(condition)
  Basis { level, factor }
}

pub spec fn is_covered(house: House, market: Market) -> Bool {
  market.index.has(house.valuation_date.year_month()) and market.factors.has(house.condition)
}

// Whether the sale was made in time, and the market has its month and its condition.
pub spec fn has_basis(sale: Sale, house: House, market: Market) -> Bool {
  sale.date <= house.valuation_date
    and market.index.has(sale.date.year_month())
    and market.factors.has(sale.condition)
}

// No claim is about a ratio that lacks one of its numbers.
spec fn ratio(of_house: Positive?, of_sale: Positive?) -> Rational {
  opaque
  if of_house is some(now) and of_sale is some(then) {
    now.value().over(then.value())
  } else {
    whole(0)
  }
}

pub spec fn index_change(sale: Sale, house: House, market: Market) -> Rational {
  ratio(
    market.index.get(house.valuation_date.year_month()),
    market.index.get(sale.date.year_month()),
  )
}

pub spec fn condition_change(sale: Sale, house: House, market: Market) -> Rational {
  ratio(market.factors.get(house.condition), market.factors.get(sale.condition))
}

pub spec fn true_amounts(sale: Sale, house: House, market: Market) -> [Rational] {
  grid.amounts_for(
    sale,
    index_change(sale, house, market),
    condition_change(sale, house, market),
    house.features,
  )
}

pub spec fn true_price(sale: Sale, house: House, market: Market) -> Rational {
  opaque
  sale.price.value().plus(rational.sum(true_amounts(sale, house, market)))
}

pub spec fn true_gross(sale: Sale, house: House, market: Market) -> Rational {
  opaque
  grid.gross_of(true_amounts(sale, house, market), sale.price)
}

// Whether `price` is the sale's, plus all of its amounts.
pub spec fn is_adjusted(price: Fraction, sale: Sale, house: House, market: Market) -> Bool {
  opaque
  price.value().equals(true_price(sale, house, market))
}

pub spec fn can_adjust(sale: Sale, house: House, market: Market, max_gross: Positive?) -> Bool {
  opaque
  has_basis(sale, house, market)
    and has_figures(sale, house.features)
    and true_price(sale, house, market).top > 0
    and if max_gross is some(limit) { not true_gross(sale, house, market).is_above(limit.value()) }
}

pub spec fn is_usable(
  comparable: Comparable,
  house: House,
  market: Market,
  max_gross: Positive?,
) -> Bool {
  Comparable { sale, index_ratio, condition_ratio, price } = comparable
  can_adjust(sale, house, market, max_gross)
    and is_adjusted(price, sale, house, market)
    and index_ratio.value() == index_change(sale, house, market)
    and condition_ratio.value() == condition_change(sale, house, market)
}

// Whether the sale has this fault, and none that comes earlier among Obstacle's cases.
pub spec fn is_first_fault(
  obstacle: Obstacle,
  sale: Sale,
  house: House,
  market: Market,
  max_gross: Positive?,
) -> Bool {
  opaque
  is_late = sale.date > house.valuation_date
  has_index = market.index.has(sale.date.year_month())
  match obstacle {
    :after_valuation_date => is_late
    :no_index(month) => not is_late and not has_index and month == sale.date.year_month()
    :no_factor(condition) => not is_late
      and has_index
      and condition == sale.condition
      and not market.factors.has(condition)
    :no_figure(name) => has_basis(sale, house, market)
      and house.features.find_where(feature => not sale.figures.has(feature.name)) is some(at)
      and name == house.features[at].name
    :zero_or_less => has_basis(sale, house, market)
      and has_figures(sale, house.features)
      and true_price(sale, house, market).top <= 0
    :over_limit(gross, limit) => can_adjust(sale, house, market, none)
      and gross.value() == true_gross(sale, house, market)
      and max_gross is some(given)
      and identical(limit, given)
      and gross.value().is_above(limit.value())
  }
}

// `max_gross` is a percentage of the sale's price.
pub fn adjust(sale: Sale, house: House, market: Market, max_gross: Positive? = none) -> Comparable {
  proved require is_covered(house, market)
  claim succeeds == can_adjust(sale, house, market, max_gross)
  claim if succeeds {
    identical(result.sale, sale) and is_usable(result, house, market, max_gross)
  }

  claim if fails Obstacle(obstacle) { is_first_fault(obstacle, sale, house, market, max_gross) }

  if sale.date > house.valuation_date { fail Obstacle.after_valuation_date }
  now = basis_at(market, house.valuation_date, house.condition)
  then = basis_at(market, sale.date, sale.condition)
  if house.features.first_where(feature => not sale.figures.has(feature.name)) is some(lacking) {
    fail Obstacle.no_figure(lacking.name)
  }

  // Only the adjusted price and the gross can exclude it now.
  prove has_basis(sale, house, market) and has_figures(sale, house.features)
  index_ratio = now.level.over(then.level)
  condition_ratio = now.factor.over(then.factor)
  prove index_ratio.value() == index_change(sale, house, market)
  prove condition_ratio.value() == condition_change(sale, house, market)
  price = grid.adjusted_price(sale, index_ratio, condition_ratio, house.features)
  prove price.value().equals(true_price(sale, house, market))
  proof rational.equals_share_a_sign(price.value(), true_price(sale, house, market))
  if not price.is_above_zero() { fail Obstacle.zero_or_less }

  comparable = Comparable { sale, index_ratio, condition_ratio, price: price.size() }
  if max_gross is some(limit) {
    gross = comparable.grid(house).gross
    prove gross.value() == true_gross(sale, house, market)

    // The code's test of the limit is the claim's.
    prove (fraction.difference(limit, gross) < 0)
      == true_gross(sale, house, market).is_above(limit.value())
    if limit.is_below(gross) { fail Obstacle.over_limit(gross, limit) }
  }

  comparable
}

// What an appraiser can count on in the grid of any sale that's kept.
pub proof fn kept_sale_is_sound(
  kept: Comparable,
  house: House,
  market: Market,
  max_gross: Positive?,
) {
  require is_usable(kept, house, market, max_gross)
  claim every feature in house.features { kept.sale.figures.has(feature.name) }
  claim not kept.price.is_zero()

  spec shown = kept.grid(house)
  claim signed.values(shown.amounts) == true_amounts(kept.sale, house, market)
  claim kept.price.value()
    .equals(kept.sale.price.value().plus(rational.sum(signed.values(shown.amounts))))
  claim if max_gross is some(limit) { not limit.is_below(shown.gross) }
}

// Whether `price` is the sale's, times the house's index level over the sale's, times the house's
// condition factor over the sale's.
spec fn is_scaled(price: Fraction, sale: Sale, house: House, market: Market) -> Bool {
  level_now = market.index.get(house.valuation_date.year_month()) else return false
  level_then = market.index.get(sale.date.year_month()) else return false
  house_factor = market.factors.get(house.condition) else return false
  sale_factor = market.factors.get(sale.condition) else return false
  price.top() * sale.price.bottom() * level_now.bottom() * level_then.top() * house_factor.bottom()
      * sale_factor.top()
    == price.bottom() * sale.price.top() * level_now.top() * level_then.bottom()
      * house_factor.top() * sale_factor.bottom()
}

// With no concession and no limit, a sale that matches the house in every feature, if there are
// any, is only scaled by the two ratios, and nothing but its date, month or condition can exclude
// it.
pub proof fn plain_sale_is_only_scaled(price: Fraction, sale: Sale, house: House, market: Market) {
  require is_covered(house, market), sale.given_back().top == 0, matches(sale, house.features)
  claim can_adjust(sale, house, market, none) == has_basis(sale, house, market)
  claim if has_basis(sale, house, market) and is_adjusted(price, sale, house, market) {
    is_scaled(price, sale, house, market)
  }

  if has_basis(sale, house, market) {
    (index_ratio, condition_ratio) =
      (index_change(sale, house, market), condition_change(sale, house, market))
    scaled = scaled_price(sale, index_ratio, condition_ratio)
    matching_sale_is_scaled(sale, house, market)
    prove index_ratio.top > 0 and condition_ratio.top > 0
    prove scaled.top > 0
    rational.equals_share_a_sign(scaled, true_price(sale, house, market))
    if is_adjusted(price, sale, house, market) {
      rational.equals_is_transitive(price.value(), true_price(sale, house, market), scaled)
      zero_takes_nothing(price.value(), sale, index_ratio, condition_ratio)
      ratios_multiply_out(price, sale, house, market)
    }
  }
}

pub spec fn is_without_features(bare: House, house: House) -> Bool {
  bare.valuation_date == house.valuation_date
    and identical(bare.condition, house.condition)
    and bare.features.size == 0
}

// With no limit, features that a sale matches change neither its price nor why it's excluded.
pub proof fn matching_sale_fares_alike(sale: Sale, house: House, bare: House, market: Market) {
  require is_without_features(bare, house), matches(sale, house.features)
  claim can_adjust(sale, house, market, none) == can_adjust(sale, bare, market, none)
  claim index_change(sale, house, market) == index_change(sale, bare, market)
  claim condition_change(sale, house, market) == condition_change(sale, bare, market)
  claim every price: Fraction {
    if is_adjusted(price, sale, house, market) { is_adjusted(price, sale, bare, market) }
  }

  claim every obstacle: Obstacle {
    if is_first_fault(obstacle, sale, house, market, none) {
      is_first_fault(obstacle, sale, bare, market, none)
    }
  }

  (with_features, without) = (true_price(sale, house, market), true_price(sale, bare, market))
  prove has_figures(sale, house.features)
  matching_sale_is_scaled(sale, house, market)
  matching_sale_is_scaled(sale, bare, market)
  rational.equals_is_transitive(
    with_features,
    scaled_price(sale, index_change(sale, house, market), condition_change(sale, house, market)),
    without,
  )
  rational.equals_share_a_sign(with_features, without)
}

// A sale has only one adjusted price.
pub proof fn price_is_unique(a: Fraction, b: Fraction, sale: Sale, house: House, market: Market) {
  require is_adjusted(a, sale, house, market), is_adjusted(b, sale, house, market)
  claim has_same_value(a, b)
}

pub spec fn is_same_obstacle(a: Obstacle, b: Obstacle) -> Bool {
  :over_limit(gross, limit) = a else return identical(a, b)
  b is :over_limit(other_gross, other_limit)
    and has_same_value(gross, other_gross)
    and identical(limit, other_limit)
}

// A sale has only one first fault, and none if it can be adjusted.
pub proof fn fault_is_unique(
  fault: Obstacle,
  sale: Sale,
  house: House,
  market: Market,
  max_gross: Positive?,
) {
  require is_first_fault(fault, sale, house, market, max_gross)
  claim not can_adjust(sale, house, market, max_gross)
  claim every other: Obstacle {
    if is_first_fault(other, sale, house, market, max_gross) { is_same_obstacle(fault, other) }
  }
}

// Markets that differ only in the order of their rows give the same levels and factors.
pub proof fn lookups_match(sale: Sale, house: House, a: Market, b: Market) {
  require a == b
  claim identical(
    a.index.get(house.valuation_date.year_month()),
    b.index.get(house.valuation_date.year_month()),
  )
  claim identical(a.index.get(sale.date.year_month()), b.index.get(sale.date.year_month()))
  claim identical(a.factors.get(house.condition), b.factors.get(house.condition))
  claim identical(a.factors.get(sale.condition), b.factors.get(sale.condition))
  claim true_price(sale, house, a) == true_price(sale, house, b)
  claim true_gross(sale, house, a) == true_gross(sale, house, b)
}
