// Brings one sale's price to the valuation date, and to the house's condition and features.
import time { Date, YearMonth }
import ./fraction { Fraction, Positive, has_same_value, is_ratio }
import ./grid { Grid }
import ./names
import ./signed { Signed }

pub data Sale {
  id: Text,
  date: Date,
  price: Positive,
  condition: Condition,
  concession: Fraction? = none,          // what the seller gave back
  figures: Map<Text, Fraction> = Map(),  // its quantity of each feature, unless that was blank
}

pub fn Sale.net_price(self) -> Signed {
  price = Signed(@price)
  if @concession is some(concession) { price.minus(Signed(concession)) } else { price }
}

// A condition's name, in a form that ignores case, spacing and invisible characters.
pub type Condition { pub readonly name: Text }

pub fn Condition.new(name: Str) -> Condition { Condition { name: names.key(name) } }

pub data Market { index: Map<YearMonth, Positive>, factors: Map<Condition, Positive> }

// The house has `quantity` of it, and each unit is worth `rate` today.
pub data Feature {
  name: Text,
  quantity: Fraction,
  rate: Signed,
  typed_quantity: Text,
  typed_rate: Text,
}

// The features are in name order.
pub data House { valuation_date: Date, condition: Condition, features: List<Feature> = [] }

// Why a sale can't be adjusted. The house too may have no index or no factor.
pub type Obstacle =
  | after_valuation_date
  | no_index(YearMonth)
  | no_factor(Condition)
  | no_figure(feature: Text)
  | zero_or_less
  | over_limit(gross: Fraction, limit: Fraction)

// The index level and the condition factor that a price stands at.
pub data Basis { level: Positive, factor: Positive }

pub data Comparable {
  sale: Sale,
  index_ratio: Fraction,
  condition_ratio: Fraction,
  price: Fraction,
}

pub fn Feature.amount_for(self, sale: Sale) -> Signed {
  figure = sale.figures.get(@name) else panic("a sale that lacks a figure is excluded first")
  Signed(@quantity).minus(Signed(figure)).times(@rate)
}

pub fn Market.basis(self, date: Date, condition: Condition) -> Basis {
  level = @index.get(date.year_month()) else fail Obstacle.no_index(date.year_month())
  factor = @factors.get(condition) else fail Obstacle.no_factor(condition)
  Basis { level, factor }
}

// Whether `price` is the sale's, times the house's index level over the sale's, times the house's
// condition factor over the sale's.
pub spec fn is_adjusted(price: Fraction, sale: Sale, house: House, market: Market) -> Bool {
  level_now = market.index.get(house.valuation_date.year_month()) else return false
  level_then = market.index.get(sale.date.year_month()) else return false
  house_factor = market.factors.get(house.condition) else return false
  sale_factor = market.factors.get(sale.condition) else return false
  price.top() * sale.price.bottom() * level_now.bottom() * level_then.top() * house_factor.bottom()
      * sale_factor.top()
    == price.bottom() * sale.price.top() * level_now.top() * level_then.bottom()
      * house_factor.top() * sale_factor.bottom()
}

// Whether the ratios are the index change and the condition ratio, and multiply out to the price.
spec fn has_true_working(comparable: Comparable, house: House, market: Market) -> Bool {
  Comparable { sale, index_ratio, condition_ratio, price } = comparable
  level_now = market.index.get(house.valuation_date.year_month()) else return false
  level_then = market.index.get(sale.date.year_month()) else return false
  house_factor = market.factors.get(house.condition) else return false
  sale_factor = market.factors.get(sale.condition) else return false
  is_ratio(index_ratio, level_now, level_then)
    and is_ratio(condition_ratio, house_factor, sale_factor)
    and price.top() * sale.price.bottom() * index_ratio.bottom() * condition_ratio.bottom()
      == price.bottom() * sale.price.top() * index_ratio.top() * condition_ratio.top()
}

pub spec fn can_adjust(sale: Sale, house: House, market: Market) -> Bool {
  sale.date <= house.valuation_date
    and market.index.has(sale.date.year_month())
    and market.factors.has(sale.condition)
}

pub spec fn is_usable(comparable: Comparable, house: House, market: Market) -> Bool {
  can_adjust(comparable.sale, house, market)
    and is_adjusted(comparable.price, comparable.sale, house, market)
    and has_true_working(comparable, house, market)
}

// Whether the sale has this fault, and none that comes earlier: its date, its month, its condition.
pub spec fn is_first_fault(obstacle: Obstacle, sale: Sale, house: House, market: Market) -> Bool {
  is_late = sale.date > house.valuation_date
  has_index = market.index.has(sale.date.year_month())
  match obstacle {
    :after_valuation_date => is_late
    :no_index(month) => not is_late and not has_index and month == sale.date.year_month()
    :no_factor(condition) => not is_late
      and has_index
      and condition == sale.condition
      and not market.factors.has(condition)
    :no_figure(_) | :zero_or_less | :over_limit(_, _) =>
      not is_late and has_index and market.factors.has(sale.condition)
  }
}

pub spec fn is_covered(house: House, market: Market) -> Bool {
  market.index.has(house.valuation_date.year_month()) and market.factors.has(house.condition)
}

// `max_gross` is a percentage of the sale's price.
pub fn adjust(sale: Sale, house: House, market: Market, max_gross: Positive? = none) -> Comparable {
  proved require is_covered(house, market)
  claim succeeds == can_adjust(sale, house, market)
  claim if succeeds {
    identical(result.sale, sale) and is_usable(result, house, market)
  }

  claim if fails Obstacle(obstacle) { is_first_fault(obstacle, sale, house, market) }

  if sale.date > house.valuation_date { fail Obstacle.after_valuation_date }
  now = market.basis(house.valuation_date, house.condition)
  then = market.basis(sale.date, sale.condition)
  if house.features.first_where(feature => not sale.figures.has(feature.name)) is some(lacking) {
    fail Obstacle.no_figure(lacking.name)
  }

  index_ratio = now.level.over(then.level)
  condition_ratio = now.factor.over(then.factor)
  var price = sale.net_price().times(Signed(index_ratio)).times(Signed(condition_ratio))
  for feature in house.features { price = price.plus(feature.amount_for(sale)) }
  if not price.is_above_zero() { fail Obstacle.zero_or_less }

  comparable = Comparable { sale, index_ratio, condition_ratio, price: price.size() }
  if max_gross is some(limit) {
    gross = Grid.of(comparable, house).gross
    if limit.is_below(gross) { fail Obstacle.over_limit(gross, limit) }
  }

  comparable
}

// A sale has only one adjusted price.
pub proof fn price_is_unique(a: Fraction, b: Fraction, sale: Sale, house: House, market: Market) {
  require is_adjusted(a, sale, house, market), is_adjusted(b, sale, house, market)
  claim has_same_value(a, b)

  if market.index.get(house.valuation_date.year_month()) is some(level_now)
      and market.index.get(sale.date.year_month()) is some(level_then)
      and market.factors.get(house.condition) is some(house_factor)
      and market.factors.get(sale.condition) is some(sale_factor) {
    top = sale.price.top() * level_now.top() * level_then.bottom() * house_factor.top()
      * sale_factor.bottom()
    bottom = sale.price.bottom() * level_now.bottom() * level_then.top() * house_factor.bottom()
      * sale_factor.top()
    prove level_then.top() > 0 and sale_factor.top() > 0
    prove bottom > 0
    fraction.compare_by_value(a, top, bottom, b, top, bottom)
  }
}

// Markets that differ only in the order of their rows give the same levels and factors.
pub proof fn lookups_match(sale: Sale, house: House, a: Market, b: Market) {
  require a == b
  claim identical(
    a.index.get(house.valuation_date.year_month()),
    b.index.get(house.valuation_date.year_month()),
  )
  claim identical(a.index.get(sale.date.year_month()), b.index.get(sale.date.year_month()))
  claim identical(a.factors.get(house.condition), b.factors.get(house.condition))
  claim identical(a.factors.get(sale.condition), b.factors.get(sale.condition))
}
