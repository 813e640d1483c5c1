// What the user supplies: the sales, the market, the house, and the policy for valuing it.
import time { Date, YearMonth }
import ./fraction { Fraction, Positive }
import ./names
import ./rational { Rational, whole }
import ./signed { Signed }

// A condition's name, in a form that ignores case, spacing and invisible characters.
pub type Condition { pub readonly name: Text }

pub fn Condition.new(name: Str) -> Condition { Condition { name: names.key(name) } }

pub data Sale {
  id: Text,
  date: Date,
  price: Positive,
  condition: Condition,
  concession: Fraction? = none,          // what the seller gave back
  figures: Map<Text, Fraction> = Map(),  // its quantity of each feature, unless that was blank
}

pub spec fn Sale.given_back(self) -> Rational {
  if @concession is some(concession) { concession.value() } else { whole(0) }
}

pub fn Sale.net_price(self) -> Signed {
  claim result.value() == @price.value().minus(@given_back())

  price = Signed(@price)
  if @concession is some(concession) { price.minus(Signed(concession)) } else { price }
}

pub data Market { index: Map<YearMonth, Positive>, factors: Map<Condition, Positive> }

// The house has `quantity` of it, and each unit is worth `rate` today.
pub data Feature {
  name: Text,
  quantity: Fraction,
  rate: Signed,
  typed_quantity: Text,
  typed_rate: Text,
}

// The features are in name order.
pub data House { valuation_date: Date, condition: Condition, features: List<Feature> = [] }

pub spec fn has_figures(sale: Sale, features: [Feature]) -> Bool {
  every feature in features { sale.figures.has(feature.name) }
}

pub type Minimum = Int where it >= 1
pub type HalfWeightAge = Int where 1 <= it <= 7_000_000  // in days

// `max_gross` is a percentage of a sale's price.
pub data Policy { minimum: Minimum, half_weight_age: HalfWeightAge, max_gross: Positive? = none }
