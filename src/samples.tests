// Inputs that several modules' tests share.
import time { Date }
import ./fraction { Fraction }
import ./records { Condition, Feature, House, Market, Sale }
import ./signed { Signed }

pub fn date(text: Str) -> Date { Date.parse(text) else panic("it's a date") }

pub fn number(text: Str) -> Fraction { Fraction.parse(text) else panic("it's a number") }

pub fn house() -> House {
  House { valuation_date: date("2026-06-15"), condition: Condition("good") }
}

pub fn sale(id: Str, sold: Str, price: u64, condition: Str = "good") -> Sale {
  Sale { id, date: date(sold), price: Fraction(price), condition: Condition(condition) }
}

pub fn feature(name: Str, quantity: u64, rate: Str) -> Feature {
  Feature {
    name,
    quantity: Fraction(quantity),
    rate: Signed.parse(rate) else panic("it's a number"),
    typed_quantity: "{quantity}",
    typed_rate: rate,
  }
}

pub fn market() -> Market {
  var built = Market { index: Map(), factors: Map() }
  built.index[date("2026-01-01").year_month()] = Fraction(100)
  built.index[date("2026-02-01").year_month()] = Fraction(150)
  built.index[date("2026-06-01").year_month()] = Fraction(120)
  built.factors[Condition("fair")] = Fraction(8, 10)
  built.factors[Condition("good")] = Fraction(1)
  built.factors[Condition("excellent")] = Fraction(11, 10)
  built
}
