// The adjustment grid: the amounts that lead from a sale's price to its adjusted price.
import ./adjustment { Comparable, House }
import ./fraction { Fraction }
import ./signed { Signed }

// The amounts are for the concession, the market, the condition and each feature, in that order.
// Net and gross are percentages of the full price.
pub data Grid { amounts: List<Signed>, net: Signed, gross: Fraction }

pub fn Grid.of(comparable: Comparable, house: House) -> Grid {
  sale = comparable.sale
  net_price = sale.net_price()
  at_market = net_price.times(Signed(comparable.index_ratio))
  at_condition = at_market.times(Signed(comparable.condition_ratio))
  var amounts: List<Signed> = [
    Signed(sale.concession else Fraction(0)).negated(),
    at_market.minus(net_price),
    at_condition.minus(at_market),
  ]

  for feature in house.features { amounts.push(feature.amount_for(sale)) }

  to_percent = Signed(Fraction(100).over(sale.price))
  Grid {
    net: signed.sum(amounts).times(to_percent),
    gross: signed.sum(amounts.map(amount => Signed(amount.size()))).times(to_percent).size(),
    amounts,
  }
}
