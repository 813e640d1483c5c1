// Tells when prices are too far apart to trust, though none of them is an outlier.
import ./fraction { Fraction }

// Whether the highest price is more than twice the lowest.
pub fn is_wide(prices: [Fraction]) -> Bool {
  require prices.size > 0

  var lowest = 0
  for at, price in prices {
    if price.is_below(prices[lowest]) { lowest = at }
  }

  limit = prices[lowest].times(Fraction(2))
  prices.any(price => limit.is_below(price))
}
