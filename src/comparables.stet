// A sale that has been adjusted, with its grid and its place in the report.
import ./fraction { Fraction }
import ./grid { Grid }
import ./matching { values_match }
import ./rational { Rational }
import ./records { House, Sale }

pub data Comparable {
  sale: Sale,
  index_ratio: Fraction,
  condition_ratio: Fraction,
  price: Fraction,  // the adjusted price
}

pub spec fn Comparable.gross(self, house: House) -> Rational {
  opaque
  amounts = grid.amounts_for(@sale, @index_ratio.value(), @condition_ratio.value(), house.features)
  grid.gross_of(amounts, @sale.price)
}

pub fn Comparable.grid(self, house: House) -> Grid {
  require every feature in house.features { @sale.figures.has(feature.name) }
  claim result.gross.value() == @gross(house)

  Grid.of(@sale, @index_ratio, @condition_ratio, house.features)
}

// The order of the Kept table: by adjusted price, so that a reader can follow the weight to each
// quartile, and then by id.
pub fn Comparable.is_listed_before(self, other: Comparable) -> Bool {
  order = @price.compare(other.price)
  if order == 0 { @sale.id < other.sale.id } else { order < 0 }
}

pub spec fn sales_of(comparables: [Comparable]) -> [Sale] { comparables.map(each => each.sale) }

pub spec fn prices_of(comparables: [Comparable]) -> [Fraction] {
  comparables.map(each => each.price)
}

// Whether these are the same sales, in any order, at the same adjusted prices.
pub spec fn are_same_comparables(a: [Comparable], b: [Comparable]) -> Bool {
  values_match(prices_of(a), sales_of(a), prices_of(b), sales_of(b))
}
