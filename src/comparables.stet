// A sale that has been adjusted, with its grid and its place in the report.
import ./fraction { Fraction }
import ./grid { Grid }
import ./matching { values_match }
import ./rational { Rational }
import ./records { House, Sale }

pub data Comparable {
  sale: Sale,
  index_ratio: Fraction,
  condition_ratio: Fraction,
  price: Fraction,  // the adjusted price
}

pub spec fn Comparable.gross(self, house: House) -> Rational {
  opaque
  amounts = grid.amounts_for(@sale, @index_ratio.value(), @condition_ratio.value(), house.features)
  grid.gross_of(amounts, @sale.price)
}

pub fn Comparable.grid(self, house: House) -> Grid {
  require every feature in house.features { @sale.figures.has(feature.name) }
  claim result.gross.value() == @gross(house)

  Grid.of(@sale, @index_ratio, @condition_ratio, house.features)
}

// The order of the Kept table: by adjusted price, so that a reader can follow the weight to each
// quartile, and then by id.
type SortKey = price | id

fn SortKey.puts_before(self, a: Comparable, b: Comparable) -> Bool {
  match self {
    :price => a.price.is_below(b.price)
    :id => a.sale.id < b.sale.id
  }
}

pub fn Comparable.is_listed_before(self, other: Comparable) -> Bool {
  for key in SortKey.all {
    if key.puts_before(self, other) { return true }
    if key.puts_before(other, self) { return false }
  }

  false
}

// Returns the positions in `kept`, as the table lists them.
pub fn kept_order(kept: [Comparable]) -> List<Int> {
  var order = List.filled_by(kept.size, at => at)

  // This needs the sort to be stable, so that each pass leaves its ties as the last one put them.
  // One pass by `is_listed_before` gives the same order, but is slower when many prices are equal.
  for key in reverse SortKey.all {
    match key {
      :price => order.sort_with((a, b) => key.puts_before(kept[a], kept[b]))
      :id => order.sort_by(at => kept[at].sale.id[..])  // Text sorts faster without comparing.
    }
  }

  order
}

pub spec fn sales_of(comparables: [Comparable]) -> [Sale] { comparables.map(each => each.sale) }

pub spec fn prices_of(comparables: [Comparable]) -> [Fraction] {
  comparables.map(each => each.price)
}

// Whether these are the same sales, in any order, at the same adjusted prices.
pub spec fn are_same_comparables(a: [Comparable], b: [Comparable]) -> Bool {
  values_match(prices_of(a), sales_of(a), prices_of(b), sales_of(b))
}
