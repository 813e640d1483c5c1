// Tells when a kept sale was adjusted by so much that one of its figures may be wrong.
import ./adjustment { Comparable, House }
import ./fraction { Fraction }
import ./grid { Grid }

const usual_percent = 25

pub data LargeGross { comparable: Comparable, percent: Fraction }

// Returns the sale with the largest gross adjustment, unless that's 25% or less.
pub fn LargeGross.among(kept: [Comparable], house: House) -> LargeGross? {
  usual = Fraction(usual_percent)
  var largest: LargeGross? = none
  for comparable in kept {
    percent = Grid.of(comparable, house).gross
    if not usual.is_below(percent) { continue }
    found = LargeGross { comparable, percent }
    if largest is some(leader) and not found.outranks(leader) { continue }
    largest = found
  }

  largest
}

// Of equals, the first in the Kept table wins. That's in order of adjusted price, and then of id.
fn LargeGross.outranks(self, other: LargeGross) -> Bool {
  if @percent.is_below(other.percent) { return false }
  if other.percent.is_below(@percent) { return true }
  if other.comparable.price.is_below(@comparable.price) { return false }
  if @comparable.price.is_below(other.comparable.price) { return true }
  @comparable.sale.id < other.comparable.sale.id
}
