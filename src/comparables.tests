import ./samples { sale }

type Small = u64 where 1 <= it <= 3

test "the sort agrees with `is_listed_before`" (drawn: List<(Small, Small, Small)>) {
  kept = drawn.map(((id, top, bottom)) => Comparable {
    sale: sale("{id}", "2026-06-01", 1),
    index_ratio: Fraction(top, bottom),
    condition_ratio: Fraction(1),
    price: Fraction(top, bottom),
  })

  order = kept_order(kept)
  expect order.sorted() == List.filled_by(kept.size, at => at)
  for at in 1..order.size {
    expect not kept[order[at]].is_listed_before(kept[order[at - 1]])
  }
}
