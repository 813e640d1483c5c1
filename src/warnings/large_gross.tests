import ../adjustment
import ../records { Sale }
import ../samples { house, market, sale }

fn largest_of(sales: [Sale]) -> Text? {
  kept = sales.map(sold => adjustment.adjust(sold, house(), market()))
  found = try LargeGross.among(kept, house())
  "{found.comparable.sale.id} {found.percent.to_fixed(2)}"
}

fn with_concession(id: Str, price: u64, concession: Str) -> Sale {
  Sale { ..sale(id, "2026-06-01", price), concession: Fraction.parse(concession) }
}

test "exactly 25% isn't large, but anything more is" {
  expect largest_of([]) is none
  expect largest_of([with_concession("a", 400, "100")]) is none
  expect largest_of([with_concession("a", 400, "100.000000000000000000001")]) == "a 25.00"
}

test "amounts that cancel out still make a large gross" {
  expect largest_of([sale("a", "2026-02-01", 200, "fair")]) == "a 40.00"
}

test "the exact gross decides, then the lower adjusted price, and then the id" {
  (winner, loser) = each(
    (with_concession("b", 200, "60.000000000000000000001"), with_concession("a", 100, "30")),
    (with_concession("b", 100, "30"), with_concession("a", 200, "60.0")),
    (with_concession("b", 100, "30"), with_concession("c", 100, "30.0")),
  )
  expect largest_of([winner, loser]) == "b 30.00"
  expect largest_of([loser, winner]) == "b 30.00"
}
