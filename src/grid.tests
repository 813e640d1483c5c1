import ./adjustment
import ./samples { house, market, sale }

fn grid_of(sold: Sale) -> Text {
  grid = adjustment.adjust(sold, house(), market()).grid(house())
  amounts = grid.amounts.map(amount => amount.to_fixed(2)).join(" ")
  "{amounts}, net {grid.net(sold).to_fixed(2)}, gross {grid.gross.to_fixed(2)}"
}

test "each amount starts from what the one before it left" {
  expect grid_of(Sale { ..sale("a", "2026-01-01", 200, "fair"), concession: Fraction(20) })
    == "-20.00 +36.00 +54.00, net +35.00, gross 55.00"
}

test "amounts that cancel out still count toward the gross" {
  expect grid_of(sale("a", "2026-02-01", 200, "fair"))
    == "0.00 -40.00 +40.00, net 0.00, gross 40.00"
}
