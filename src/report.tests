import ./records { Sale }
import ./samples { house, market, sale }

fn rendered(sales: List<Sale>, minimum: records.Minimum) -> Text {
  policy = Policy { minimum, half_weight_age: 180 }
  render(valuation.appraise(sales, house(), market(), policy), house(), policy)
}

fn mixed_sales() -> List<Sale> {
  [
    sale("wild", "2026-06-01", 900_000),
    sale("b", "2026-06-15", 310_000),
    sale("a", "2026-01-01", 200_000, "fair"),
    sale("late", "2026-07-01", 305_000),
    sale("gap", "2026-03-01", 305_000),
    sale("odd", "2026-06-01", 305_000, "ruined"),
  ]
}

const excluded_section = """
  Excluded  Sold             Price  Why
  gap       2026-03-01  305,000.00  no index for 2026-03
  late      2026-07-01  305,000.00  sold after the valuation date
  odd       2026-06-01  305,000.00  no factor for the condition "ruined"
  wild      2026-06-01  900,000.00  outlier: adjusts to 900,000.00, more than 45,000.00 above 310,000.00

  """

test "a value comes with its working" {
  expected = """
    Valuation date: 2026-06-15
    Condition: good
    Sales kept: 2 of 6 (minimum 2)
    Warning: the largest gross adjustment kept is 50.00%, for a.

    Lower quartile  300,000.00
    Median          310,000.00
    Upper quartile  310,000.00

    Kept  Sold        Days       Price  x Index  x Condition    Adjusted  Weight  Running
    a     2026-01-01   165  200,000.00   1.2000       1.2500  300,000.00  34.29%   34.29%
    b     2026-06-15     0  310,000.00   1.0000       1.0000  310,000.00  65.71%  100.00%
    """

  expect rendered(mixed_sales(), 2) == "{expected}\n\n{excluded_section}"
}

test "a refusal shows the exclusions, and no value" {
  expected = """
    Valuation date: 2026-06-15
    Condition: good
    Sales kept: 2 of 6 (minimum 3)

    No value: too few sales remain.

    Kept  Sold        Days       Price  x Index  x Condition    Adjusted
    a     2026-01-01   165  200,000.00   1.2000       1.2500  300,000.00
    b     2026-06-15     0  310,000.00   1.0000       1.0000  310,000.00
    """

  expect rendered(mixed_sales(), 3) == "{expected}\n\n{excluded_section}"
}

test "a low outlier is said to be below the median" {
  sales: List<Sale> = [
    sale("a", "2026-06-01", 30),
    sale("b", "2026-06-01", 300),
    sale("c", "2026-06-01", 300),
  ]
  expect rendered(sales, 1).contains("outlier: adjusts to 30.00, more than 30.00 below 300.00\n")
}

test "a file's text can't add a line or control the terminal" {
  text = rendered([sale("a\nMedian 1", "2026-06-01", 1, "\u{1b}[2J")], 1)
  expect not text.contains("\nMedian") and not text.contains("\u{1b}")
}

test "a warning shows an id as the Kept table does" {
  text = rendered([sale("\u{200e}a\nb\u{1b}", "2026-01-01", 200, "fair")], 1)
  expect text.contains("50.00%, for a\u{fffd}b\u{fffd}.\n")
  expect text.contains("\na\u{fffd}b\u{fffd}  2026-01-01")
}
