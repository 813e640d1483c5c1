// Worked examples of the method: exclusions, outliers, weights and quartiles.
import server/scenarios
import ../main { with_tool }
import ./helpers { Setup, bad_input, printed }

test "when every sale is excluded, each is listed with its first fault" with scenarios {
  with_tool(() => {
    setup = Setup { date: "2026-12-15", index: "2026-12,200" }
    sales = """
      id,date,price,condition
      B,2026-11-30,300000,odd
      A,2027-01-02,310000,odd
      """
    expect setup.run(sales, "--minimum 1") == printed(1, """
      Valuation date: 2026-12-15
      Condition: good
      Sales kept: 0 of 2 (minimum 1)

      No value: too few sales remain.

      Excluded  Sold             Price  Why
      A         2027-01-02  310,000.00  sold after the valuation date
      B         2026-11-30  300,000.00  no index for 2026-11
      """)
  })
}

test "an earlier month's index doesn't stand in for the house's" with scenarios {
  with_tool(() => {
    setup = Setup { date: "2026-12-15", index: "2026-11,200" }
    sales = """
      id,date,price,condition
      A,2026-11-30,300000,good
      """
    expect setup.run(sales, "--minimum 1")
      == bad_input("can't value the house: no index for 2026-12")
  })
}

test "a price on the fence is kept, and one that's a cent past it isn't" with scenarios {
  with_tool(() => {
    setup = Setup { date: "2026-12-15", index: "2026-12,200" }
    sales = """
      id,date,price,condition
      A,2026-12-01,270000,good
      B,2026-12-01,300000,good
      C,2026-12-01,300000,good
      D,2026-12-01,300000,good
      E,2026-12-01,330000.01,good
      """
    expect setup.run(sales, "--minimum 4") == printed(0, """
      Valuation date: 2026-12-15
      Condition: good
      Sales kept: 4 of 5 (minimum 4)

      Lower quartile  285,000.00
      Median          300,000.00
      Upper quartile  300,000.00

      Kept  Sold        Days       Price  x Index  x Condition    Adjusted  Weight  Running
      A     2026-12-01    14  270,000.00   1.0000       1.0000  270,000.00  25.00%   25.00%
      B     2026-12-01    14  300,000.00   1.0000       1.0000  300,000.00  25.00%   50.00%
      C     2026-12-01    14  300,000.00   1.0000       1.0000  300,000.00  25.00%   75.00%
      D     2026-12-01    14  300,000.00   1.0000       1.0000  300,000.00  25.00%  100.00%

      Excluded  Sold             Price  Why
      E         2026-12-01  330,000.01  outlier: adjusts to 330,000.01, more than 30,000.00 above 300,000.00
      """)
  })
}

test "unequal weights that land exactly on a boundary give the midpoint" with scenarios {
  with_tool(() => {
    setup = Setup {
      date: "2026-12-15",
      index: "2026-07,200\n2026-10,200\n2026-11,200\n2026-12,200",
    }

    sales = """
      id,date,price,condition
      D,2026-12-15,312000,good
      B,2026-10-16,303000,good
      A,2026-11-15,300000,good
      C,2026-07-18,305000,good
      """
    expect setup.run(sales, "--minimum 4 --half-weight-age 30") == printed(0, """
      Valuation date: 2026-12-15
      Condition: good
      Sales kept: 4 of 4 (minimum 4)

      Lower quartile  301,500.00
      Median          308,500.00
      Upper quartile  312,000.00

      Kept  Sold        Days       Price  x Index  x Condition    Adjusted  Weight  Running
      A     2026-11-15    30  300,000.00   1.0000       1.0000  300,000.00  25.00%   25.00%
      B     2026-10-16    60  303,000.00   1.0000       1.0000  303,000.00  16.67%   41.67%
      C     2026-07-18   150  305,000.00   1.0000       1.0000  305,000.00   8.33%   50.00%
      D     2026-12-15     0  312,000.00   1.0000       1.0000  312,000.00  50.00%  100.00%
      """)
  })
}
