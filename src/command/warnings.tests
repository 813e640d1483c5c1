// The warnings, in the order that they're printed.
import server/scenarios { CommandResult }
import ../main { with_tool }
import ./helpers { Setup, printed, section, seller_paid, with_features, write_features }

const one_slip = "id,date,price,condition\nA,2026-06-01,300000,good\nB,2026-06-01,3000000,good"

test "a wild range still has its value, with a warning" with scenarios {
  with_tool(() => {
    setup = Setup { date: "2026-06-30", index: "2026-05,160\n2026-06,200" }
    expect setup.run(one_slip, "--minimum 2") == printed(0, """
      Valuation date: 2026-06-30
      Condition: good
      Sales kept: 2 of 2 (minimum 2)
      Warning: the highest adjusted price kept is more than twice the lowest.

      Lower quartile    300,000.00
      Median          1,650,000.00
      Upper quartile  3,000,000.00

      Kept  Sold        Days         Price  x Index  x Condition      Adjusted  Weight  Running
      A     2026-06-01    29    300,000.00   1.0000       1.0000    300,000.00  50.00%   50.00%
      B     2026-06-01    29  3,000,000.00   1.0000       1.0000  3,000,000.00  50.00%  100.00%
      """)

    two_slips = "{one_slip}\nC,2026-06-01,310000,good\nD,2026-06-01,3100000,good"
    expect setup.run(two_slips, "--minimum 3") == printed(0, """
      Valuation date: 2026-06-30
      Condition: good
      Sales kept: 4 of 4 (minimum 3)
      Warning: the highest adjusted price kept is more than twice the lowest.

      Lower quartile    305,000.00
      Median          1,655,000.00
      Upper quartile  3,050,000.00

      Kept  Sold        Days         Price  x Index  x Condition      Adjusted  Weight  Running
      A     2026-06-01    29    300,000.00   1.0000       1.0000    300,000.00  25.00%   25.00%
      C     2026-06-01    29    310,000.00   1.0000       1.0000    310,000.00  25.00%   50.00%
      B     2026-06-01    29  3,000,000.00   1.0000       1.0000  3,000,000.00  25.00%   75.00%
      D     2026-06-01    29  3,100,000.00   1.0000       1.0000  3,100,000.00  25.00%  100.00%
      """)
  })
}

test "there's no warning at exactly twice the adjusted price, or with no value" with scenarios {
  with_tool(() => {
    setup = Setup { date: "2026-06-30", index: "2026-05,160\n2026-06,200" }
    sales = "id,date,price,condition\nA,2026-05-31,240000,good\nB,2026-06-30,600000,good"
    expect setup.run(sales, "--minimum 2") == printed(0, """
      Valuation date: 2026-06-30
      Condition: good
      Sales kept: 2 of 2 (minimum 2)

      Lower quartile  300,000.00
      Median          600,000.00
      Upper quartile  600,000.00

      Kept  Sold        Days       Price  x Index  x Condition    Adjusted  Weight  Running
      A     2026-05-31    30  240,000.00   1.2500       1.0000  300,000.00  46.15%   46.15%
      B     2026-06-30     0  600,000.00   1.0000       1.0000  600,000.00  53.85%  100.00%
      """)

    declined = setup.run(one_slip, "--minimum 3")
    expect declined.exit_code == 1 and not declined.stdout.contains("Warning")
  })
}

test "an area of 0 that inflates the value gets a warning" with scenarios {
  with_tool(() => {
    setup = Setup { date: "2026-12-15", index: "2026-12,200" }
    sales = """
      id,date,price,condition,area
      A,2026-12-01,400000,good,1850
      B,2026-12-01,440000,good,1850
      C,2026-12-01,420000,good,0
      """
    write_features("area,1850,85\n")
    expect setup.run(sales, "--minimum 3 {with_features}") == printed(0, """
      Valuation date: 2026-12-15
      Condition: good
      Sales kept: 3 of 3 (minimum 3)
      Warning: the largest gross adjustment kept is 37.44%, for C.

      Lower quartile  400,000.00
      Median          440,000.00
      Upper quartile  577,250.00

      Kept  Sold        Days       Price  x Index  x Condition    Adjusted  Weight  Running
      A     2026-12-01    14  400,000.00   1.0000       1.0000  400,000.00  33.33%   33.33%
      B     2026-12-01    14  440,000.00   1.0000       1.0000  440,000.00  33.33%   66.67%
      C     2026-12-01    14  420,000.00   1.0000       1.0000  577,250.00  33.33%  100.00%

      Grid  Concession  Market  Condition         area      Net   Gross
      A           0.00    0.00       0.00         0.00    0.00%   0.00%
      B           0.00    0.00       0.00         0.00    0.00%   0.00%
      C           0.00    0.00       0.00  +157,250.00  +37.44%  37.44%

      Feature  House  Rate
      area      1850    85
      """)
  })
}

test "a slip in the index gets a warning, even without the grid" with scenarios {
  with_tool(() => {
    setup = Setup { date: "2026-12-15", index: "2026-11,200\n2026-12,20" }
    sales = """
      id,date,price,condition
      A,2026-11-10,420000,good
      B,2026-11-10,400000,good
      C,2026-11-10,410000,good
      """
    expect setup.run(sales, "--minimum 3") == printed(0, """
      Valuation date: 2026-12-15
      Condition: good
      Sales kept: 3 of 3 (minimum 3)
      Warning: the largest gross adjustment kept is 90.00%, for B.

      Lower quartile  40,000.00
      Median          41,000.00
      Upper quartile  42,000.00

      Kept  Sold        Days       Price  x Index  x Condition   Adjusted  Weight  Running
      B     2026-11-10    35  400,000.00   0.1000       1.0000  40,000.00  33.33%   33.33%
      C     2026-11-10    35  410,000.00   0.1000       1.0000  41,000.00  33.33%   66.67%
      A     2026-11-10    35  420,000.00   0.1000       1.0000  42,000.00  33.33%  100.00%
      """)
  })
}

test "equal prices are listed by id, and of equal grosses the first is named" with scenarios {
  with_tool(() => {
    setup = Setup {
      date: "2026-12-15",
      index: "2026-06,100\n2026-12,150",
      factors: "good,1.2\nfair,0.8",
    }

    sales = """
      id,date,price,condition
      9 Elm,2026-06-18,200000,good
      Oak,2026-12-15,290000,good
      10 Elm,2026-12-15,200000,fair
      1 Ash,2026-12-15,300000.00,good
      """
    expect setup.run(sales, "--minimum 3") == printed(0, """
      Valuation date: 2026-12-15
      Condition: good
      Sales kept: 4 of 4 (minimum 3)
      Warning: the largest gross adjustment kept is 50.00%, for 10 Elm.

      Lower quartile  290,000.00
      Median          300,000.00
      Upper quartile  300,000.00

      Kept    Sold        Days       Price  x Index  x Condition    Adjusted  Weight  Running
      Oak     2026-12-15     0  290,000.00   1.0000       1.0000  290,000.00  28.57%   28.57%
      1 Ash   2026-12-15     0  300,000.00   1.0000       1.0000  300,000.00  28.57%   57.14%
      10 Elm  2026-12-15     0  200,000.00   1.0000       1.5000  300,000.00  28.57%   85.71%
      9 Elm   2026-06-18   180  200,000.00   1.5000       1.0000  300,000.00  14.29%  100.00%
      """)
  })
}

test "a large gross gets no warning under the user's own limit, or with no value" with scenarios {
  with_tool(() => {
    setup = Setup { date: "2026-06-15", index: "2026-06,102" }
    sales = "id,date,price,condition,seller paid\nA,2026-06-01,300000,good,90000\n"
    warned = setup.run(sales, "--minimum 1 {seller_paid}")
    warning = "Warning: the largest gross adjustment kept is 30.00%, for A.\n"
    expect warned.stdout.contains(warning)
    expect setup.run(sales, "--minimum 1 {seller_paid} --max-gross 30")
      == CommandResult { ..warned, stdout: warned.stdout.replace(warning, "") }

    declined = setup.run(sales, "--minimum 2 {seller_paid}")
    expect declined.exit_code == 1 and not declined.stdout.contains("Warning")
  })
}

test "old sales that outvote the recent ones get a warning" with scenarios {
  with_tool(() => {
    setup = Setup { date: "2026-12-15", index: "2016-12,100\n2026-12,200" }
    sales = """
      id,date,price,condition
      A,2016-12-01,148000,good
      B,2016-12-01,149000,good
      C,2016-12-01,150000,good
      D,2016-12-01,151000,good
      E,2026-12-01,345000,good
      F,2026-12-01,350000,good
      G,2026-12-01,355000,good
      """
    expect setup.run(sales, "--minimum 3") == printed(0, """
      Valuation date: 2026-12-15
      Condition: good
      Sales kept: 4 of 7 (minimum 3)
      Warning: the largest gross adjustment kept is 100.00%, for A.
      Warning: the outliers would have outweighed the sales that were kept.

      Lower quartile  297,000.00
      Median          299,000.00
      Upper quartile  301,000.00

      Kept  Sold        Days       Price  x Index  x Condition    Adjusted  Weight  Running
      A     2016-12-01  3666  148,000.00   2.0000       1.0000  296,000.00  25.00%   25.00%
      B     2016-12-01  3666  149,000.00   2.0000       1.0000  298,000.00  25.00%   50.00%
      C     2016-12-01  3666  150,000.00   2.0000       1.0000  300,000.00  25.00%   75.00%
      D     2016-12-01  3666  151,000.00   2.0000       1.0000  302,000.00  25.00%  100.00%

      Excluded  Sold             Price  Why
      E         2026-12-01  345,000.00  outlier: adjusts to 345,000.00, more than 30,200.00 above 302,000.00
      F         2026-12-01  350,000.00  outlier: adjusts to 350,000.00, more than 30,200.00 above 302,000.00
      G         2026-12-01  355,000.00  outlier: adjusts to 355,000.00, more than 30,200.00 above 302,000.00
      """)
  })
}

test "there's no warning at exactly equal weight, or at a gross of exactly 25%" with scenarios {
  with_tool(() => {
    setup = Setup { date: "2026-12-15", index: "2026-06,160\n2026-12,200" }
    sales = """
      id,date,price,condition
      A,2026-06-18,240000,good
      B,2026-06-18,244000,good
      C,2026-12-15,400000,good
      D,2026-12-15,400000,odd
      """
    expect setup.run(sales, "--minimum 2") == printed(0, """
      Valuation date: 2026-12-15
      Condition: good
      Sales kept: 2 of 4 (minimum 2)

      Lower quartile  300,000.00
      Median          302,500.00
      Upper quartile  305,000.00

      Kept  Sold        Days       Price  x Index  x Condition    Adjusted  Weight  Running
      A     2026-06-18   180  240,000.00   1.2500       1.0000  300,000.00  50.00%   50.00%
      B     2026-06-18   180  244,000.00   1.2500       1.0000  305,000.00  50.00%  100.00%

      Excluded  Sold             Price  Why
      C         2026-12-15  400,000.00  outlier: adjusts to 400,000.00, more than 30,500.00 above 305,000.00
      D         2026-12-15  400,000.00  no factor for the condition "odd"
      """)
  })
}

test "all three warnings come in order, and only with a value" with scenarios {
  with_tool(() => {
    setup = Setup { date: "2026-12-15", index: "2016-12,100\n2026-12,200" }
    sales = """
      id,date,price,condition
      A,2016-12-01,50000,good
      B,2016-12-01,110000,good
      C,2026-12-01,900000,good
      """
    expect section(setup.run(sales, "--minimum 2").stdout, "Valuation")[2..] == [
      "Sales kept: 2 of 3 (minimum 2)",
      "Warning: the highest adjusted price kept is more than twice the lowest.",
      "Warning: the largest gross adjustment kept is 100.00%, for A.",
      "Warning: the outliers would have outweighed the sales that were kept.",
    ]

    declined = setup.run(sales, "--minimum 3")
    expect declined.exit_code == 1 and not declined.stdout.contains("Warning")
  })
}

test "all three warnings come with a rounded range too" with scenarios {
  with_tool(() => {
    setup = Setup { date: "2026-12-15", index: "2016-12,100\n2026-12,200" }
    sales = """
      id,date,price,condition
      A,2016-12-01,50200,good
      B,2016-12-01,110300,good
      C,2026-12-01,900000,good
      """
    expect setup.run(sales, "--minimum 2 --round-to 1000") == printed(0, """
      Valuation date: 2026-12-15
      Condition: good
      Sales kept: 2 of 3 (minimum 2)
      Warning: the highest adjusted price kept is more than twice the lowest.
      Warning: the largest gross adjustment kept is 100.00%, for A.
      Warning: the outliers would have outweighed the sales that were kept.

      Lower quartile  101,000.00  rounded from 100,400.00, staying within the kept prices
      Median          161,000.00  rounded from 160,500.00
      Upper quartile  220,000.00  rounded from 220,600.00, staying within the kept prices

      Kept  Sold        Days       Price  x Index  x Condition    Adjusted  Weight  Running
      A     2016-12-01  3666   50,200.00   2.0000       1.0000  100,400.00  50.00%   50.00%
      B     2016-12-01  3666  110,300.00   2.0000       1.0000  220,600.00  50.00%  100.00%

      Excluded  Sold             Price  Why
      C         2026-12-01  900,000.00  outlier: adjusts to 900,000.00, more than 540,900.00 above 220,600.00
      """)
  })
}
