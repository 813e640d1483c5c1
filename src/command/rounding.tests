// What `--round-to` does to the report.
import server/scenarios { CommandResult }
import ../main { with_tool }
import ./helpers { Setup, printed, section, with_features, write_features }

const december = Setup {
  date: "2026-12-15",
  index: "2026-09,100\n2026-10,101\n2026-11,101.5\n2026-12,102",
  factors: "good,1.05\nfair,1",
}

const autumn_sales = """
  id,date,price,condition
  A,2026-09-20,291000,good
  B,2026-10-05,288000,fair
  C,2026-11-12,309900,good
  D,2026-12-01,314250,good
  E,2026-11-28,321000,good
  F,2026-10-18,190000,good
  """

// Returns a file of sales A, B and so on, which need no adjustment and all weigh the same.
fn sold_today(prices: [Str]) -> Text {
  var sales = "id,date,price,condition\n"
  for at, price in prices { sales.add("{Char(u8('A' + at))},2026-12-15,{price},good\n") }
  sales
}

test "a step rounds the three figures, and each says where it came from" with scenarios {
  with_tool(() => {
    expect december.run(autumn_sales, "--minimum 3 --round-to 1000") == printed(0, """
      Valuation date: 2026-12-15
      Condition: good
      Sales kept: 5 of 6 (minimum 3)

      Lower quartile  305,000.00  rounded from 305,394.06
      Median          311,000.00  rounded from 311,426.60
      Upper quartile  314,000.00  rounded from 314,250.00

      Kept  Sold        Days       Price  x Index  x Condition    Adjusted  Weight  Running
      A     2026-09-20    86  291,000.00   1.0200       1.0000  296,820.00  16.58%   16.58%
      B     2026-10-05    71  288,000.00   1.0099       1.0500  305,394.06  17.57%   34.16%
      C     2026-11-12    33  309,900.00   1.0049       1.0000  311,426.60  20.71%   54.87%
      D     2026-12-01    14  314,250.00   1.0000       1.0000  314,250.00  22.74%   77.61%
      E     2026-11-28    17  321,000.00   1.0049       1.0000  322,581.28  22.39%  100.00%

      Excluded  Sold             Price  Why
      F         2026-10-18  190,000.00  outlier: adjusts to 191,881.19, more than 39,217.50 below 308,410.33
      """)
  })
}

test "halfway between steps goes up, and a multiple has no note" with scenarios {
  with_tool(() => {
    sales = sold_today(["300000", "302500", "305500", "309000"])
    expect december.run(sales, "--minimum 3 --round-to 500") == printed(0, """
      Valuation date: 2026-12-15
      Condition: good
      Sales kept: 4 of 4 (minimum 3)

      Lower quartile  301,500.00  rounded from 301,250.00
      Median          304,000.00
      Upper quartile  307,500.00  rounded from 307,250.00

      Kept  Sold        Days       Price  x Index  x Condition    Adjusted  Weight  Running
      A     2026-12-15     0  300,000.00   1.0000       1.0000  300,000.00  25.00%   25.00%
      B     2026-12-15     0  302,500.00   1.0000       1.0000  302,500.00  25.00%   50.00%
      C     2026-12-15     0  305,500.00   1.0000       1.0000  305,500.00  25.00%   75.00%
      D     2026-12-15     0  309,000.00   1.0000       1.0000  309,000.00  25.00%  100.00%
      """)
  })
}

test "a figure is rounded from the exact quartile, and not from its cents" with scenarios {
  with_tool(() => {
    sales = sold_today(["295000", "300499.996", "304500", "307999.996", "312000"])
    expect december.run(sales, "--minimum 3 --round-to 1000") == printed(0, """
      Valuation date: 2026-12-15
      Condition: good
      Sales kept: 5 of 5 (minimum 3)

      Lower quartile  300,000.00  rounded from 300,500.00
      Median          305,000.00  rounded from 304,500.00
      Upper quartile  308,000.00  rounded from 308,000.00

      Kept  Sold        Days       Price  x Index  x Condition    Adjusted  Weight  Running
      A     2026-12-15     0  295,000.00   1.0000       1.0000  295,000.00  20.00%   20.00%
      B     2026-12-15     0  300,500.00   1.0000       1.0000  300,500.00  20.00%   40.00%
      C     2026-12-15     0  304,500.00   1.0000       1.0000  304,500.00  20.00%   60.00%
      D     2026-12-15     0  308,000.00   1.0000       1.0000  308,000.00  20.00%   80.00%
      E     2026-12-15     0  312,000.00   1.0000       1.0000  312,000.00  20.00%  100.00%
      """)
  })
}

test "rounded figures are aligned, and their notes aren't padded" with scenarios {
  with_tool(() => {
    sales = sold_today(["960000", "984000", "997500", "1012499", "1040000"])
    expect december.run(sales, "--minimum 3 --round-to 5000") == printed(0, """
      Valuation date: 2026-12-15
      Condition: good
      Sales kept: 5 of 5 (minimum 3)

      Lower quartile    985,000.00  rounded from 984,000.00
      Median          1,000,000.00  rounded from 997,500.00
      Upper quartile  1,010,000.00  rounded from 1,012,499.00

      Kept  Sold        Days         Price  x Index  x Condition      Adjusted  Weight  Running
      A     2026-12-15     0    960,000.00   1.0000       1.0000    960,000.00  20.00%   20.00%
      B     2026-12-15     0    984,000.00   1.0000       1.0000    984,000.00  20.00%   40.00%
      C     2026-12-15     0    997,500.00   1.0000       1.0000    997,500.00  20.00%   60.00%
      D     2026-12-15     0  1,012,499.00   1.0000       1.0000  1,012,499.00  20.00%   80.00%
      E     2026-12-15     0  1,040,000.00   1.0000       1.0000  1,040,000.00  20.00%  100.00%
      """)
  })
}

test "a step never takes the range outside the kept prices" with scenarios {
  with_tool(() => {
    lone = sold_today(["421995.60"])
    plain = december.run(lone, "--minimum 1")
    noted =
      plain.stdout.replace(".60\n", ".60  not rounded: no multiple is within the kept prices\n")
    for step in [1, 1000, 1_000_000] {
      expect december.run(lone, "--minimum 1 --round-to {step}")
        == CommandResult { ..plain, stdout: noted }
    }

    // The two outliers don't widen the room.
    sales = sold_today(["300400", "305200", "309600", "1000", "900000"])
    expect section(december.run(sales, "--minimum 3 --round-to 1000").stdout, "Lower") == [
      "Lower quartile  301,000.00  rounded from 300,400.00, staying within the kept prices",
      "Median          305,000.00  rounded from 305,200.00",
      "Upper quartile  309,000.00  rounded from 309,600.00, staying within the kept prices",
    ]
  })
}

test "an outer quartile is rounded inward when it has to be, and says so" with scenarios {
  with_tool(() => {
    setup = Setup { date: "2026-12-15", index: "2026-12,200" }
    sales = """
      id,date,price,condition
      A,2026-12-01,401250.75,good
      B,2026-12-01,415600,good
      C,2026-12-01,428700.40,good
      """
    expect setup.run(sales, "--minimum 3 --round-to 1000") == printed(0, """
      Valuation date: 2026-12-15
      Condition: good
      Sales kept: 3 of 3 (minimum 3)

      Lower quartile  402,000.00  rounded from 401,250.75, staying within the kept prices
      Median          416,000.00  rounded from 415,600.00
      Upper quartile  428,000.00  rounded from 428,700.40, staying within the kept prices

      Kept  Sold        Days       Price  x Index  x Condition    Adjusted  Weight  Running
      A     2026-12-01    14  401,250.75   1.0000       1.0000  401,250.75  33.33%   33.33%
      B     2026-12-01    14  415,600.00   1.0000       1.0000  415,600.00  33.33%   66.67%
      C     2026-12-01    14  428,700.40   1.0000       1.0000  428,700.40  33.33%  100.00%
      """)
  })
}

test "the only multiple may be a kept price, and then even halfway goes down" with scenarios {
  with_tool(() => {
    setup = Setup { date: "2026-12-15", index: "2026-12,200" }
    sales = """
      id,date,price,condition
      A,2026-12-01,400000,good
      B,2026-12-01,400500,good
      C,2026-12-01,400900,good
      """
    expect setup.run(sales, "--minimum 3 --round-to 1000") == printed(0, """
      Valuation date: 2026-12-15
      Condition: good
      Sales kept: 3 of 3 (minimum 3)

      Lower quartile  400,000.00
      Median          400,000.00  rounded from 400,500.00, staying within the kept prices
      Upper quartile  400,000.00  rounded from 400,900.00, staying within the kept prices

      Kept  Sold        Days       Price  x Index  x Condition    Adjusted  Weight  Running
      A     2026-12-01    14  400,000.00   1.0000       1.0000  400,000.00  33.33%   33.33%
      B     2026-12-01    14  400,500.00   1.0000       1.0000  400,500.00  33.33%   66.67%
      C     2026-12-01    14  400,900.00   1.0000       1.0000  400,900.00  33.33%  100.00%
      """)
  })
}

test "with no multiple within the kept prices, each figure says why it isn't rounded"
    with scenarios {
  with_tool(() => {
    setup = Setup { date: "2026-12-15", index: "2026-12,200" }
    sales = """
      id,date,price,condition
      A,2026-12-01,421100,good
      B,2026-12-01,421500,good
      C,2026-12-01,421995.60,good
      """
    expect setup.run(sales, "--minimum 3 --round-to 1000") == printed(0, """
      Valuation date: 2026-12-15
      Condition: good
      Sales kept: 3 of 3 (minimum 3)

      Lower quartile  421,100.00  not rounded: no multiple is within the kept prices
      Median          421,500.00  not rounded: no multiple is within the kept prices
      Upper quartile  421,995.60  not rounded: no multiple is within the kept prices

      Kept  Sold        Days       Price  x Index  x Condition    Adjusted  Weight  Running
      A     2026-12-01    14  421,100.00   1.0000       1.0000  421,100.00  33.33%   33.33%
      B     2026-12-01    14  421,500.00   1.0000       1.0000  421,500.00  33.33%   66.67%
      C     2026-12-01    14  421,995.60   1.0000       1.0000  421,995.60  33.33%  100.00%
      """)
  })
}

test "a step works with the grid and the warning of a wide range" with scenarios {
  with_tool(() => {
    sales = """
      id,date,price,condition,area,back
      A,2026-11-03,140000,fair,1900,5000
      B,2026-12-01,190000,good,1800,
      C,2026-12-05,236000,good,1850,0
      D,2026-10-21,281000,good,2000,2500
      E,2026-09-30,330000,good,1875,
      F,2026-11-11,250000,good,,
      """
    write_features("area,1850,85\n")
    options = "{with_features} --concessions back --max-gross 25 --round-to 100"
    expect december.run(sales, "--minimum 3 {options}") == printed(0, """
      Valuation date: 2026-12-15
      Condition: good
      Sales kept: 5 of 6 (minimum 3)
      Warning: the highest adjusted price kept is more than twice the lowest.

      Lower quartile  194,300.00  rounded from 194,250.00
      Median          236,000.00
      Upper quartile  268,500.00  rounded from 268,507.43

      Kept  Sold        Days       Price  x Index  x Condition    Adjusted  Weight  Running
      A     2026-11-03    42  140,000.00   1.0049       1.0500  138,198.28  19.51%   19.51%
      B     2026-12-01    14  190,000.00   1.0000       1.0000  194,250.00  22.33%   41.84%
      C     2026-12-05    10  236,000.00   1.0000       1.0000  236,000.00  22.80%   64.64%
      D     2026-10-21    55  281,000.00   1.0099       1.0000  268,507.43  18.43%   83.08%
      E     2026-09-30    76  330,000.00   1.0200       1.0000  334,475.00  16.92%  100.00%

      Grid  Concession     Market  Condition        area     Net   Gross
      A      -5,000.00    +665.02  +6,783.25   -4,250.00  -1.29%  11.93%
      B           0.00       0.00       0.00   +4,250.00  +2.24%   2.24%
      C           0.00       0.00       0.00        0.00   0.00%   0.00%
      D      -2,500.00  +2,757.43       0.00  -12,750.00  -4.45%   6.41%
      E           0.00  +6,600.00       0.00   -2,125.00  +1.36%   2.64%

      Feature  House  Rate
      area      1850    85

      Excluded  Sold             Price  Why
      F         2026-11-11  250,000.00  no figure for area
      """)
  })
}

test "a step has no effect when there's no value" with scenarios {
  with_tool(() => {
    expect december.run(autumn_sales, "--minimum 6 --round-to 1000000") == printed(1, """
      Valuation date: 2026-12-15
      Condition: good
      Sales kept: 5 of 6 (minimum 6)

      No value: too few sales remain.

      Kept  Sold        Days       Price  x Index  x Condition    Adjusted
      A     2026-09-20    86  291,000.00   1.0200       1.0000  296,820.00
      B     2026-10-05    71  288,000.00   1.0099       1.0500  305,394.06
      C     2026-11-12    33  309,900.00   1.0049       1.0000  311,426.60
      D     2026-12-01    14  314,250.00   1.0000       1.0000  314,250.00
      E     2026-11-28    17  321,000.00   1.0049       1.0000  322,581.28

      Excluded  Sold             Price  Why
      F         2026-10-18  190,000.00  outlier: adjusts to 191,881.19, more than 39,217.50 below 308,410.33
      """)
  })
}

test "a step is a whole number from 1 to a million, with a value or without" with scenarios {
  with_tool(() => {
    for minimum in [3, 6] {
      for typed in ["0", "2.5", "1,000", "1000001", "-500", "500.0", "1e3", "", "9".repeat(30)] {
        refused = december.run(autumn_sales, "--minimum {minimum} --round-to '{typed}'")
        expect refused.exit_code == 2 and refused.stdout == ""
        expect refused.stderr.starts_with("comps: --round-to ")
      }
    }

    for typed in ["1", "+1", "01"] {
      expect december.run(autumn_sales, "--minimum 3 --round-to {typed}").stdout
        .contains("Median          311,427.00  rounded from 311,426.60\n")
    }
  })
}
