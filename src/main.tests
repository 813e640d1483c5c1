// These tests run the real main on a simulated machine. Those in command/ do too, by subject.
import server/scenarios { CommandResult, run_command, start_command, write_file }
import ./command/helpers {
  Setup, bad_input, files, printed, section, seller_paid, with_features, write_features,
}

pub fn with_tool(scene: fn()) { scenarios.run(main, autostart: false, scene) }

const mid_june = Setup { date: "2026-06-15", index: "2026-06,100", condition: "Good" }

const three_sales = """
  id,date,price,condition
  a,2026-06-15,300000,good
  b,2026-06-14,310000,good
  late,2026-06-16,305000,good
  """

test "a value exits with 0, and a refusal with 1" with scenarios {
  with_tool(() => {
    valued = mid_june.run(three_sales, "--minimum 2")
    expect valued.exit_code == 0 and valued.stderr == ""
    expect valued.stdout.contains("Median          300,000.00\n")

    declined = mid_june.run(three_sales, "--minimum 3")
    expect declined.exit_code == 1 and declined.stderr == ""
    expect declined.stdout.contains(
      "late      2026-06-16  305,000.00  sold after the valuation date"
    )
    expect not declined.stdout.contains("quartile")
  })
}

const readme: [u8] = embed "../README.md"
const example = embed "../example/"

test "the examples print what README.md shows" with scenarios {
  with_tool(() => {
    for (name, bytes) in example { write_file(name, bytes) }
    for (options, next_words) in [
      ("", "`Weight`"),
      (" {with_features} {seller_paid} --max-gross 25", "Take 9 Birch Ln"),
    ] {
      ran = run_command("{files} --date 2026-12-15 --condition good --minimum 3{options}")
      indented = ran.stdout.lines().map(line => if line.is_empty() { "" } else { "    {line}" })
      expect readme.contains("prints\n\n{indented.join("\n")}\n\n{next_words}")
    }

    for step in [1000, 10_000, 100_000] {
      ran = run_command("{files} --date 2026-12-15 --condition good --minimum 3 --round-to {step}")
      range = section(ran.stdout, "Lower quartile").join("\n    ")
      expect readme.contains(" has\n\n    {range}\n\n")
    }
  })
}

test "the user chooses how fast weight fades" with scenarios {
  with_tool(() => {
    expect mid_june.run(three_sales, "--minimum 1").stdout.contains("49.86%")
    expect mid_june.run(three_sales, "--minimum 1 --half-weight-age 1").stdout.contains("33.33%")
  })
}

test "bad input exits with 2 and says where it is" with scenarios {
  with_tool(() => {
    expect Setup { ..mid_june, date: "2026-07-01" }.run(three_sales, "--minimum 1")
      == bad_input("can't value the house: no index for 2026-07")
    expect Setup { ..mid_june, condition: "odd" }.run(three_sales, "--minimum 1")
      == bad_input("can't value the house: no factor for the condition \"odd\"")
    expect run_command(mid_june.prepare(three_sales, "--minimum 1").replace("sales.csv", "x"))
      == bad_input("\"x\": no such file or folder")
    expect Setup { ..mid_june, index: "2026-06,100\n2026-06,101" }.run(three_sales, "--minimum 1")
      == bad_input("index.csv, line 3: the month \"2026-06\" is listed twice")
  })
}

test "a wrong option exits with 2" with scenarios {
  with_tool(() => {
    for options in [
      "",
      "--minimum 0",
      "--minimum 3 --minimum 1",
      "--minimum 1 --half-weight-age 0",
    ] {
      refused = mid_june.run(three_sales, "{options}")
      expect refused.exit_code == 2 and refused.stdout == ""
    }
  })
}

test "a reader that goes away ends the tool with 141" with scenarios {
  with_tool(() => {
    process = start_command(mid_june.prepare(three_sales, "--minimum 1"))
    process.close_output()
    expect process.wait_for_exit(1m) == 141
  })
}

const one_slip = "id,date,price,condition\nA,2026-06-01,300000,good\nB,2026-06-01,3000000,good"

test "a wild range still has its value, with a warning" with scenarios {
  with_tool(() => {
    setup = Setup { date: "2026-06-30", index: "2026-05,160\n2026-06,200" }
    expect setup.run(one_slip, "--minimum 2") == printed(0, """
      Valuation date: 2026-06-30
      Condition: good
      Sales kept: 2 of 2 (minimum 2)
      Warning: the highest adjusted price kept is more than twice the lowest.

      Lower quartile    300,000.00
      Median          1,650,000.00
      Upper quartile  3,000,000.00

      Kept  Sold        Days         Price  x Index  x Condition      Adjusted  Weight  Running
      A     2026-06-01    29    300,000.00   1.0000       1.0000    300,000.00  50.00%   50.00%
      B     2026-06-01    29  3,000,000.00   1.0000       1.0000  3,000,000.00  50.00%  100.00%
      """)

    two_slips = "{one_slip}\nC,2026-06-01,310000,good\nD,2026-06-01,3100000,good"
    expect setup.run(two_slips, "--minimum 3") == printed(0, """
      Valuation date: 2026-06-30
      Condition: good
      Sales kept: 4 of 4 (minimum 3)
      Warning: the highest adjusted price kept is more than twice the lowest.

      Lower quartile    305,000.00
      Median          1,655,000.00
      Upper quartile  3,050,000.00

      Kept  Sold        Days         Price  x Index  x Condition      Adjusted  Weight  Running
      A     2026-06-01    29    300,000.00   1.0000       1.0000    300,000.00  25.00%   25.00%
      C     2026-06-01    29    310,000.00   1.0000       1.0000    310,000.00  25.00%   50.00%
      B     2026-06-01    29  3,000,000.00   1.0000       1.0000  3,000,000.00  25.00%   75.00%
      D     2026-06-01    29  3,100,000.00   1.0000       1.0000  3,100,000.00  25.00%  100.00%
      """)
  })
}

test "there's no warning at exactly twice the adjusted price, or with no value" with scenarios {
  with_tool(() => {
    setup = Setup { date: "2026-06-30", index: "2026-05,160\n2026-06,200" }
    sales = "id,date,price,condition\nA,2026-05-31,240000,good\nB,2026-06-30,600000,good"
    expect setup.run(sales, "--minimum 2") == printed(0, """
      Valuation date: 2026-06-30
      Condition: good
      Sales kept: 2 of 2 (minimum 2)

      Lower quartile  300,000.00
      Median          600,000.00
      Upper quartile  600,000.00

      Kept  Sold        Days       Price  x Index  x Condition    Adjusted  Weight  Running
      A     2026-05-31    30  240,000.00   1.2500       1.0000  300,000.00  46.15%   46.15%
      B     2026-06-30     0  600,000.00   1.0000       1.0000  600,000.00  53.85%  100.00%
      """)

    declined = setup.run(one_slip, "--minimum 3")
    expect declined.exit_code == 1 and not declined.stdout.contains("Warning")
  })
}

const december = Setup {
  date: "2026-12-15",
  index: "2026-09,100\n2026-10,101\n2026-11,101.5\n2026-12,102",
  factors: "good,1.05\nfair,1",
}

// Returns a file of sales A, B and so on, which need no adjustment and all weigh the same.
fn sold_today(prices: [Str]) -> Text {
  var sales = "id,date,price,condition\n"
  for at, price in prices { sales.add("{Char(u8('A' + at))},2026-12-15,{price},good\n") }
  sales
}

const autumn_sales = """
  id,date,price,condition
  A,2026-09-20,291000,good
  B,2026-10-05,288000,fair
  C,2026-11-12,309900,good
  D,2026-12-01,314250,good
  E,2026-11-28,321000,good
  F,2026-10-18,190000,good
  """

test "a step rounds the three figures, and each says where it came from" with scenarios {
  with_tool(() => {
    expect december.run(autumn_sales, "--minimum 3 --round-to 1000") == printed(0, """
      Valuation date: 2026-12-15
      Condition: good
      Sales kept: 5 of 6 (minimum 3)

      Lower quartile  305,000.00  rounded from 305,394.06
      Median          311,000.00  rounded from 311,426.60
      Upper quartile  314,000.00  rounded from 314,250.00

      Kept  Sold        Days       Price  x Index  x Condition    Adjusted  Weight  Running
      A     2026-09-20    86  291,000.00   1.0200       1.0000  296,820.00  16.58%   16.58%
      B     2026-10-05    71  288,000.00   1.0099       1.0500  305,394.06  17.57%   34.16%
      C     2026-11-12    33  309,900.00   1.0049       1.0000  311,426.60  20.71%   54.87%
      D     2026-12-01    14  314,250.00   1.0000       1.0000  314,250.00  22.74%   77.61%
      E     2026-11-28    17  321,000.00   1.0049       1.0000  322,581.28  22.39%  100.00%

      Excluded  Sold             Price  Why
      F         2026-10-18  190,000.00  outlier: adjusts to 191,881.19, more than 39,217.50 below 308,410.33
      """)
  })
}

test "halfway between steps goes up, and a multiple has no note" with scenarios {
  with_tool(() => {
    sales = sold_today(["300000", "302500", "305500", "309000"])
    expect december.run(sales, "--minimum 3 --round-to 500") == printed(0, """
      Valuation date: 2026-12-15
      Condition: good
      Sales kept: 4 of 4 (minimum 3)

      Lower quartile  301,500.00  rounded from 301,250.00
      Median          304,000.00
      Upper quartile  307,500.00  rounded from 307,250.00

      Kept  Sold        Days       Price  x Index  x Condition    Adjusted  Weight  Running
      A     2026-12-15     0  300,000.00   1.0000       1.0000  300,000.00  25.00%   25.00%
      B     2026-12-15     0  302,500.00   1.0000       1.0000  302,500.00  25.00%   50.00%
      C     2026-12-15     0  305,500.00   1.0000       1.0000  305,500.00  25.00%   75.00%
      D     2026-12-15     0  309,000.00   1.0000       1.0000  309,000.00  25.00%  100.00%
      """)
  })
}

test "a figure is rounded from the exact quartile, and not from its cents" with scenarios {
  with_tool(() => {
    sales = sold_today(["295000", "300499.996", "304500", "307999.996", "312000"])
    expect december.run(sales, "--minimum 3 --round-to 1000") == printed(0, """
      Valuation date: 2026-12-15
      Condition: good
      Sales kept: 5 of 5 (minimum 3)

      Lower quartile  300,000.00  rounded from 300,500.00
      Median          305,000.00  rounded from 304,500.00
      Upper quartile  308,000.00  rounded from 308,000.00

      Kept  Sold        Days       Price  x Index  x Condition    Adjusted  Weight  Running
      A     2026-12-15     0  295,000.00   1.0000       1.0000  295,000.00  20.00%   20.00%
      B     2026-12-15     0  300,500.00   1.0000       1.0000  300,500.00  20.00%   40.00%
      C     2026-12-15     0  304,500.00   1.0000       1.0000  304,500.00  20.00%   60.00%
      D     2026-12-15     0  308,000.00   1.0000       1.0000  308,000.00  20.00%   80.00%
      E     2026-12-15     0  312,000.00   1.0000       1.0000  312,000.00  20.00%  100.00%
      """)
  })
}

test "rounded figures are aligned, and their notes aren't padded" with scenarios {
  with_tool(() => {
    sales = sold_today(["960000", "984000", "997500", "1012499", "1040000"])
    expect december.run(sales, "--minimum 3 --round-to 5000") == printed(0, """
      Valuation date: 2026-12-15
      Condition: good
      Sales kept: 5 of 5 (minimum 3)

      Lower quartile    985,000.00  rounded from 984,000.00
      Median          1,000,000.00  rounded from 997,500.00
      Upper quartile  1,010,000.00  rounded from 1,012,499.00

      Kept  Sold        Days         Price  x Index  x Condition      Adjusted  Weight  Running
      A     2026-12-15     0    960,000.00   1.0000       1.0000    960,000.00  20.00%   20.00%
      B     2026-12-15     0    984,000.00   1.0000       1.0000    984,000.00  20.00%   40.00%
      C     2026-12-15     0    997,500.00   1.0000       1.0000    997,500.00  20.00%   60.00%
      D     2026-12-15     0  1,012,499.00   1.0000       1.0000  1,012,499.00  20.00%   80.00%
      E     2026-12-15     0  1,040,000.00   1.0000       1.0000  1,040,000.00  20.00%  100.00%
      """)
  })
}

test "a step works with the grid and the warning of a wide range" with scenarios {
  with_tool(() => {
    sales = """
      id,date,price,condition,area,back
      A,2026-11-03,140000,fair,1900,5000
      B,2026-12-01,190000,good,1800,
      C,2026-12-05,236000,good,1850,0
      D,2026-10-21,281000,good,2000,2500
      E,2026-09-30,330000,good,1875,
      F,2026-11-11,250000,good,,
      """
    write_features("area,1850,85\n")
    options = "{with_features} --concessions back --max-gross 25 --round-to 100"
    expect december.run(sales, "--minimum 3 {options}") == printed(0, """
      Valuation date: 2026-12-15
      Condition: good
      Sales kept: 5 of 6 (minimum 3)
      Warning: the highest adjusted price kept is more than twice the lowest.

      Lower quartile  194,300.00  rounded from 194,250.00
      Median          236,000.00
      Upper quartile  268,500.00  rounded from 268,507.43

      Kept  Sold        Days       Price  x Index  x Condition    Adjusted  Weight  Running
      A     2026-11-03    42  140,000.00   1.0049       1.0500  138,198.28  19.51%   19.51%
      B     2026-12-01    14  190,000.00   1.0000       1.0000  194,250.00  22.33%   41.84%
      C     2026-12-05    10  236,000.00   1.0000       1.0000  236,000.00  22.80%   64.64%
      D     2026-10-21    55  281,000.00   1.0099       1.0000  268,507.43  18.43%   83.08%
      E     2026-09-30    76  330,000.00   1.0200       1.0000  334,475.00  16.92%  100.00%

      Grid  Concession     Market  Condition        area     Net   Gross
      A      -5,000.00    +665.02  +6,783.25   -4,250.00  -1.29%  11.93%
      B           0.00       0.00       0.00   +4,250.00  +2.24%   2.24%
      C           0.00       0.00       0.00        0.00   0.00%   0.00%
      D      -2,500.00  +2,757.43       0.00  -12,750.00  -4.45%   6.41%
      E           0.00  +6,600.00       0.00   -2,125.00  +1.36%   2.64%

      Feature  House  Rate
      area      1850    85

      Excluded  Sold             Price  Why
      F         2026-11-11  250,000.00  no figure for area
      """)
  })
}

test "a step has no effect when there's no value" with scenarios {
  with_tool(() => {
    expect december.run(autumn_sales, "--minimum 6 --round-to 1000000") == printed(1, """
      Valuation date: 2026-12-15
      Condition: good
      Sales kept: 5 of 6 (minimum 6)

      No value: too few sales remain.

      Kept  Sold        Days       Price  x Index  x Condition    Adjusted
      A     2026-09-20    86  291,000.00   1.0200       1.0000  296,820.00
      B     2026-10-05    71  288,000.00   1.0099       1.0500  305,394.06
      C     2026-11-12    33  309,900.00   1.0049       1.0000  311,426.60
      D     2026-12-01    14  314,250.00   1.0000       1.0000  314,250.00
      E     2026-11-28    17  321,000.00   1.0049       1.0000  322,581.28

      Excluded  Sold             Price  Why
      F         2026-10-18  190,000.00  outlier: adjusts to 191,881.19, more than 39,217.50 below 308,410.33
      """)
  })
}

test "a step never takes the range outside the kept prices" with scenarios {
  with_tool(() => {
    lone = sold_today(["421995.60"])
    plain = december.run(lone, "--minimum 1")
    noted =
      plain.stdout.replace(".60\n", ".60  not rounded: no multiple is within the kept prices\n")
    for step in [1, 1000, 1_000_000] {
      expect december.run(lone, "--minimum 1 --round-to {step}")
        == CommandResult { ..plain, stdout: noted }
    }

    // The two outliers don't widen the room.
    sales = sold_today(["300400", "305200", "309600", "1000", "900000"])
    expect section(december.run(sales, "--minimum 3 --round-to 1000").stdout, "Lower") == [
      "Lower quartile  301,000.00  rounded from 300,400.00, staying within the kept prices",
      "Median          305,000.00  rounded from 305,200.00",
      "Upper quartile  309,000.00  rounded from 309,600.00, staying within the kept prices",
    ]
  })
}

test "a step is a whole number from 1 to a million, with a value or without" with scenarios {
  with_tool(() => {
    for minimum in [3, 6] {
      for typed in ["0", "2.5", "1,000", "1000001", "-500", "500.0", "1e3", "", "9".repeat(30)] {
        refused = december.run(autumn_sales, "--minimum {minimum} --round-to '{typed}'")
        expect refused.exit_code == 2 and refused.stdout == ""
        expect refused.stderr.starts_with("comps: --round-to ")
      }
    }

    for typed in ["1", "+1", "01"] {
      expect december.run(autumn_sales, "--minimum 3 --round-to {typed}").stdout
        .contains("Median          311,427.00  rounded from 311,426.60\n")
    }
  })
}

test "an area of 0 that inflates the value gets a warning" with scenarios {
  with_tool(() => {
    setup = Setup { date: "2026-12-15", index: "2026-12,200" }
    sales = """
      id,date,price,condition,area
      A,2026-12-01,400000,good,1850
      B,2026-12-01,440000,good,1850
      C,2026-12-01,420000,good,0
      """
    write_features("area,1850,85\n")
    expect setup.run(sales, "--minimum 3 {with_features}") == printed(0, """
      Valuation date: 2026-12-15
      Condition: good
      Sales kept: 3 of 3 (minimum 3)
      Warning: the largest gross adjustment kept is 37.44%, for C.

      Lower quartile  400,000.00
      Median          440,000.00
      Upper quartile  577,250.00

      Kept  Sold        Days       Price  x Index  x Condition    Adjusted  Weight  Running
      A     2026-12-01    14  400,000.00   1.0000       1.0000  400,000.00  33.33%   33.33%
      B     2026-12-01    14  440,000.00   1.0000       1.0000  440,000.00  33.33%   66.67%
      C     2026-12-01    14  420,000.00   1.0000       1.0000  577,250.00  33.33%  100.00%

      Grid  Concession  Market  Condition         area      Net   Gross
      A           0.00    0.00       0.00         0.00    0.00%   0.00%
      B           0.00    0.00       0.00         0.00    0.00%   0.00%
      C           0.00    0.00       0.00  +157,250.00  +37.44%  37.44%

      Feature  House  Rate
      area      1850    85
      """)
  })
}

test "a slip in the index gets a warning, even without the grid" with scenarios {
  with_tool(() => {
    setup = Setup { date: "2026-12-15", index: "2026-11,200\n2026-12,20" }
    sales = """
      id,date,price,condition
      A,2026-11-10,420000,good
      B,2026-11-10,400000,good
      C,2026-11-10,410000,good
      """
    expect setup.run(sales, "--minimum 3") == printed(0, """
      Valuation date: 2026-12-15
      Condition: good
      Sales kept: 3 of 3 (minimum 3)
      Warning: the largest gross adjustment kept is 90.00%, for B.

      Lower quartile  40,000.00
      Median          41,000.00
      Upper quartile  42,000.00

      Kept  Sold        Days       Price  x Index  x Condition   Adjusted  Weight  Running
      B     2026-11-10    35  400,000.00   0.1000       1.0000  40,000.00  33.33%   33.33%
      C     2026-11-10    35  410,000.00   0.1000       1.0000  41,000.00  33.33%   66.67%
      A     2026-11-10    35  420,000.00   0.1000       1.0000  42,000.00  33.33%  100.00%
      """)
  })
}

test "a large gross gets no warning under the user's own limit, or with no value" with scenarios {
  with_tool(() => {
    setup = Setup { date: "2026-06-15", index: "2026-06,102" }
    sales = "id,date,price,condition,seller paid\nA,2026-06-01,300000,good,90000\n"
    warned = setup.run(sales, "--minimum 1 {seller_paid}")
    warning = "Warning: the largest gross adjustment kept is 30.00%, for A.\n"
    expect warned.stdout.contains(warning)
    expect setup.run(sales, "--minimum 1 {seller_paid} --max-gross 30")
      == CommandResult { ..warned, stdout: warned.stdout.replace(warning, "") }

    declined = setup.run(sales, "--minimum 2 {seller_paid}")
    expect declined.exit_code == 1 and not declined.stdout.contains("Warning")
  })
}

test "old sales that outvote the recent ones get a warning" with scenarios {
  with_tool(() => {
    setup = Setup { date: "2026-12-15", index: "2016-12,100\n2026-12,200" }
    sales = """
      id,date,price,condition
      A,2016-12-01,148000,good
      B,2016-12-01,149000,good
      C,2016-12-01,150000,good
      D,2016-12-01,151000,good
      E,2026-12-01,345000,good
      F,2026-12-01,350000,good
      G,2026-12-01,355000,good
      """
    expect setup.run(sales, "--minimum 3") == printed(0, """
      Valuation date: 2026-12-15
      Condition: good
      Sales kept: 4 of 7 (minimum 3)
      Warning: the largest gross adjustment kept is 100.00%, for A.
      Warning: the outliers would have outweighed the sales that were kept.

      Lower quartile  297,000.00
      Median          299,000.00
      Upper quartile  301,000.00

      Kept  Sold        Days       Price  x Index  x Condition    Adjusted  Weight  Running
      A     2016-12-01  3666  148,000.00   2.0000       1.0000  296,000.00  25.00%   25.00%
      B     2016-12-01  3666  149,000.00   2.0000       1.0000  298,000.00  25.00%   50.00%
      C     2016-12-01  3666  150,000.00   2.0000       1.0000  300,000.00  25.00%   75.00%
      D     2016-12-01  3666  151,000.00   2.0000       1.0000  302,000.00  25.00%  100.00%

      Excluded  Sold             Price  Why
      E         2026-12-01  345,000.00  outlier: adjusts to 345,000.00, more than 30,200.00 above 302,000.00
      F         2026-12-01  350,000.00  outlier: adjusts to 350,000.00, more than 30,200.00 above 302,000.00
      G         2026-12-01  355,000.00  outlier: adjusts to 355,000.00, more than 30,200.00 above 302,000.00
      """)
  })
}

test "there's no warning at exactly equal weight, or at a gross of exactly 25%" with scenarios {
  with_tool(() => {
    setup = Setup { date: "2026-12-15", index: "2026-06,160\n2026-12,200" }
    sales = """
      id,date,price,condition
      A,2026-06-18,240000,good
      B,2026-06-18,244000,good
      C,2026-12-15,400000,good
      D,2026-12-15,400000,odd
      """
    expect setup.run(sales, "--minimum 2") == printed(0, """
      Valuation date: 2026-12-15
      Condition: good
      Sales kept: 2 of 4 (minimum 2)

      Lower quartile  300,000.00
      Median          302,500.00
      Upper quartile  305,000.00

      Kept  Sold        Days       Price  x Index  x Condition    Adjusted  Weight  Running
      A     2026-06-18   180  240,000.00   1.2500       1.0000  300,000.00  50.00%   50.00%
      B     2026-06-18   180  244,000.00   1.2500       1.0000  305,000.00  50.00%  100.00%

      Excluded  Sold             Price  Why
      C         2026-12-15  400,000.00  outlier: adjusts to 400,000.00, more than 30,500.00 above 305,000.00
      D         2026-12-15  400,000.00  no factor for the condition "odd"
      """)
  })
}

test "all three warnings come in order, and only with a value" with scenarios {
  with_tool(() => {
    setup = Setup { date: "2026-12-15", index: "2016-12,100\n2026-12,200" }
    sales = """
      id,date,price,condition
      A,2016-12-01,50000,good
      B,2016-12-01,110000,good
      C,2026-12-01,900000,good
      """
    expect section(setup.run(sales, "--minimum 2").stdout, "Valuation")[2..] == [
      "Sales kept: 2 of 3 (minimum 2)",
      "Warning: the highest adjusted price kept is more than twice the lowest.",
      "Warning: the largest gross adjustment kept is 100.00%, for A.",
      "Warning: the outliers would have outweighed the sales that were kept.",
    ]

    declined = setup.run(sales, "--minimum 3")
    expect declined.exit_code == 1 and not declined.stdout.contains("Warning")
  })
}

test "an outer quartile is rounded inward when it has to be, and says so" with scenarios {
  with_tool(() => {
    setup = Setup { date: "2026-12-15", index: "2026-12,200" }
    sales = """
      id,date,price,condition
      A,2026-12-01,401250.75,good
      B,2026-12-01,415600,good
      C,2026-12-01,428700.40,good
      """
    expect setup.run(sales, "--minimum 3 --round-to 1000") == printed(0, """
      Valuation date: 2026-12-15
      Condition: good
      Sales kept: 3 of 3 (minimum 3)

      Lower quartile  402,000.00  rounded from 401,250.75, staying within the kept prices
      Median          416,000.00  rounded from 415,600.00
      Upper quartile  428,000.00  rounded from 428,700.40, staying within the kept prices

      Kept  Sold        Days       Price  x Index  x Condition    Adjusted  Weight  Running
      A     2026-12-01    14  401,250.75   1.0000       1.0000  401,250.75  33.33%   33.33%
      B     2026-12-01    14  415,600.00   1.0000       1.0000  415,600.00  33.33%   66.67%
      C     2026-12-01    14  428,700.40   1.0000       1.0000  428,700.40  33.33%  100.00%
      """)
  })
}

test "the only multiple may be a kept price, and then even halfway goes down" with scenarios {
  with_tool(() => {
    setup = Setup { date: "2026-12-15", index: "2026-12,200" }
    sales = """
      id,date,price,condition
      A,2026-12-01,400000,good
      B,2026-12-01,400500,good
      C,2026-12-01,400900,good
      """
    expect setup.run(sales, "--minimum 3 --round-to 1000") == printed(0, """
      Valuation date: 2026-12-15
      Condition: good
      Sales kept: 3 of 3 (minimum 3)

      Lower quartile  400,000.00
      Median          400,000.00  rounded from 400,500.00, staying within the kept prices
      Upper quartile  400,000.00  rounded from 400,900.00, staying within the kept prices

      Kept  Sold        Days       Price  x Index  x Condition    Adjusted  Weight  Running
      A     2026-12-01    14  400,000.00   1.0000       1.0000  400,000.00  33.33%   33.33%
      B     2026-12-01    14  400,500.00   1.0000       1.0000  400,500.00  33.33%   66.67%
      C     2026-12-01    14  400,900.00   1.0000       1.0000  400,900.00  33.33%  100.00%
      """)
  })
}

test "with no multiple within the kept prices, each figure says why it isn't rounded"
    with scenarios {
  with_tool(() => {
    setup = Setup { date: "2026-12-15", index: "2026-12,200" }
    sales = """
      id,date,price,condition
      A,2026-12-01,421100,good
      B,2026-12-01,421500,good
      C,2026-12-01,421995.60,good
      """
    expect setup.run(sales, "--minimum 3 --round-to 1000") == printed(0, """
      Valuation date: 2026-12-15
      Condition: good
      Sales kept: 3 of 3 (minimum 3)

      Lower quartile  421,100.00  not rounded: no multiple is within the kept prices
      Median          421,500.00  not rounded: no multiple is within the kept prices
      Upper quartile  421,995.60  not rounded: no multiple is within the kept prices

      Kept  Sold        Days       Price  x Index  x Condition    Adjusted  Weight  Running
      A     2026-12-01    14  421,100.00   1.0000       1.0000  421,100.00  33.33%   33.33%
      B     2026-12-01    14  421,500.00   1.0000       1.0000  421,500.00  33.33%   66.67%
      C     2026-12-01    14  421,995.60   1.0000       1.0000  421,995.60  33.33%  100.00%
      """)
  })
}
