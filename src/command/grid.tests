// Concessions, features and the gross limit.
import server/scenarios
import ../main { with_tool }
import ./helpers {
  Setup, bad_input, printed, seller_paid, table_rows, with_features, write_features,
}

const june = Setup {
  date: "2026-06-15",
  index: "2026-03,100\n2026-05,104\n2026-06,102",
  factors: "average,1.00\ngood,1.05\nexcellent,1.12",
  condition: "Good",
}

test "a concession lowers the value only if its column is named" with scenarios {
  with_tool(() => {
    sales = "id,date,price,condition,Seller Paid\nA,2026-06-01,300000,good,5000\n"
    expect june.run(sales, "--minimum 1").stdout.contains("Median          300,000.00\n")
    expect june.run(sales, "--minimum 1 --concessions 'SELLER  paid'").stdout
      .contains("Median          295,000.00\n")
  })
}

test "a bad concession or concession column stops the run" with scenarios {
  with_tool(() => {
    for sold in ["2026-06-01", "2026-07-01"] {
      sales = "id,date,price,condition,seller paid\nA,{sold},300000,good,300000\n"
      expect june.run(sales, "--minimum 1 {seller_paid}")
        == bad_input(`sales.csv, line 2: the seller paid "300000" isn't below the price`)
    }

    sales = "id,date,price,condition,,credit,Credit\nA,2026-06-01,300000,good,1,1,1\n"
    expect june.run(sales, "--minimum 1 {seller_paid}")
      == bad_input("sales.csv, line 1: the header has no column named seller paid")
    expect june.run(sales, "--minimum 1 --concessions credit")
      == bad_input("sales.csv, line 1: two columns have the same name: credit")
    for name in ["id", "Date", " price", "condition", "", " "] {
      expect june.run(sales, "--minimum 1 --concessions '{name}'")
        == bad_input("--concessions needs a column of its own, and can't use \"{name}\"")
    }
  })
}

test "the grid rounds an amount by its size, and gives zero no sign" with scenarios {
  with_tool(() => {
    sales = """
      id,date,price,condition,seller paid,area
      A,2026-06-01,300000,good,0.004,big
      B,2026-06-01,300000,good,2500.005,
      """
    expect june.run(sales, "--minimum 2 {seller_paid}") == printed(0, """
      Valuation date: 2026-06-15
      Condition: good
      Sales kept: 2 of 2 (minimum 2)

      Lower quartile  297,500.00
      Median          298,750.00
      Upper quartile  300,000.00

      Kept  Sold        Days       Price  x Index  x Condition    Adjusted  Weight  Running
      B     2026-06-01    14  300,000.00   1.0000       1.0000  297,500.00  50.00%   50.00%
      A     2026-06-01    14  300,000.00   1.0000       1.0000  300,000.00  50.00%  100.00%

      Grid  Concession  Market  Condition     Net  Gross
      B      -2,500.01    0.00       0.00  -0.83%  0.83%
      A           0.00    0.00       0.00   0.00%  0.00%
      """)
  })
}

test "a bad figure or feature column stops the run" with scenarios {
  with_tool(() => {
    sales = """
      id,date,price,condition,area,lot,Lot
      A,2026-06-01,300000,good,1800,1,1
      B,2026-07-01,300000,good,1800 sq ft,1,1
      """
    for (rows, message) in [
      (
        "area,1800,100",
        `sales.csv, line 3: the area "1800 sq ft" isn't a plain number, such as 0 or 1234.5`,
      ),
      ("area,1800,100\ngarage,1,15000", "sales.csv, line 1: the header has no column named garage"),
      ("lot,1,1", "sales.csv, line 1: two columns have the same name: lot"),
      ("area,1,1\nArea,2,2", `features.csv, line 3: the feature "Area" is listed twice`),
    ] {
      write_features(rows)
      expect june.run(sales, "--minimum 1 {with_features}") == bad_input(message)
    }

    write_features("area,1800,100")
    expect june.run(sales, "--minimum 1 {with_features} --concessions AREA") == bad_input(
      `features.csv, line 2: the feature "area" isn't allowed, since it's the concession column`
    )
  })
}

test "a table with no rows is left out" with scenarios {
  with_tool(() => {
    sales = "id,date,price,condition,area\nA,2026-06-01,300000,good,\n"
    write_features("Area,01800,-0.50")
    expect june.run(sales, "--minimum 1 {with_features}") == printed(1, """
      Valuation date: 2026-06-15
      Condition: good
      Sales kept: 0 of 1 (minimum 1)

      No value: too few sales remain.

      Feature  House   Rate
      area     01800  -0.50

      Excluded  Sold             Price  Why
      A         2026-06-01  300,000.00  no figure for area
      """)

    write_features("")
    expect june.run(sales, "--minimum 1 {with_features}").stdout
      == june.run(sales, "--minimum 1").stdout + """

        Grid  Concession  Market  Condition    Net  Gross
        A           0.00    0.00       0.00  0.00%  0.00%

        """
  })
}

test "a gross limit works alone, and is a plain number above zero" with scenarios {
  with_tool(() => {
    sales = "id,date,price,condition\nA,2026-03-01,300000,good\n"
    expect table_rows(june.run(sales, "--minimum 1 --max-gross 2").stdout, "Grid")
      == ["A 0.00 +6,000.00 0.00 +2.00% 2.00%"]
    expect table_rows(june.run(sales, "--minimum 1 --max-gross 1.994").stdout, "Excluded")
      == ["A 2026-03-01 300,000.00 gross adjustment 2.00% is over 1.99%"]
    for typed in ["0", "0.00", "-5", "25%", "1e2", ".5", ""] {
      expect june.run(sales, "--minimum 1 --max-gross '{typed}'")
        == bad_input("--max-gross \"{typed}\" isn't a plain number above zero, such as 25")
    }
  })
}

test "exactly the gross limit passes, and a hair over it doesn't" with scenarios {
  with_tool(() => {
    sales = """
      id,date,price,condition,area,garage
      A,2026-06-01,300000,good,1950,0
      B,2026-06-01,299999.99,good,1950,0
      C,2026-06-01,305000,good,1800,1
      """
    write_features("area,1800,100\ngarage,1,15000\n")
    expect june.run(sales, "--minimum 3 {with_features} --max-gross 10") == printed(1, """
      Valuation date: 2026-06-15
      Condition: good
      Sales kept: 2 of 3 (minimum 3)

      No value: too few sales remain.

      Kept  Sold        Days       Price  x Index  x Condition    Adjusted
      A     2026-06-01    14  300,000.00   1.0000       1.0000  300,000.00
      C     2026-06-01    14  305,000.00   1.0000       1.0000  305,000.00

      Grid  Concession  Market  Condition        area      garage    Net   Gross
      A           0.00    0.00       0.00  -15,000.00  +15,000.00  0.00%  10.00%
      C           0.00    0.00       0.00        0.00        0.00  0.00%   0.00%

      Feature  House   Rate
      area      1800    100
      garage       1  15000

      Excluded  Sold             Price  Why
      B         2026-06-01  299,999.99  gross adjustment 10.00% is over 10.00%
      """)
  })
}

test "a sale that's over the limit plays no part in the outlier test" with scenarios {
  with_tool(() => {
    sales = """
      id,date,price,condition,area
      A,2026-06-01,300000,good,1800
      B,2026-06-01,302000,good,1800
      C,2026-06-01,400000,good,2790
      D,2026-06-01,300000,good,1200
      E,2026-06-01,260000,good,800
      F,2026-06-01,262000,good,800
      """
    write_features("area,1800,100\n")
    expect june.run(sales, "--minimum 3 {with_features} --max-gross 30") == printed(0, """
      Valuation date: 2026-06-15
      Condition: good
      Sales kept: 3 of 6 (minimum 3)

      Lower quartile  300,000.00
      Median          301,000.00
      Upper quartile  302,000.00

      Kept  Sold        Days       Price  x Index  x Condition    Adjusted  Weight  Running
      A     2026-06-01    14  300,000.00   1.0000       1.0000  300,000.00  33.33%   33.33%
      C     2026-06-01    14  400,000.00   1.0000       1.0000  301,000.00  33.33%   66.67%
      B     2026-06-01    14  302,000.00   1.0000       1.0000  302,000.00  33.33%  100.00%

      Grid  Concession  Market  Condition        area      Net   Gross
      A           0.00    0.00       0.00        0.00    0.00%   0.00%
      C           0.00    0.00       0.00  -99,000.00  -24.75%  24.75%
      B           0.00    0.00       0.00        0.00    0.00%   0.00%

      Feature  House  Rate
      area      1800   100

      Excluded  Sold             Price  Why
      D         2026-06-01  300,000.00  outlier: adjusts to 360,000.00, more than 30,150.00 above 301,500.00
      E         2026-06-01  260,000.00  gross adjustment 38.46% is over 30.00%
      F         2026-06-01  262,000.00  gross adjustment 38.17% is over 30.00%
      """)
  })
}

test "a sale is excluded for the first of its faults" with scenarios {
  with_tool(() => {
    sales = """
      id,date,price,condition,lot,area
      A,2026-06-01,300000,good,0,1800
      B,2026-06-01,300000,good,,
      C,2026-06-01,300000,poor,,1800
      D,2026-06-01,300000,good,0,4800
      E,2026-06-20,300000,good,0,
      F,2026-06-01,300000,good, ,1800
      """
    write_features("lot,0,1.25\narea,1800,100\n")
    expect june.run(sales, "--minimum 1 {with_features} --max-gross 50") == printed(0, """
      Valuation date: 2026-06-15
      Condition: good
      Sales kept: 1 of 6 (minimum 1)

      Lower quartile  300,000.00
      Median          300,000.00
      Upper quartile  300,000.00

      Kept  Sold        Days       Price  x Index  x Condition    Adjusted   Weight  Running
      A     2026-06-01    14  300,000.00   1.0000       1.0000  300,000.00  100.00%  100.00%

      Grid  Concession  Market  Condition  area   lot    Net  Gross
      A           0.00    0.00       0.00  0.00  0.00  0.00%  0.00%

      Feature  House  Rate
      area      1800   100
      lot          0  1.25

      Excluded  Sold             Price  Why
      B         2026-06-01  300,000.00  no figure for area
      C         2026-06-01  300,000.00  no factor for the condition "poor"
      D         2026-06-01  300,000.00  adjusts to zero or less
      E         2026-06-20  300,000.00  sold after the valuation date
      F         2026-06-01  300,000.00  no figure for lot
      """)
  })
}

test "the three options work together" with scenarios {
  with_tool(() => {
    sales = """
      id,date,price,condition,Area,baths,age,Seller Paid
      A,2026-03-17,300000,average,2000,2,20,5000
      B,2026-05-16,310000,good,1700,2.5,30,
      C,2026-06-15,335000,excellent,1850,2,12,0
      D,2026-06-01,390000,good,2900,3.5,20,0
      """
    write_features("Baths,2,6000\narea,1850,85\nage,20,-400\n")
    expect june.run(sales, "--minimum 3 {with_features} {seller_paid} --max-gross 25")
      == printed(0, """
        Valuation date: 2026-06-15
        Condition: good
        Sales kept: 3 of 4 (minimum 3)

        Lower quartile  303,195.00
        Median          310,862.50
        Upper quartile  317,788.46

        Kept  Sold        Days       Price  x Index  x Condition    Adjusted  Weight  Running
        A     2026-03-17    90  300,000.00   1.0200       1.0500  303,195.00  26.42%   26.42%
        C     2026-06-15     0  335,000.00   1.0000       0.9375  310,862.50  39.62%   66.04%
        B     2026-05-16    30  310,000.00   0.9808       1.0000  317,788.46  33.96%  100.00%

        Grid  Concession     Market   Condition        age        area      baths     Net   Gross
        A      -5,000.00  +5,900.00  +15,045.00       0.00  -12,750.00       0.00  +1.07%  12.90%
        C           0.00       0.00  -20,937.50  -3,200.00        0.00       0.00  -7.21%   7.21%
        B           0.00  -5,961.54        0.00  +4,000.00  +12,750.00  -3,000.00  +2.51%   8.29%

        Feature  House  Rate
        age         20  -400
        area      1850    85
        baths        2  6000

        Excluded  Sold             Price  Why
        D         2026-06-01  390,000.00  gross adjustment 25.19% is over 25.00%
        """)
  })
}
