// How the command reads its files: names, columns and quotes.
import random
import shlex
import server/scenarios { CommandResult, run_command, write_file }
import ../main { with_tool }
import ../spelling { respelled }
import ./helpers { Setup, bad_input, files, printed }

const mid_june = Setup { date: "2026-06-15", index: "2026-06,100" }
const end_of_june = Setup { date: "2026-06-30", index: "2026-06,100" }

test "a sale that's pasted twice can't make up the minimum" with scenarios {
  with_tool(() => {
    for pasted in ["1 Elm St\u{200b}", "\u{200e}1 Elm St", "1\u{a0}Elm St", "1  Elm St"] {
      sales =
        "id,date,price,condition\n1 Elm St,2026-06-01,300000,good\n{pasted},2026-06-01,300000,good"
      refused = mid_june.run(sales, "--minimum 2")
      expect refused.exit_code == 2 and refused.stdout == ""
      expect refused.stderr.starts_with("comps: sales.csv, line 3: the id ")
      expect refused.stderr.ends_with(" is listed twice\n")
    }
  })
}

test "an id is a repeat whatever its case and spacing" with scenarios {
  with_tool(() => {
    setup = Setup { date: "2026-12-15", index: "2026-12,200" }
    sales = """
      id,date,price,condition
      1 Elm St,2026-12-01,300000,good
      1  ELM st,2026-12-02,310000,good
      """
    expect setup.run(sales, "--minimum 2")
      == bad_input(`sales.csv, line 3: the id "1  ELM st" is listed twice`)
  })
}

test "a condition that's pasted with an invisible character still has its factor" with scenarios {
  with_tool(() => {
    sales = "id,date,price,condition\na,2026-06-01,300000,good\u{200e}\n"
    expect mid_june.run(sales, "--minimum 1").stdout.contains("Sales kept: 1 of 1")
  })
}

fn run_spelled(spell: fn(Str) -> Text) -> CommandResult {
  write_file(
    "sales.csv",
    """
      "{spell("id")}","{spell("date")}","{spell("price")}","{spell("condition")}"
      a,2026-06-01,300000,"{spell("very good")}"
      b,2026-06-02,280000,"{spell("dégradé")}"
      c,2026-06-03,290000,"{spell("not listed")}"
      """,
  )
  write_file("index.csv", "\"{spell("month")}\",\"{spell("index")}\"\n2026-06,100")
  write_file(
    "factors.csv",
    """
      "{spell("condition")}","{spell("factor")}"
      "{spell("very good")}",1.1
      "{spell("dégradé")}",0.9
      """,
  )
  condition = shlex.join(["--condition", spell("very good")])
  run_command("{files} --date 2026-06-15 --minimum 2 {condition}")
}

test "how a condition or a column's name is spelled never changes the report" (seed: u64)
    with scenarios {
  with_tool(() => {
    var rng = random.new(seed)
    plain = run_spelled(name => "{name}")
    expect plain.stdout.contains("Sales kept: 2 of 3")
    expect run_spelled(name => respelled(name, edit rng)) == plain
  })
}

test "a spreadsheet's export is valued as it stands" with scenarios {
  with_tool(() => {
    setup = Setup { date: "2026-12-15", index: "2026-12,200" }
    sales = "\u{feff}Price, ID ,beds,Date,Condition\r\n"
      + " 300000.50 ,\"1 Elm, rear\",3,2026-12-01,GOOD\r\n,,,,\r\n\r\n"
      + "310000,2 Elm,4,2026-12-01,Good"
    expect setup.run(sales, "--minimum 2") == printed(0, """
      Valuation date: 2026-12-15
      Condition: good
      Sales kept: 2 of 2 (minimum 2)

      Lower quartile  300,000.50
      Median          305,000.25
      Upper quartile  310,000.00

      Kept         Sold        Days       Price  x Index  x Condition    Adjusted  Weight  Running
      1 Elm, rear  2026-12-01    14  300,000.50   1.0000       1.0000  300,000.50  50.00%   50.00%
      2 Elm        2026-12-01    14  310,000.00   1.0000       1.0000  310,000.00  50.00%  100.00%
      """)
  })
}

// Returns the report on sales A, B and C, all of June 1, at 300,000, 305,000 and 310,000.
fn report_on_three(supplied: Int) -> Text {
  """
    Valuation date: 2026-06-30
    Condition: good
    Sales kept: 3 of {supplied} (minimum 3)

    Lower quartile  300,000.00
    Median          305,000.00
    Upper quartile  310,000.00

    Kept  Sold        Days       Price  x Index  x Condition    Adjusted  Weight  Running
    A     2026-06-01    29  300,000.00   1.0000       1.0000  300,000.00  33.33%   33.33%
    B     2026-06-01    29  305,000.00   1.0000       1.0000  305,000.00  33.33%   66.67%
    C     2026-06-01    29  310,000.00   1.0000       1.0000  310,000.00  33.33%  100.00%

    """
}

test "an export may have two unused columns with one name" with scenarios {
  with_tool(() => {
    sales = """
      id,date,price,condition,notes,Notes
      A,2026-06-01,300000,good,a,b
      B,2026-06-01,305000,good,,
      C,2026-06-01,310000,good,,
      D,2026-06-01,3000000,good,,
      """
    command = end_of_june.prepare(sales, "--minimum 3")
    write_file("index.csv", "source,month,index,source\nx,2026-06,200,y\n")
    write_file("factors.csv", "condition,factor,price,price\ngood,1,,\n")
    excluded = """
      Excluded  Sold               Price  Why
      D         2026-06-01  3,000,000.00  outlier: adjusts to 3,000,000.00, more than 30,750.00 above 307,500.00
      """

    expect run_command(command)
      == CommandResult { exit_code: 0, stdout: "{report_on_three(4)}\n{excluded}\n" }

    repeated = "id,date,price,condition,Price\nA,2026-06-01,300000,good,310000\n"
    expect end_of_june.run(repeated, "--minimum 1")
      == bad_input("sales.csv, line 1: two columns have the same name: price")
  })
}

test "the used column that's repeated first is named" with scenarios {
  with_tool(() => {
    setup = Setup { date: "2026-12-15", index: "2026-12,200" }
    sales = """
      id,notes,date,price,condition,Notes,PRICE,Date
      A,x,2026-12-01,300000,good,y,300000,2026-12-01
      """
    expect setup.run(sales, "--minimum 1")
      == bad_input("sales.csv, line 1: two columns have the same name: price")
  })
}

test "remarks may run over several lines" with scenarios {
  with_tool(() => {
    sales = "id,date,price,condition,notes\nA,2026-06-01,300000,good,\"New roof.\nPool, too.\"\n"
      + "B,2026-06-01,305000,good,\"\"\"\"\nC,2026-06-01,310000,good,\", as above\"\n"
    expect end_of_june.run(sales, "--minimum 3")
      == CommandResult { exit_code: 0, stdout: report_on_three(3) }
  })
}

fn ditto_error(file: Str, line: Int) -> CommandResult {
  bad_input(
    "{file}, line {line}: a quoted cell runs on to the next line, "
      + "so a lone quote may have been used as a ditto mark"
  )
}

test "ditto marks stop the run, and don't swallow a sale" with scenarios {
  with_tool(() => {
    for typed in [
      """
        id,notes,date,price,condition
        A,corner lot,2026-06-01,300000,good
        B,",2026-06-01,305000,good
        C,",2026-06-01,310000,good
        D,pool,2026-06-01,320000,good
        """,
      """
        id,date,price,condition,notes
        A,2026-06-01,300000,good,corner lot
        B,2026-06-01,305000,good,"\u{20}
        C,2026-06-01,310000,good,"
        D,2026-06-01,320000,good,pool
        """,
      """
        id,date,condition,price
        A,2026-06-01,good,300000
        B,2026-06-01,",305000
        C,2026-06-01,",310000
        D,2026-06-01,good,320000
        """,
    ] {
      for ending in ["\n", "\r\n"] {
        sales = "{typed}\n".replace("\n", ending)
        expect end_of_june.run(sales, "--minimum 3") == ditto_error("sales.csv", 3)
      }
    }
  })
}
