// These tests run the real main on a simulated machine. Those in command/ do too, by subject.
import server/scenarios { run_command, start_command, write_file }
import ./command/helpers { Setup, bad_input, files, section, seller_paid, with_features }

pub fn with_tool(scene: fn()) { scenarios.run(main, autostart: false, scene) }

const mid_june = Setup { date: "2026-06-15", index: "2026-06,100", condition: "Good" }

const three_sales = """
  id,date,price,condition
  a,2026-06-15,300000,good
  b,2026-06-14,310000,good
  late,2026-06-16,305000,good
  """

test "a value exits with 0, and a refusal with 1" with scenarios {
  with_tool(() => {
    valued = mid_june.run(three_sales, "--minimum 2")
    expect valued.exit_code == 0 and valued.stderr == ""
    expect valued.stdout.contains("Median          300,000.00\n")

    declined = mid_june.run(three_sales, "--minimum 3")
    expect declined.exit_code == 1 and declined.stderr == ""
    expect declined.stdout.contains(
      "late      2026-06-16  305,000.00  sold after the valuation date"
    )
    expect not declined.stdout.contains("quartile")
  })
}

const readme: [u8] = embed "../README.md"
const example = embed "../example/"

test "the examples print what README.md shows" with scenarios {
  with_tool(() => {
    for (name, bytes) in example { write_file(name, bytes) }
    for (options, next_words) in [
      ("", "`Weight`"),
      (" {with_features} {seller_paid} --max-gross 25", "Take 9 Birch Ln"),
    ] {
      ran = run_command("{files} --date 2026-12-15 --condition good --minimum 3{options}")
      indented = ran.stdout.lines().map(line => if line.is_empty() { "" } else { "    {line}" })
      expect readme.contains("prints\n\n{indented.join("\n")}\n\n{next_words}")
    }

    for step in [1000, 10_000, 100_000] {
      ran = run_command("{files} --date 2026-12-15 --condition good --minimum 3 --round-to {step}")
      range = section(ran.stdout, "Lower quartile").join("\n    ")
      expect readme.contains(" has\n\n    {range}\n\n")
    }
  })
}

test "the user chooses how fast weight fades" with scenarios {
  with_tool(() => {
    expect mid_june.run(three_sales, "--minimum 1").stdout.contains("49.86%")
    expect mid_june.run(three_sales, "--minimum 1 --half-weight-age 1").stdout.contains("33.33%")
  })
}

test "bad input exits with 2 and says where it is" with scenarios {
  with_tool(() => {
    expect Setup { ..mid_june, date: "2026-07-01" }.run(three_sales, "--minimum 1")
      == bad_input("can't value the house: no index for 2026-07")
    expect Setup { ..mid_june, condition: "odd" }.run(three_sales, "--minimum 1")
      == bad_input("can't value the house: no factor for the condition \"odd\"")
    expect run_command(mid_june.prepare(three_sales, "--minimum 1").replace("sales.csv", "x"))
      == bad_input("\"x\": no such file or folder")
    expect Setup { ..mid_june, index: "2026-06,100\n2026-06,101" }.run(three_sales, "--minimum 1")
      == bad_input("index.csv, line 3: the month \"2026-06\" is listed twice")
  })
}

test "a wrong option exits with 2" with scenarios {
  with_tool(() => {
    for options in [
      "",
      "--minimum 0",
      "--minimum 3 --minimum 1",
      "--minimum 1 --half-weight-age 0",
    ] {
      refused = mid_june.run(three_sales, options)
      expect refused.exit_code == 2 and refused.stdout == ""
    }
  })
}

test "a reader that goes away ends the tool with 141" with scenarios {
  with_tool(() => {
    process = start_command(mid_june.prepare(three_sales, "--minimum 1"))
    process.close_output()
    expect process.wait_for_exit(1m) == 141
  })
}
