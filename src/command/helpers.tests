// What the tests of the whole command share. They run the real main on a simulated machine.
import server/scenarios { CommandResult, run_command, write_file }

pub const files = "--sales sales.csv --index index.csv --factors factors.csv"
pub const with_features = "--features features.csv"
pub const seller_paid = "--concessions 'seller paid'"

// What a test's sales are valued against. The index and the factors are rows, without a header.
pub data Setup { date: Text, index: Text, factors: Text = "good,1", condition: Text = "good" }

// Writes the three files, and returns the command line that uses them.
pub fn Setup.prepare(self, sales: Str, options: Str) -> Text {
  write_file("sales.csv", sales)
  write_file("index.csv", "month,index\n{@index}")
  write_file("factors.csv", "condition,factor\n{@factors}\n")
  "{files} --date {@date} --condition {@condition} {options}".trim()
}

pub fn Setup.run(self, sales: Str, options: Str) -> CommandResult {
  run_command(@prepare(sales, options))
}

pub fn write_features(rows: Str) { write_file("features.csv", "feature,house,rate\n{rows}") }

pub fn printed(exit_code: u8, report: Str) -> CommandResult {
  CommandResult { exit_code, stdout: "{report}\n" }
}

pub fn bad_input(message: Str) -> CommandResult {
  CommandResult { exit_code: 2, stderr: "comps: {message}\n" }
}

// Returns the lines of the report's section that starts with `heading`.
pub fn section(output: Str, heading: Str) -> List<Str> {
  found = output.split_text("\n\n").first_where(part => part.starts_with(heading)) else return []
  found.lines()
}

// Returns a table's rows without its header, and with one space between cells.
pub fn table_rows(output: Str, heading: Str) -> List<Text> {
  lines = section(output, heading).map(line => line.words().list().join(" "))
  lines.filter(line => not line.starts_with(heading))
}
