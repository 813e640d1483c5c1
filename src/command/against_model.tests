// Compares the command with the slow model, and with itself, on generated rows. The index and the
// factors are the model's.
import random
import server/scenarios { CommandResult, run_command, write_file }
import ../main { with_tool }
import ../model
import ./helpers { files, section, seller_paid, table_rows, with_features }

fn write_shuffled(path: Str, header: Str, take rows: List<Text>, edit rng: random.Rng) {
  rng.shuffle(edit rows)
  write_file(path, "{header}\n{rows.join("\n")}")
}

fn figure_cell(units: Int?) -> Text { units.map(count => "{count}") else "" }

fn run_shuffled(
  rows: [model.Row],
  options: model.Options,
  minimum: Int,
  edit rng: random.Rng,
) -> CommandResult {
  var lines = List<Text>()
  for at, row in rows {
    lines.push(
      "s{at},{row.sold.date},{row.price.amount},{row.kind.name},"
        + "{row.paid.cell},{figure_cell(row.wear.units)},{figure_cell(row.area.units)}"
    )
  }

  write_shuffled("sales.csv", "id,date,price,condition,seller paid,wear,area", lines, edit rng)
  write_shuffled("index.csv", "month,index", model.index_rows, edit rng)
  write_shuffled("factors.csv", "condition,factor", model.factor_rows, edit rng)
  write_shuffled("features.csv", "feature,house,rate", model.feature_rows, edit rng)
  var command = "{files} --date 2026-06-02 --condition good --half-weight-age 1 --minimum {minimum}"
  if options.features { command.add(" {with_features}") }
  if options.concessions { command.add(" {seller_paid}") }
  if options.limit is some(limit) { command.add(" --max-gross {limit.percent}") }
  if options.step is some(step) { command.add(" --round-to {step.size}") }
  run_command(command)
}

fn listed_sales(output: Str, heading: Str) -> List<Int> {
  section(output, heading).filter_map(line => line.cut(' ').0.trim_prefix("s").to_int()).sorted()
}

type SmallMinimum = Int where 1 <= it <= 4

fn compare_with_model(rows: [model.Row], options: model.Options, minimum: Int, seed: u64) {
  expected = model.answer(rows, options)
  has_value = expected.kept.size >= minimum
  with_tool(() => {
    var rng = random.new(seed)
    ran = run_shuffled(rows, options, minimum, edit rng)
    expect ran.exit_code == if has_value { 0 } else { 1 }
    expect listed_sales(ran.stdout, "Kept") == expected.kept
    expect listed_sales(ran.stdout, "Excluded")
      == List.filled_by(rows.size, at => at).filter(at => not expected.kept.has(at))

    shown: List<Text> = section(ran.stdout, "Lower quartile").map(line => "{line}")
    expect shown == if has_value { model.range_lines(expected, options) } else { [] }
    expect section(ran.stdout, "Valuation")[2..].join("\n")
      == model.count_lines(rows, expected, options, minimum).join("\n")
    expect ran.stdout.count("Warning") == section(ran.stdout, "Valuation").size - 3
    expect table_rows(ran.stdout, "Kept") == model.kept_lines(rows, expected, has_value)
    expect table_rows(ran.stdout, "Excluded") == model.excluded_lines(rows, expected)
    expect table_rows(ran.stdout, "Grid") == model.grid_lines(rows, expected, options)
    expect table_rows(ran.stdout, "Feature").join(", ")
      == if options.features { "area 10 15, wear 0 -1.50" } else { "" }
    expect run_shuffled(rows, options, minimum, edit rng) == ran
  })
}

test "the command agrees with a model, in any order of rows" (
  rows: List<model.Row>,
  minimum: SmallMinimum,
  seed: u64,
) with scenarios {
  compare_with_model(rows, model.Options {}, minimum, seed)
}

test "it agrees with the model under any of the grid's options and any step too" (
  rows: List<model.Row>,
  options: model.Options,
  minimum: SmallMinimum,
  seed: u64,
) with scenarios {
  compare_with_model(rows, options, minimum, seed)
}

fn plain_row(sold: model.Sold, price: model.Price) -> model.Row {
  model.Row { sold, price, kind: :good, paid: :blank, area: :same, wear: :same }
}

// Rows that are drawn freely seldom have outliers of much weight.
test "it agrees with the model when a few sales of any age are far from the rest" (
  most: [model.Sold; 5],
  low: model.Sold,
  high: model.Sold,
  minimum: SmallMinimum,
  seed: u64,
) with scenarios {
  rows = most.map(sold => plain_row(sold, :usual)) + [plain_row(low, :low), plain_row(high, :wild)]
  compare_with_model(rows, model.Options {}, minimum, seed)
}

fn without_range(ran: CommandResult) -> CommandResult {
  range = section(ran.stdout, "Lower quartile")
  others = ran.stdout.lines().filter(line => not range.has(line))
  CommandResult { ..ran, stdout: "{others.join("\n")}\nand {range.size} lines of range" }
}

test "a step changes nothing but the three lines of the range" (
  rows: List<model.Row>,
  options: model.Options,
  step: model.Step,
  minimum: SmallMinimum,
  seed: u64,
) with scenarios {
  with_tool(() => {
    var rng = random.new(seed)
    plain = run_shuffled(rows, model.Options { ..options, step: none }, minimum, edit rng)
    ran = run_shuffled(rows, model.Options { ..options, step }, minimum, edit rng)
    expect without_range(ran) == without_range(plain)
  })
}

test "features in which every sale matches the house only add two tables" (
  rows: List<model.Row>,
  minimum: SmallMinimum,
  seed: u64,
) with scenarios {
  matching = rows.map(row => model.Row { ..row, area: :same, wear: :same })
  with_tool(() => {
    var rng = random.new(seed)
    plain = run_shuffled(matching, model.Options {}, minimum, edit rng)
    ran = run_shuffled(matching, model.Options { features: true }, minimum, edit rng)
    expect ran.exit_code == plain.exit_code
    for heading in ["Valuation", "Lower quartile", "No value", "Kept", "Excluded"] {
      expect section(ran.stdout, heading) == section(plain.stdout, heading)
    }
  })
}
