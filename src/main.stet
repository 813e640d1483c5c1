// The command: reads the files, prints the appraisal, and chooses the exit code.
import cli
import io
import system
import time { Date }
import ./fraction { Fraction, Positive }
import ./inputs { Mistake }
import ./records { Condition, Feature, House, Market, Policy }
import ./report
import ./rounding
import ./valuation

// Estimates a house's value range from comparable sales. Exits with 1 if too few sales remain.
data Options {
  sales: cli.File,  // CSV with the columns id, date, price and condition
  index: cli.File,  // CSV with the columns month and index
  factors: cli.File,  // CSV with the columns condition and factor
  date: Date,  // the valuation date
  condition: Text,  // the house's condition, as the factors name it
  minimum: records.Minimum,  // the fewest sales that a value may rest on
  half_weight_age: records.HalfWeightAge = 180,  // the age at which a sale counts half
  features: cli.File?,  // CSV with the columns feature, house and rate
  concessions: Text?,  // the sales column that holds what the seller gave back
  max_gross: Text?,  // the largest gross adjustment allowed, as a percentage of the price
  round_to: rounding.Step?,  // round the quartiles to multiples of this, within the kept prices
}

Options is cli.Cli {
  date as "--date YYYY-MM-DD",
  condition as "--condition NAME",
  half_weight_age as "--half-weight-age DAYS",
  concessions as "--concessions COLUMN",
  max_gross as "--max-gross PERCENT",
  round_to as "--round-to STEP"
}

table Outcome | exit_code: u8 {
  valued      | 0
  declined    | 1
  bad_input   | 2
  output_lost | 3
}

type Failure { outcome: Outcome, message: Text }

fn load<T: Owned>(path: Path, name: Str, parse: fn(Str) -> T fails Mistake) -> T {
  text = io.read_text(path) catch e { fail Failure { outcome: :bad_input, message: "{e}" } }
  parse(text) catch mistake {
    fail Failure { outcome: :bad_input, message: "{name}, line {mistake.line}: {mistake.message}" }
  }
}

fn concession_column(options: Options) -> Text? {
  name = try options.concessions
  inputs.extra_column(name) else fail Failure {
    outcome: :bad_input,
    message: "--concessions needs a column of its own, and can't use \"{name}\"",
  }
}

fn gross_limit(options: Options) -> Positive? {
  claim if succeeds {
    (result is none) == (options.max_gross is none)
      and if result is some(limit) and options.max_gross is some(typed) {
        fraction.is_written_as(limit, typed)
      }
  }

  typed = try options.max_gross
  if Fraction.parse(typed) is some(limit) and not limit.is_zero() { return limit }
  fail Failure {
    outcome: :bad_input,
    message: "--max-gross \"{typed}\" isn't a plain number above zero, such as 25",
  }
}

fn run(options: Options) -> Outcome {
  // The appraisal is made with the user's own numbers, and it's the one that's reported.
  claim before valuation.appraise(_, house, _, policy) {
    house.valuation_date == options.date
      and policy.minimum == options.minimum
      and policy.half_weight_age == options.half_weight_age
  }

  // It's given every row that was read, and the house's condition as the user named it.
  claim before valuation.appraise(given, house, market, _) {
    (last inputs.sales returned read_sales and identical(given, read_sales))
      and (last inputs.index returned index and identical(market.index, index))
      and (last inputs.factors returned factors and identical(market.factors, factors))
      and (last Condition.new(options.condition) returned named and house.condition == named)
  }

  // It's held to the user's limit, and to every feature that was read.
  claim before valuation.appraise(_, house, _, policy) {
    (last gross_limit(options) returned limit and identical(policy.max_gross, limit))
      and if options.features is none {
        house.features.is_empty()
      } else {
        last inputs.features returned listed and identical(house.features, listed)
      }
  }

  claim before report.render(shown, _, _, _, step) {
    (last valuation.appraise returned made and identical(shown, made)) and step == options.round_to
  }

  claim if succeeds {
    last valuation.appraise returned made
      and result == if made.kept.size >= options.minimum { :valued } else { :declined }
  }

  // Nothing that went wrong can pass for a value or a refusal.
  claim if fails Failure(failure) { failure.outcome is :bad_input | :output_lost }

  max_gross = gross_limit(options)
  concessions = concession_column(options)
  features: List<Feature> = if options.features is some(file) {
    load(file.path(), file.text(), text => inputs.features(text, concessions))
  } else {
    []
  }

  sales = load(
    options.sales.path(),
    options.sales.text(),
    text => inputs.sales(text, concessions, features),
  )
  market = Market {
    index: load(options.index.path(), options.index.text(), inputs.index),
    factors: load(options.factors.path(), options.factors.text(), inputs.factors),
  }

  house = House { valuation_date: options.date, condition: Condition(options.condition), features }
  policy = Policy { minimum: options.minimum, half_weight_age: options.half_weight_age, max_gross }
  appraisal = valuation.appraise(sales, house, market, policy) catch obstacle {
    fail Failure {
      outcome: :bad_input,
      message: "can't value the house: {report.describe(obstacle)}",
    }
  }

  shows_grid = options.features is not none or concessions is not none or max_gross is not none
  text = report.render(appraisal, house, policy, shows_grid, options.round_to)
  io.with_stdout(add => add(text)) catch e {
    fail Failure { outcome: :output_lost, message: "the output is incomplete: {e}" }
  }

  if appraisal.estimate is none { :declined } else { :valued }
}

fn main() -> u8 {
  options = cli.read<Options>("comps", reject_repeats: true) catch e { return cli.report(e) }
  outcome = run(options) catch failure {
    return io.report(failure.outcome.exit_code, "comps: {system.unquoted_line(failure.message)}")
  }

  outcome.exit_code
}
