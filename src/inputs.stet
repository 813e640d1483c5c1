// Reads the CSV files. A malformed row fails the whole file, since skipping it would change
// the value without a trace.
import csv
import time { Date, YearMonth }
import unicode
import ./ditto
import ./fraction { Fraction, Positive }
import ./names
import ./records { Condition, Feature, Sale }
import ./signed { Signed }

pub data Mistake { line: Int, message: Text }

const sale_columns: List<Text> = ["id", "date", "price", "condition"]

// Returns the name as it's compared, or none if it's blank or its column has another use.
pub fn extra_column(name: Str) -> Text? {
  column = names.key(name)
  if names.is_blank(name) or sale_columns.has(column) { none } else { column }
}

pub fn sales(text: Str, concession_column: Text? = none, features: [Feature] = []) -> List<Sale> {
  var columns = sale_columns + features.map(feature => feature.name)
  if concession_column is some(column) { columns.push(column) }

  var found = List<Sale>(), ids = Set<Text>()
  each_row(text, columns, row => {
    id = row.text("id")

    // A sale that's listed twice would count twice toward the minimum.
    if not ids.add(names.key(id)) { fail row.repeated("id") }
    date = Date.parse(row.text("date")) else fail row.invalid("date", "a date, such as 2026-03-31")
    var sale = Sale {
      id,
      date,
      price: row.positive("price"),
      condition: Condition(row.text("condition")),
    }

    if concession_column is some(column) and row.figure(column) is some(concession) {
      if not concession.is_below(sale.price) { fail row.invalid(column, "below the price") }
      sale.concession = concession
    }

    for feature in features {
      if row.figure(feature.name) is some(figure) { sale.figures[feature.name] = figure }
    }

    found.push(sale)
  })

  found
}

pub fn index(text: Str) -> Map<YearMonth, Positive> {
  var levels = Map<YearMonth, Positive>()
  each_row(text, ["month", "index"], row => {
    month =
      YearMonth.parse(row.text("month")) else fail row.invalid("month", "a month, such as 2026-03")
    if levels.has(month) { fail row.repeated("month") }
    levels[month] = row.positive("index")
  })

  levels
}

pub fn factors(text: Str) -> Map<Condition, Positive> {
  var found = Map<Condition, Positive>()
  each_row(text, ["condition", "factor"], row => {
    condition = Condition(row.text("condition"))
    if found.has(condition) { fail row.repeated("condition") }
    found[condition] = row.positive("factor")
  })

  found
}

// Returns the features in name order.
pub fn features(text: Str, concession_column: Text?) -> List<Feature> {
  var found = List<Feature>(), listed = Set<Text>()
  each_row(text, ["feature", "house", "rate"], row => {
    name = extra_column(row.text("feature"))
      else fail row.invalid("feature", "allowed, since its column has another use")
    if name == concession_column {
      fail row.invalid("feature", "allowed, since it's the concession column")
    }

    if not listed.add(name) { fail row.repeated("feature") }
    found.push(Feature {
      name,
      quantity: row.quantity("house"),
      rate: Signed.parse(row.text("rate"))
        else fail row.invalid("rate", "a plain number, such as 85 or -1234.5"),
      typed_quantity: row.cell("house"),
      typed_rate: row.cell("rate"),
    })
  })

  found.sort_by(feature => feature.name[..])
  found
}

// `positions` has the place of each column that's used.
type Row { reader: read csv.Reader, positions: read Map<Text, Int> }

// The header is read here, since `csv.named_reader` refuses a blank row that's narrower or wider.
fn each_row(text: Str, columns: [Text], handle: fn(Row) fails Mistake) {
  var reader = csv.reader(text, ',')
  header: List<Text> = if next_filled_row(edit reader) { reader.row } else { [] }
  positions = column_positions(header, columns, reader.line)
  if columns.first_where(column => not positions.has(column)) is some(missing) {
    fail Mistake { line: reader.line, message: "the header has no column named {missing}" }
  }

  while next_filled_row(edit reader) {
    if reader.row.size != header.size { fail malformed(reader.line, :wrong_cell_count) }
    handle(Row { reader, positions })
  }
}

// Spreadsheets often leave rows of empty cells.
fn next_filled_row(edit reader: csv.Reader) -> Bool {
  loop {
    has_row = reader.next() catch e { fail malformed(e.line, e.kind) }
    if not has_row { return false }
    if reader.row.all(cell => names.is_blank(cell)) { continue }
    if ditto.may_have_joined_rows(reader.row) {
      fail Mistake {
        line: reader.line,
        message: "a quoted cell runs on to the next line, "
          + "so a lone quote may have been used as a ditto mark",
      }
    }

    return true
  }
}

fn column_positions(header: [Text], columns: [Text], line: Int) -> Map<Text, Int> {
  var positions = Map<Text, Int>()
  for at, cell in header {
    name = names.key(cell)
    if not columns.has(name) { continue }
    if positions.has(name) {
      fail Mistake { line, message: "two columns have the same name: {name}" }
    }

    positions[name] = at
  }

  positions
}

fn malformed(line: Int, kind: csv.ErrorKind) -> Mistake {
  Mistake { line, message: "{kind.message()}" }
}

fn Row.cell(self, column: Str) -> Text {
  unicode.trim(@reader.row[@positions.get(column) else panic("the header was checked")])
}

fn Row.text(self, column: Str) -> Text {
  cell = @cell(column)
  if names.is_blank(cell) {
    fail Mistake { line: @reader.line, message: "the {column} is blank" }
  }

  cell
}

fn Row.positive(self, column: Str) -> Positive {
  if Fraction.parse(@text(column)) is some(number) and not number.is_zero() { return number }
  fail @invalid(column, "a plain number above zero, such as 1234.5")
}

fn Row.quantity(self, column: Str) -> Fraction {
  Fraction.parse(@text(column)) else fail @invalid(column, "a plain number, such as 0 or 1234.5")
}

// Returns none if the cell is blank.
fn Row.figure(self, column: Str) -> Fraction? {
  if names.is_blank(@cell(column)) { none } else { @quantity(column) }
}

fn Row.invalid(self, column: Str, wanted: Str) -> Mistake {
  Mistake { line: @reader.line, message: "the {column} \"{@cell(column)}\" isn't {wanted}" }
}

fn Row.repeated(self, column: Str) -> Mistake {
  Mistake { line: @reader.line, message: "the {column} \"{@cell(column)}\" is listed twice" }
}
