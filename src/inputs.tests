import random
import ./spelling { blank, respelled }

const header = "id,date,price,condition\n"

fn mistake_in(parse: fn() fails Mistake) -> Text {
  parse() catch e { return "{e.line}: {e.message}" }
  "none"
}

fn sales_mistake(text: Str) -> Text {
  mistake_in(() => { _ = sales(text) })
}

test "a spreadsheet's export is read" {
  found = sales(
    "\u{feff}Price, ID ,beds,Date,Condition\r\n 300000.50 ,\"1 Elm, rear\",3,2026-03-31,GOOD\r\n,,,,\r\n"
  )
  expect found.map(sale => "{sale.id}|{sale.date}|{sale.price.to_fixed(2)}|{sale.condition.name}")
    == ["1 Elm, rear|2026-03-31|300,000.50|good"]
}

test "a header is needed, but rows aren't" {
  expect sales(header).is_empty()
  expect sales_mistake("") == "1: the header has no column named id"
  expect sales_mistake("id,date,condition\n") == "1: the header has no column named price"
}

test "a price is a plain number above zero" {
  price = each("0", "0.00", "-5", "$300", "300,000", "3e5")
  expect sales_mistake("{header}a,2026-01-01,\"{price}\",good\n")
    == "2: the price \"{price}\" isn't a plain number above zero, such as 1234.5"
}

test "a malformed sale is reported with its line" {
  expect sales_mistake("{header}\na,2026-02-30,1,good\n")
    == "3: the date \"2026-02-30\" isn't a date, such as 2026-03-31"
  expect sales_mistake("{header} ,2026-02-01,1,good\n") == "2: the id is blank"
  expect sales_mistake("{header}a,2026-02-01,1,\n") == "2: the condition is blank"
  expect sales_mistake("{header}a,2026-02-01,300,000,good\n")
    == "2: a row has a different number of cells than the header"
}

test "nothing may be listed twice, since row order would then decide" {
  expect sales_mistake("{header}1 Elm,2026-01-01,1,good\n1 ELM ,2026-01-02,2,good\n")
    == "3: the id \"1 ELM\" is listed twice"
  expect mistake_in(() => { _ = index("month,index\n2026-01,1\n2026-01,2\n") })
    == "3: the month \"2026-01\" is listed twice"
  expect mistake_in(() => { _ = factors("condition,factor\ngood,1\nGood,2\n") })
    == "3: the condition \"Good\" is listed twice"
}

test "the index and the factors are checked" {
  expect index("month,index\n2026-13,1\n") fails Mistake { line: 2, .. }
  expect index("month,index\n2026-12,0\n") fails Mistake { line: 2, .. }
  expect factors("condition,factor\ngood,0\n") fails Mistake { line: 2, .. }
}

test "a damaged file is read or refused, and never crashes" (position: u16, new_byte: u8?) {
  var bytes = copy "{header}\"a, b\",2026-01-01,1.5,good\nc,2026-01-02,20,fair\n".bytes
  at = Int(position) % bytes.size
  if new_byte is some(byte) { bytes[at] = byte } else { bytes.truncate(at) }
  _ = sales_mistake(bytes.utf8_lossy())
}

test "a blank row is skipped wherever it is, however many cells it has" {
  gap = each("", "   ", "\t", ",", ",,,", ",,,,,,", "\u{a0},\"\"")
  rows = "a,2026-01-01,1,good\n{gap}\nb,2026-01-01,2,good\n{gap}"
  expect sales("{gap}\n{header}{rows}").map(sale => sale.id) == ["a", "b"]
  expect sales_mistake("{gap}\n{header}{gap}\na,2026-01-01,1\n")
    == "4: a row has a different number of cells than the header"
}

test "any kind of space may surround a column's name" {
  expect sales("\u{a0}id,date ,Price\u{a0},condition\na,2026-01-01,1,good\n").size == 1
}

test "a used column can't be there twice, but several columns may have no name" {
  expect sales_mistake("id,date,price,condition, PRICE\n")
    == "1: two columns have the same name: price"
  expect sales("id,,date,price,condition,\na,x,2026-01-01,1,good,y\n").size == 1
}

test "broken quoting is reported with its line" {
  expect sales("{header}a,2026-01-01,1,good\n\"b,2026-01-01,1,good\n") fails Mistake { line: 3, .. }
}

// Each of these reads differently from all the others, if only just.
const near_names = ["12 Peña St", "12 Pena St", "1 2 Peña St", "12 Peña St.", "12-Peña St"]

test "two names are a repeat exactly when they read the same" (seed: u64) {
  var rng = random.new(seed)
  for one in near_names {
    for other in near_names {
      (first, second) = (respelled(one, edit rng), respelled(other, edit rng))
      as_ids = sales_mistake("{header}\"{first}\",2026-01-01,1,a\n\"{second}\",2026-01-01,1,a")
      as_conditions = mistake_in(() => {
        _ = factors("condition,factor\n\"{first}\",1\n\"{second}\",2")
      })

      expect sales_mistake("\"{first}\",\"{second}\",{header}") == "none"
      if one == other {
        expect as_ids.ends_with("is listed twice") and as_conditions.ends_with("is listed twice")
      } else {
        expect as_ids == "none" and as_conditions == "none"
      }
    }
  }
}

test "a cell that shows nothing is blank" (seed: u64) {
  var rng = random.new(seed)
  cell = "\"{blank(edit rng)}\""
  expect sales("{header}{cell},{cell}\n").is_empty()
  expect sales_mistake("{header}{cell},2026-01-01,1,good\n") == "2: the id is blank"
  expect sales_mistake("{header}a,2026-01-01,1,{cell}\n") == "2: the condition is blank"
}

// Each file's header and rows, with only the columns that the run uses.
table File | lines: Str {
  sales    | "id,date,price,condition\na,2026-01-01,1,good\nb,2026-01-02,2,fair\nc,2026-01-03,3,poor"
  index    | "month,index\n2026-01,1\n2026-02,2\n2026-03,3"
  factors  | "condition,factor\ngood,1\nfair,2\npoor,3"
  features | "feature,house,rate\nage,1,-1\narea,2,2\nlot,3,3"
}

type Sheet = List<List<Text>>

fn File.sheet(self) -> Sheet {
  @lines.lines().map(line => line.split(',').map(cell => "{cell}"))
}

fn add_column(edit sheet: Sheet, at: Int, name: Str) {
  for number, edit row in sheet {
    row.insert(at, if number == 0 { name } else { "x" })
  }
}

fn typed(sheet: Sheet, ending: Str = "\n") -> Text { sheet.map(row => row.join(",")).join(ending) }

// Returns all that's read from the file, with a line for each row.
fn File.read(self, text: Str) -> List<Text> {
  match self {
    :sales => sales(text)
      .map(sale => "{sale.id} {sale.date} {sale.price.to_fixed(2)} {sale.condition.name}")
    :index => index(text).map((month, level) => "{month} {level.to_fixed(2)}")
    :factors => factors(text).map((condition, factor) => "{condition.name} {factor.to_fixed(2)}")
    :features => features(text, none)
      .map(feature => "{feature.name} {feature.quantity.to_fixed(2)} {feature.rate.to_fixed(2)}")
  }
}

fn expect_no_row_is_harmed(file: File, plain: Sheet, marked: Text) {
  intended = file.read(typed(plain))
  expect intended.size == plain.size - 1
  found = file.read(marked) catch _ { return }
  expect (marked, found) == (marked, intended)
}

test "ditto marks never lose or mix up rows, in any file or layout" (file: File, seed: u64) {
  var rng = random.new(seed), plain = file.sheet()
  for number in 0..rng.below(5) {
    add_column(edit plain, rng.below(plain[0].size + 1), "n{number}")
  }

  for _ in 0..20 {
    var marked = copy plain
    for _ in 0..rng.between(1, 4) {
      padding = if rng.chance(0.3) { blank(edit rng) } else { "" }
      marked[rng.between(1, 3)][rng.below(plain[0].size)] = "\"{padding}"
    }

    ending = if rng.chance(0.5) { "\n" } else { "\r\n" }
    expect_no_row_is_harmed(file, plain, typed(marked, ending) + ending.repeat(rng.below(2)))
  }
}

test "no placing of ditto marks in two neighboring sales loses one or mixes them up" {
  var plain = File.sales.sheet()
  for at in [0, 5, 6] { add_column(edit plain, at, "n{at}") }

  width = plain[0].size
  for placing in 0..2.pow(2 * width) {
    var marked = copy plain
    for at in 0..2 * width {
      if ((placing >> at) & 1) == 1 { marked[1 + at / width][at % width] = "\"" }
    }

    expect_no_row_is_harmed(:sales, plain, typed(marked))
  }
}

fn is_refused_as_ditto(file: File, text: Str, line: Int) -> Bool {
  _ = file.read(text) catch e { return e.line == line and e.message.ends_with("ditto mark") }
  false
}

test "a cell that begins like a ditto mark is refused in any column, at its row's first line" {
  (file, ending) = (each(File.all), each("\n", "\r\n"))
  cell = each(",\n", ", x\ny", "\nx", " \t,x\n", "\u{a0}\u{200b}\n\nx", "\n,", "\n\"\"", "\rx")
  var plain = file.sheet()
  add_column(edit plain, 1, "notes")
  plain[1][1] = "\"two{ending}lines\""
  for row, line in [1, 2, 4, 5] {
    for column in 0..plain[row].size {
      var marked = copy plain
      marked[row][column] = "\"{cell.replace("\n", ending)}\""
      expect is_refused_as_ditto(file, typed(marked, ending), line)
    }
  }
}

test "other remarks are read, even side by side" {
  remarks = ["New roof.\nPool, too.", "a\n,b", "\"\"", "\"\"\n,", ", as above", ",", "\n", " \n\t"]
  (file, ending) = (each(File.all), each("\n", "\r\n"))
  var sheet = file.sheet()
  for name in ["one", "other"] {
    add_column(edit sheet, 0, name)
    sheet[2][0] = "\"{remarks[each(0..remarks.size)].replace("\n", ending)}\""
  }

  expect file.read(typed(sheet, ending)) == file.read(file.lines)
}

test "ditto marks are named as the fault even if they change a row's width" {
  expect is_refused_as_ditto(:sales, "{header}a,\",1,good\nb,2026-01-01,\",good\n", 2)
}

test "ditto marks that end one line and start the next can't hide a sale" {
  text = """
    street,id,date,price,condition,agent,notes
    Elm,a,2026-01-01,1,",","
    ",",2026-01-02,2,fair,Ann,"
    """

  expect is_refused_as_ditto(:sales, text, 2)
}

test "other stray quotes that pair up are read as CSV reads them" {
  text = "id,date,price,condition,notes\na,2026-01-01,1,good,\"big\nb,2026-01-01,2,good,6 ft\"\n"
  expect sales(text).map(sale => sale.id) == ["a"]
}

// One file's column is an unused one in another.
const column_names = [
  "id", "date", "price", "condition", "month", "index", "factor", "feature", "house", "rate",
  "notes", "i d", "",
]

fn first_repeat(columns: [Text]) -> Text? {
  for at, column in columns {
    if columns[..at].has(column) { return column }
  }

  none
}

test "added columns change nothing, unless one has a used column's name" (file: File, seed: u64) {
  used = file.sheet()[0]
  var rng = random.new(seed), sheet = file.sheet(), plain_header = copy used
  for _ in 0..rng.below(7) {
    (name, place) = (column_names[rng.below(column_names.size)], rng.below(sheet[0].size + 1))
    add_column(edit sheet, place, "\"{respelled(name, edit rng)}\"")
    plain_header.insert(place, name)

    if first_repeat(plain_header.filter(column => used.has(column))) is some(repeated) {
      expect mistake_in(() => { _ = file.read(typed(sheet)) })
        == "1: two columns have the same name: {repeated}"
    } else {
      expect file.read(typed(sheet)) == file.read(file.lines)
    }
  }
}

fn with_concession(cell: Str) -> Text {
  text = "id,date,price,condition,Seller  Paid\na,2026-01-01,300,good,\"{cell}\""
  found = sales(text, "seller paid") catch e { return "{e.line}: {e.message}" }
  (found[0].concession else Fraction(0)).to_fixed(3)
}

test "a concession is blank, or a plain number below the price" {
  for cell in ["", " \u{200b}", "0", "0.00"] { expect with_concession(cell) == "0.000" }
  expect with_concession(" 299.999 ") == "299.999"
  for cell in ["300", "300.00", "301"] {
    expect with_concession(cell) == "2: the seller paid \"{cell}\" isn't below the price"
  }

  for cell in ["-5", "-0", "$5", "3%", "1,0", "none"] {
    expect with_concession(cell)
      == "2: the seller paid \"{cell}\" isn't a plain number, such as 0 or 1234.5"
  }
}

fn features_mistake(rows: Str) -> Text {
  mistake_in(() => { _ = features("feature,house,rate\n{rows}", "seller paid") })
}

test "features come in name order, with their numbers as typed" {
  found = features("Rate,feature,house\n-0, Lot  SIZE ,0\n 085.50 ,Étage,02.0\n-4,age,1\n", none)
  expect found.map(feature => "{feature.name}|{feature.typed_quantity}|{feature.typed_rate}")
    == ["age|1|-4", "lot size|0|-0", "étage|02.0|085.50"]
}

test "a malformed feature is reported with its line" {
  expect features_mistake("area,-1,85")
    == `2: the house "-1" isn't a plain number, such as 0 or 1234.5`
  expect features_mistake("area,1,+85")
    == `2: the rate "+85" isn't a plain number, such as 85 or -1234.5`
  expect features_mistake(" ,1,85") == "2: the feature is blank"
  expect features_mistake("area,,85") == "2: the house is blank"
  expect features_mistake("area,1,") == "2: the rate is blank"
}

test "a feature needs a column of its own, however it's spelled" (seed: u64) {
  var rng = random.new(seed)
  for (name, ending) in [
    ("id", "its column has another use"),
    ("date", "its column has another use"),
    ("price", "its column has another use"),
    ("condition", "its column has another use"),
    ("seller paid", "it's the concession column"),
    ("lot size", "is listed twice"),
  ] {
    mistake = features_mistake("lot size,1,1\n\"{respelled(name, edit rng)}\",1,1")
    expect mistake.starts_with("3: the feature ") and mistake.ends_with(ending)
  }
}
