// Finds rows that were run together by ditto marks. To CSV, a lone quote opens a cell that lasts
// until the next one, and all that's between them is lost in that cell.
import ./names

pub fn may_have_joined_rows(row: [Text]) -> Bool {
  row.any(cell => has_line_break(cell) and not names.is_blank(cell) and begins_like_ditto(cell))
    or (row.any(cell => has_line_break(cell) and names.is_blank(cell)) and hides_a_row(row))
}

fn has_line_break(cell: Str) -> Bool { cell.has('\n') or cell.has('\r') }

// After a lone quote and any spaces comes the end of the cell that it was meant to fill.
fn begins_like_ditto(cell: Str) -> Bool {
  for c in cell.chars {
    if c is ',' | '\n' | '\r' { return true }
    if not names.is_blank_char(c) { return false }
  }

  false
}

// A mark that ends one line and a mark that starts the next leave only a blank cell. The row that
// they make is too wide to be read, unless further marks hide a whole row's commas.
fn hides_a_row(row: [Text]) -> Bool {
  row.sum(cell => if begins_like_ditto(cell) { cell.count(",") } else { 0 }) >= row.size - 1
}
