// Reads CSV as the office's spreadsheets save it.
import csv
import ./blocks

// `line` is where the row begins.
pub data Row { line: Int, cells: List<Text> }

pub data Mistake { line: Int, message: Text }

pub fn Row.mistake(self, message: Str) -> Mistake { Mistake { line: @line, message } }

// Passes on each row below the header. It has a cell for each of the columns.
pub fn each_row(file: [u8], columns: [Text], handle: fn(Row) fails Mistake) {
  text = blocks.text_of(file.strip_prefix("\u{feff}") else file)

  // Only blank rows can come before the header, so the first separator is the header's.
  has_semicolons = text.bytes.first_where(byte => byte is ',' | ';') == ';'
  var reader = csv.reader(text, if has_semicolons { ';' } else { ',' })
  header = next_row(edit reader) else Row { line: 1, cells: [] }
  if header.cells != columns {
    fail header.mistake("the header has to be {columns.join(",")}")
  }

  while next_row(edit reader) is some(row) {
    if row.cells.size != columns.size { fail row.mistake("a row has to have {columns.size} cells") }
    handle(row)
  }
}

// A spreadsheet saves a blank row as its separators.
fn next_row(edit reader: csv.Reader) -> Row? {
  loop {
    has_row = reader.next() catch e { fail Mistake { line: e.line, message: "{e.kind.message()}" } }
    if not has_row { return none }
    if not reader.row.all(cell => cell.is_blank()) {
      return Row { line: reader.line, cells: reader.row }
    }
  }
}
