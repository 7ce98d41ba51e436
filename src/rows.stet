// What the input files share: CSV rows, and the names that appear in them.
import csv

// A mistake in one of the input files.
pub data Mistake { message: Text }

// File systems allow no longer name.
const max_name_bytes = 255

fn is_one_name(text: Str) -> Bool {
  1 <= text.size <= max_name_bytes
    and text != "."
    and text != ".."
    and text.char_list().all(c => c != '/' and not c.is_unsafe_to_print())
}

// The name of a shot or a tape. Names that start with a dot are left for the worker's own folders.
pub type Name = Text
  where is_one_name(it) and not it.starts_with("."), "must be a name with no slash or leading dot"

// Where a file goes inside its shot's folder, such as bg/forest.tga.
pub type FilePath = Text
  where it.split('/').all(is_one_name), "must be a relative path such as bg/forest.tga"

// Passes each row that isn't empty to `accept`, and adds the line's number to any mistake that it
// finds.
pub fn each_row<Row: csv.Csv + Owned>(text: Str, accept: fn(Row) fails Mistake) fails Mistake {
  cleared = with_empty_rows_blank(text)
  var reader = csv.named_reader(cleared else text, ',') catch e { fail Mistake { message: "{e}" } }
  for column in csv.column_names<Row>() {
    if not reader.names.has(column) {
      fail Mistake { message: "line 1: there's no column called {column}" }
    }
  }

  while reader.next() catch e { fail Mistake { message: "{e}" } } {
    row = reader.decode<Row>() catch e { fail Mistake { message: "{e}" } }
    accept(row) catch e { fail Mistake { message: "line {reader.line}: {e.message}" } }
  }
}

// The text with a blank line for each row after the header whose cells are all empty, or none if it
// has no such row. A named reader skips a blank line, but can't get past a row of the wrong width.
fn with_empty_rows_blank(text: Str) -> Text? {
  var reader = csv.reader(text, ','), is_header = true, empty_lines = List<Size>()

  // Anything that isn't CSV is left for the named reader to report.
  while reader.next() catch _ { false } {
    if not is_header and reader.row.all(cell => cell.is_empty()) { empty_lines.push(reader.line) }
    is_header = false
  }

  if empty_lines.is_empty() { return none }
  var lines = text.split('\n').list()
  for line in empty_lines { lines[line - 1] = "" }
  lines.join("\n")
}
