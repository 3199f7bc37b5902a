// Splits a CSV file into rows and cells as they were written, with every column still in it.
//
// This works on bytes, and not through csv.Reader, since a comment may have a stray quote or may
// not be UTF-8.
import csv
import ./sheet

pub data Header { separator: csv.Separator, keys: List<Text> }

// The header is the first line that has the name columns. It needn't be the first with anything in
// it, since there may be a comment above it.
pub fn find_header(file: [u8], name_columns: [Str]) -> Header? {
  var line_start = first_line_start(file)
  loop {
    for separator in sheet.separators {
      var at = line_start
      keys = next_row(file, edit at, separator).map(cell => sheet.key_of(unquoted(cell)))
      if name_columns.all(name => keys.has(name)) { return Header { separator, keys } }
    }

    line_start += (try file[line_start..].find('\n')) + 1
  }
}

pub fn first_line_start(file: [u8]) -> Size {
  byte_order_mark = "\u{feff}"
  if file.starts_with(byte_order_mark) { byte_order_mark.size } else { 0 }
}

fn unquoted(cell: [u8]) -> Text {
  inside = cell.trim().strip_prefix(`"`)?.strip_suffix(`"`) else return cell.utf8_lossy()
  inside.utf8_lossy().replace(`""`, `"`)
}

// Returns the cells of the row that starts at `at`, as they were written, and moves past it.
pub fn next_row(file: [u8], edit at: Size, separator: csv.Separator) -> List<[u8]> {
  var cells = List<[u8]>()
  loop {
    var end = end_of_quotes(file, at, separator) else at
    while end < file.size and file[end] != separator and file[end] != '\n' { end += 1 }
    cells.push(file[at..end])
    at = end + 1
    if file.get(end) != separator { return cells }
  }
}

// Returns none unless the cell at `start` is quoted from end to end. Any other quote is just text.
fn end_of_quotes(file: [u8], start: Size, separator: csv.Separator) -> Size? {
  if file.get(start) != '"' { return none }

  // A doubled quote closes one run of quoted text and opens the next.
  var end = start
  while file.get(end) == '"' { end += (try file[end + 1..].find('"')) + 2 }
  rest = file[end..]
  ends_cell = rest.is_empty() or rest[0] == separator or rest[0] == '\n' or rest.starts_with("\r\n")
  if ends_cell { end } else { none }
}
