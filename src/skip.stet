// Cuts columns out of a CSV file before it's read, so that nothing else ever sees what they hold.
//
// This works on bytes, and not through csv.Reader, since a comment may have a stray quote or may
// not be UTF-8. The other cells are passed on as they were written, to be read as strictly as ever.
import csv
import ./sheet { key_of }

data Header { separator: csv.Separator, keys: List<Text> }

// Whether the name is blank, or is that of one of the name columns.
pub fn is_reserved(name: Str, name_columns: [Str]) -> Bool {
  key = key_of(name)
  key.is_empty() or name_columns.has(key)
}

// Returns the names that the file has no column for. If it has no header, there's no telling, and
// it will be refused for that.
pub fn unmatched(file: [u8], name_columns: [Str], names: [Text]) -> List<Text> {
  if names.is_empty() { return [] }
  header = find_header(file, name_columns) else return []
  names.filter(name => not header.keys.has(key_of(name)))
}

// Returns the file without the columns that have these names. Each row stays on its line.
pub fn without_columns(take file: List<u8>, name_columns: [Str], names: [Text]) -> List<u8> {
  if names.is_empty() { return file }
  header = find_header(file, name_columns) else return file
  keys = names.map(name => key_of(name))
  is_skipped = header.keys.map(key => keys.has(key))

  var kept = List<u8>(), at = first_line_start(file)
  while at < file.size {
    var line_breaks = 1, is_first = true
    for column, cell in next_row(file, edit at, header.separator) {
      if is_skipped.get(column) == true {
        line_breaks += cell.count(byte => byte == '\n')
        continue
      }

      if not is_first { kept.push(header.separator) }
      kept.extend(cell)
      is_first = false
    }

    kept.grow_by(line_breaks, '\n')
  }

  kept
}

// The header is the first line that has the name columns. It needn't be the first with anything in
// it, since there may be a comment above it.
fn find_header(file: [u8], name_columns: [Str]) -> Header? {
  var line_start = first_line_start(file)
  loop {
    for separator in sheet.separators {
      var at = line_start
      keys = next_row(file, edit at, separator).map(cell => key_of(unquoted(cell)))
      if name_columns.all(name => keys.has(name)) { return Header { separator, keys } }
    }

    line_start += (try file[line_start..].find('\n')) + 1
  }
}

fn first_line_start(file: [u8]) -> Size {
  byte_order_mark = "\u{feff}"
  if file.starts_with(byte_order_mark) { byte_order_mark.size } else { 0 }
}

fn unquoted(cell: [u8]) -> Text {
  inside = cell.trim().strip_prefix(`"`)?.strip_suffix(`"`) else return cell.utf8_lossy()
  inside.utf8_lossy().replace(`""`, `"`)
}

// Returns the cells of the row that starts at `at`, as they were written, and moves past it.
fn next_row(file: [u8], edit at: Size, separator: csv.Separator) -> List<[u8]> {
  var cells = List<[u8]>()
  loop {
    var end = end_of_quotes(file, at, separator) else at
    while end < file.size and file[end] != separator and file[end] != '\n' { end += 1 }
    cells.push(file[at..end])
    at = end + 1
    if file.get(end) != separator { return cells }
  }
}

// Returns none unless the cell at `start` is quoted from end to end. Any other quote is just text.
fn end_of_quotes(file: [u8], start: Size, separator: csv.Separator) -> Size? {
  if file.get(start) != '"' { return none }

  // A doubled quote closes one run of quoted text and opens the next.
  var end = start
  while file.get(end) == '"' { end += (try file[end + 1..].find('"')) + 2 }
  rest = file[end..]
  ends_cell = rest.is_empty() or rest[0] == separator or rest[0] == '\n' or rest.starts_with("\r\n")
  if ends_cell { end } else { none }
}
