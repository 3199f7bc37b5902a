// Looks at a CSV file as it was written, with every column still in it, and cuts columns out.
//
// This works on bytes, and not through csv.Reader, since a comment may have a stray quote or may
// not be UTF-8.
import csv
import ./sheet { Problem }
import ./spelling { is_blank, key_of }

// A file and its header. With no header there's no telling its columns or the shape of its rows, so
// nothing is found wrong here, and sheet.read will refuse it.
pub type Layout { file: List<u8>, header: Header? }

// `start` is where its line begins in the file.
data Header { start: Size, separator: csv.Separator, keys: List<Text> }

pub fn Layout.of(take file: List<u8>, name_columns: [Str]) -> Layout {
  header = find_header(file, name_columns)
  Layout { file, header }
}

pub fn Layout.lacks_column(self, name: Str) -> Bool {
  @header is some(header) and not header.keys.has(key_of(name))
}

// Finds the first row whose shape could make scores go missing unnoticed.
pub fn Layout.first_misshapen_row(self) -> Problem? {
  header = try @header
  var at = first_line_start(@file)
  while at < @file.size {
    start = at
    cells = next_row(@file, edit at, header.separator)
    message: Text = if may_hide_row(cells, header) {
      "a quote in this row runs on into later lines, and may hide a row"
    } else if start > header.start and is_short(cells, header) {
      sheet.wrong_width(cells.size, header.keys.size)
    } else {
      continue
    }

    return Problem { line: 1 + @file[..start].count(byte => byte == '\n'), message }
  }

  none
}

// Two ditto marks make one quoted cell of all that's between them, which is a line break and a
// row's worth of separators. If the second is further left, some of those make the row too long
// instead.
fn may_hide_row(cells: [[u8]], header: Header) -> Bool {
  surplus = max(cells.size - header.keys.size, 0)
  cells.any(cell => {
    cell.starts_with(`"`)
      and cell.trim().any(byte => byte is '\n' | '\r')
      and cell.count(byte => byte == header.separator) + surplus >= header.keys.size - 1
  })
}

fn is_short(cells: [[u8]], header: Header) -> Bool {
  cells.size < header.keys.size and cells.any(cell => not is_blank(unquoted(cell)))
}

// Returns the file without the columns that have these names, so that nothing else ever sees what
// they hold. The other cells are passed on as they were written, each row on its own line.
pub fn Layout.without_columns(take self, names: [Text]) -> List<u8> {
  if names.is_empty() { return @file }
  header = @header else return @file
  keys = names.map(name => key_of(name))
  is_skipped = header.keys.map(key => keys.has(key))

  var kept = List<u8>(), at = first_line_start(@file)
  while at < @file.size {
    var line_breaks = 1, is_first = true
    for column, cell in next_row(@file, edit at, header.separator) {
      if is_skipped.get(column) == true {
        line_breaks += cell.count(byte => byte == '\n')
        continue
      }

      if not is_first { kept.push(header.separator) }
      kept.extend(cell)
      is_first = false
    }

    kept.grow_by(line_breaks, '\n')
  }

  kept
}

// The header is the first line that has the name columns. Rows above it are passed over, since they
// may hold a comment that's about to be cut out. sheet.find_separator looks at what's left after
// that, and so only at its first row that has anything in it.
fn find_header(file: [u8], name_columns: [Str]) -> Header? {
  var line_start = first_line_start(file)
  loop {
    for separator in sheet.separators {
      var at = line_start
      keys = next_row(file, edit at, separator).map(cell => key_of(unquoted(cell)))
      if name_columns.all(name => keys.has(name)) {
        return Header { start: line_start, separator, keys }
      }
    }

    line_start += (try file[line_start..].find('\n')) + 1
  }
}

fn first_line_start(file: [u8]) -> Size {
  byte_order_mark = "\u{feff}"
  if file.starts_with(byte_order_mark) { byte_order_mark.size } else { 0 }
}

fn unquoted(cell: [u8]) -> Text {
  inside = cell.trim().strip_prefix(`"`)?.strip_suffix(`"`) else return cell.utf8_lossy()
  inside.utf8_lossy().replace(`""`, `"`)
}

// Returns the cells of the row that starts at `at`, as they were written, and moves past it.
fn next_row(file: [u8], edit at: Size, separator: csv.Separator) -> List<[u8]> {
  var cells = List<[u8]>()
  loop {
    var end = end_of_quotes(file, at, separator) else at
    while end < file.size and file[end] != separator and file[end] != '\n' { end += 1 }
    cells.push(file[at..end])
    at = end + 1
    if file.get(end) != separator { return cells }
  }
}

// Returns none unless the cell at `start` is quoted from end to end. Any other quote is just text.
fn end_of_quotes(file: [u8], start: Size, separator: csv.Separator) -> Size? {
  if file.get(start) != '"' { return none }

  // A doubled quote closes one run of quoted text and opens the next.
  var end = start
  while file.get(end) == '"' { end += (try file[end + 1..].find('"')) + 2 }
  rest = file[end..]
  ends_cell = rest.is_empty() or rest[0] == separator or rest[0] == '\n' or rest.starts_with("\r\n")
  if ends_cell { end } else { none }
}
