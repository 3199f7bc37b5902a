// Cuts columns out of a CSV file before it's read, so that nothing else ever sees what they hold.
// The other cells are passed on as they were written, to be read as strictly as ever.
import ./layout
import ./spelling { key_of }

// Whether the name is blank, or is that of one of the name columns.
pub fn is_reserved(name: Str, name_columns: [Str]) -> Bool {
  key = key_of(name)
  key.is_empty() or name_columns.has(key)
}

// Returns the names that the file has no column for. If it has no header, there's no telling, and
// it will be refused for that.
pub fn unmatched(file: [u8], name_columns: [Str], names: [Text]) -> List<Text> {
  if names.is_empty() { return [] }
  header = layout.find_header(file, name_columns) else return []
  names.filter(name => not header.keys.has(key_of(name)))
}

// Returns the file without the columns that have these names. Each row stays on its line.
pub fn without_columns(take file: List<u8>, name_columns: [Str], names: [Text]) -> List<u8> {
  if names.is_empty() { return file }
  header = layout.find_header(file, name_columns) else return file
  keys = names.map(name => key_of(name))
  is_skipped = header.keys.map(key => keys.has(key))

  var kept = List<u8>(), at = layout.first_line_start(file)
  while at < file.size {
    var line_breaks = 1, is_first = true
    for column, cell in layout.next_row(file, edit at, header.separator) {
      if is_skipped.get(column) == true {
        line_breaks += cell.count(byte => byte == '\n')
        continue
      }

      if not is_first { kept.push(header.separator) }
      kept.extend(cell)
      is_first = false
    }

    kept.grow_by(line_breaks, '\n')
  }

  kept
}
