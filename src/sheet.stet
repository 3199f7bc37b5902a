// Reads the kind of CSV file that holds scores: a few columns of names, and one for each quality.
import csv
import unicode
import ./scale { Points, Scale }
import ./spelling { is_blank, key_of }

pub data Problem { line: Int, message: Text, is_lack_of_rows: Bool = false }

pub fn wrong_width(row_size: Size, header_size: Size) -> Text {
  "this row has {row_size.with_noun("cell", "cells")}, but the header has {header_size}"
}

// `names` follows the name columns that were asked for, and `scores` follows the sheet's qualities.
// `label` is blank unless a column of labels was asked for.
pub data Row { line: Int, names: List<Text>, label: Text = "", scores: List<Points?> }

pub data Sheet { header_line: Int, qualities: List<Text>, rows: List<Row> }

// The positions of the columns, by what they hold.
data Columns { names: List<Size>, label: Size?, qualities: List<Size>, unnamed: List<Size> }

const missing_marks: List<Text> = ["", "-", "na", "n/a"]
pub const separators: List<csv.Separator> = [',', ';', '\t', '|']

// Whether `score` is what the cell says. Only a blank or a mark for one is missing, and a number is
// kept to the hundredth.
pub spec fn is_score_in(cell: Str, score: Points?, scale: Scale) -> Bool {
  mark = cell.lower_ascii()
  (score is none) == (cell == "" or mark == "-" or mark == "na" or mark == "n/a")
    and if score is some(points) {
      (cell.to_float() is some(value) and scale.score(value) == points)
        or (cell.replace(",", ".").to_float() is some(value) and scale.score(value) == points)
    }
}

// Whether each quality's score is the one that's under its heading.
pub spec fn is_read_from(
  row: Row,
  qualities: [Text],
  header: [Text],
  cells: [Text],
  scale: Scale,
) -> Bool {
  cells.size == header.size
    and row.scores.size == qualities.size
    and every quality, name in qualities {
      any column, heading in header {
        heading == name and is_score_in(cells[column], row.scores[quality], scale)
      }
    }
}

// Every column that isn't one of `name_columns` or `label_column` is a quality. Unlike a name, a
// label may be blank. Empty rows and columns are skipped.
pub fn read(text: Str, name_columns: [Str], scale: Scale, label_column: Text? = none) -> Sheet {
  claim if succeeds {
    every row in result.rows {
      row.names.size == name_columns.size
        and row.scores.size == result.qualities.size
        and every score in row.scores { scale.admits(score) }
        and (label_column is not none or row.label.is_empty())
    }
  }

  // The first line is the header, and each later one becomes a row, until there are no more.
  claim if succeeds {
    next_cells.calls.size == result.rows.size + 2
      and last next_cells returned none
      and next_cells.calls[0].result is some(some(headings))
      and every at, row in result.rows {
        next_cells.calls[at + 1].result is some(some(line))
          and is_read_from(row, result.qualities, headings, line, scale)
      }
  }

  var reader = csv.reader(text, find_separator(text, name_columns))
  header = next_cells(edit reader) else fail Problem { line: 1, message: "the file is empty" }
  header_line = reader.line
  columns = find_columns(header, name_columns, label_column, header_line)
  qualities = columns.qualities.map(column => header[column])

  var rows = List<Row>()
  while next_cells(edit reader) is some(cells) {
    invariant next_cells.calls.size == rows.size + 1
    invariant next_cells.calls[0].result is some(some(headings)) and headings == header
    invariant every at, row in rows {
      next_cells.calls[at + 1].result is some(some(line))
        and is_read_from(row, qualities, header, line, scale)
    }

    rows.push(read_row(cells, header, columns, scale, reader.line))
  }

  if rows.is_empty() {
    message = "there are no rows below the header"
    fail Problem { line: header_line, message, is_lack_of_rows: true }
  }

  Sheet { header_line, qualities, rows }
}

// Names may hold the other separators, so the right one is the one that sets the name columns
// apart. If none does, the file will be refused, and a guess serves to say why.
//
// Unlike layout.find_header, this doesn't search for the header. Any comments have been cut out by
// now, so the header has to be the first row that has anything in it.
fn find_separator(text: Str, name_columns: [Str]) -> csv.Separator {
  separators.first_where(separator => has_headings(text, separator, name_columns))
    else csv.guess_separator(text)
}

fn has_headings(text: Str, separator: csv.Separator, headings: [Str]) -> Bool {
  var reader = csv.reader(text, separator)
  while reader.next() catch _ { return false } {
    keys = reader.row.map(cell => key_of(cell))
    if keys.any(key => not key.is_empty()) { return headings.all(heading => keys.has(heading)) }
  }

  false
}

// Returns the next row that has anything in it, with single spaces between each cell's words.
fn next_cells(edit reader: csv.Reader) -> List<Text>? {
  while reader.next() catch e { fail Problem { line: e.line, message: "{e.kind.message()}" } } {
    cells = reader.row.map(cell => unicode.words(cell).join(" "))
    if cells.any(cell => not is_blank(cell)) { return cells }
  }

  none
}

fn find_columns(header: [Text], name_columns: [Str], label_column: Text?, line: Int) -> Columns {
  claim if succeeds {
    result.names.size == name_columns.size and (result.label is none) == (label_column is none)
  }

  keys = header.map(heading => key_of(heading))
  var columns = Columns {
    names: name_columns.map(name => find_column(keys, name, line)),
    label: label_column.map(name => find_column(keys, key_of(name), line)),
    qualities: [],
    unnamed: [],
  }

  for column, key in keys {
    if key.is_empty() {
      columns.unnamed.push(column)
    } else if keys[..column].has(key) {
      fail Problem { line, message: "two columns are called \"{header[column]}\"" }
    } else if not columns.names.has(column) and columns.label != column {
      columns.qualities.push(column)
    }
  }

  if columns.qualities.is_empty() {
    fail Problem { line, message: "there's no column for a quality, such as salt" }
  }

  columns
}

fn find_column(keys: [Text], name: Str, line: Int) -> Size {
  keys.find_where(key => key == name)
    else fail Problem { line, message: "there's no column called \"{name}\"" }
}

fn read_row(cells: [Text], header: [Text], columns: Columns, scale: Scale, line: Int) -> Row {
  claim if succeeds {
    cells.size == header.size
      and result.names == columns.names.map(column => cells[column])
      and result.label
        == (if columns.label is some(column) and not is_blank(cells[column]) {
          cells[column]
        } else {
          ""
        })
      and result.scores.size == columns.qualities.size
      and every quality, column in columns.qualities {
        is_score_in(cells[column], result.scores[quality], scale)
          and scale.admits(result.scores[quality])
      }
  }

  if cells.size != header.size {
    fail Problem { line, message: wrong_width(cells.size, header.size) }
  }

  if columns.unnamed.first_where(column => not cells[column].is_empty()) is some(column) {
    fail Problem { line, message: "\"{cells[column]}\" is in a column with no heading" }
  }

  nameless = columns.names.first_where(column => missing_marks.has(key_of(cells[column])))
  if nameless is some(column) {
    fail Problem { line, message: "the {header[column]} has no name" }
  }

  scores = columns.qualities.map(column => read_score(cells[column], header[column], scale, line))
  typed_label = columns.label.map(column => cells[column]) else ""
  label = if is_blank(typed_label) { "" } else { typed_label }
  Row { line, names: columns.names.map(column => cells[column]), label, scores }
}

// Returns none for a score that's missing.
fn read_score(cell: Str, quality: Str, scale: Scale, line: Int) -> Points? {
  claim if succeeds { is_score_in(cell, result, scale) and scale.admits(result) }

  // Neither a blank nor a number on the scale is refused.
  claim if cell == ""
      or (not cell.has(',') and cell.to_float() is some(value) and scale.score(value) is not none) {
    succeeds
  }

  if missing_marks.has(cell.lower_ascii()) { return none }

  // A comma is a decimal mark, except before three digits, where it may mean thousands.
  has_decimal_comma = cell.cut(',') is (_, some(fraction)) and fraction.size != 3
  number: Text = if has_decimal_comma { cell.replace(",", ".") } else { cell }
  value = number.to_float()
    else fail Problem { line, message: "{quality} is \"{cell}\", which isn't a number" }
  score = scale.score(value) else fail Problem {
    line,
    message: "{quality} is {cell}, which is off the scale of {scale.low} to {scale.high}",
  }

  score
}
