import ./samples { ten }
import ./sheet { Sheet }

fn shape_of(file: [u8]) -> Text {
  misshapen = Layout.of(file, ["dish"]).first_misshapen_row()
  misshapen.map(problem => "{problem.line}: {problem.message}") else "sound"
}

const runaway = "a quote in this row runs on into later lines, and may hide a row"

test "a short row is a mistake if it has anything in it" {
  row: List<u8> = each(concat(["Soup,1"]), concat([",tea"]), concat([`,"`]), [',', 0xe9])
  expect shape_of(concat(["\u{feff}dish,salt,note\r\nStew,2,\"two\nlines\"\r\n\r\n", row]))
    == "5: this row has 2 cells, but the header has 3"
}

test "a row may be short if it's empty, or above the header" {
  expect shape_of("Monday\nnote,dish,salt\n{each("", ",", " \u{a0}", `"",`, "\r")}\n,Soup,1")
    == "sound"
}

test "a quoted cell is a mistake just when it has a line break and the header's separators" {
  mark = "{Char(each(sheet.separators))}"
  (count, line_break, ending) = (each(0..=3), each("", "\n", "\r\n", "\r"), each("", "\n", "\r\n"))
  var row: List<Text> = ["Soup", "1", "fine"]
  row[each(0..3)] = "\"{",;\t|".replace(mark, "")}\"\"{line_break}{mark.repeat(count)}\""
  expect shape_of("dish{mark}salt{mark}note\n{row.join(mark)}{ending}")
    == if count >= 2 and line_break != "" { "2: {runaway}" } else { "sound" }
}

test "a quote can't run on in the header or above it, either" {
  expect shape_of(each("\"a,\nb,\"\nnote,dish,salt", "dish,salt,\"\nSoup,1,\"")) == "1: {runaway}"
}

test "ditto marks in different columns can't hide a row" {
  expect shape_of("dish,salt,a,b\n,,,\"\nSoup,1,\",") == "2: {runaway}"
  expect shape_of("dish,salt,a,b\n,,\",\nSoup,1,,\"") == "2: {runaway}"
}

fn sheet_without(file: [u8], names: [Text]) -> Sheet {
  text =
    Layout.of(file, ["dish"]).without_columns(names).into_text() else panic("the rest is UTF-8")
  sheet.read(text, ["dish"], ten)
}

// Lists each row's line, dish and scores, or else says what's wrong.
fn outcome(file: [u8], names: [Text] = ["note"]) -> Text {
  found = sheet_without(file, names) catch problem { return "{problem.line}: {problem.message}" }
  rows = found.rows.map(row => "{row.line} {row.names[0]} {row.scores.filter_map(score => score)}")
  rows.join("; ")
}

test "every column of that name goes, whatever its case, spacing and quotes" {
  file =
    "\u{feff}\"My \"\"x\"\"\";dish; MY  \"X\" ;salt;\"my\n\"\"x\"\"\"\r\na;Pea, ham;b;6,5;c\r\n"
  expect outcome(file, [" my\t\"x\""]) == "3 Pea, ham [6.50]"
}

test "a row with nothing but a comment is empty, even above the header" {
  expect outcome("Monday\nnote|dish|salt\nlunch||\n|Soup|1\ntea||") == "4 Soup [1.00]"
}

test "a comment may have stray quotes, or not be UTF-8" {
  comment: List<u8> =
    each(concat([`6" bowl`]), concat([`"Good" soup`]), concat([`"no end`]), [0xe9])
  expect outcome(concat(["dish,note,salt\nSoup,", comment, ",1\n\"Pea, ham\",,2\n"]))
    == "2 Soup [1.00]; 3 Pea, ham [2.00]"
}

test "a row that lacks a cell is still short without its skipped ones" {
  expect outcome("dish,note,salt\nSoup,1") == "2: this row has 1 cell, but the header has 2"
}

test "a mistake in another column is still refused, with its own line" {
  top = "dish,salt,note\nSoup,1,\"two\nlines\"\n"
  expect outcome(top + "Stew,11,") == "4: salt is 11, which is off the scale of 0 to 10"
  expect outcome(top + "Stew,1,flat, thin") == "4: this row has 3 cells, but the header has 2"
  expect outcome(top + "\"Stew,1,") == "4: a quote isn't closed"
  expect outcome("dish,note\nSoup,1") == "1: there's no column for a quality, such as salt"
  expect outcome("name,salt,note\nSoup,1,") == `1: there's no column called "dish"`
}

table Piece  | text: Str {
  word       | "é"
  digit      | "7"
  comma      | ","
  semicolon  | ";"
  tab        | "\t"
  bar        | "|"
  quote      | "\""
  line_feed  | "\n"
  car_return | "\r"
}

fn joined(pieces: [Piece]) -> Text { pieces.map(piece => piece.text).join("") }

// A row with no dish has nothing but its comments.
data Line { dish: List<Piece>?, comments: [List<Piece>; 2] }

test "a sheet reads the same with skipped columns as without, whatever they hold" (
  lines: List<Line>,
  positions: [u8; 2],
  choice: u8,
  is_crlf: Bool,
) {
  var rows: List<List<Text>> = [["dish", "salt"], ["Stew", "1"]]
  var comments: List<List<Text>> = [["Note", "note"], ["", ""]]
  for line in lines {
    rows.push(if line.dish is some(name) { ["Soup{joined(name)}", "2"] } else { ["", ""] })
    comments.push(line.comments.map(pieces => joined(pieces)))
  }

  separator = sheet.separators[choice % 4]
  var plain = csv.Writer.for_programs(separator)
  var noted = csv.Writer.for_programs(separator, if is_crlf { :crlf } else { :lf })
  for at, row in rows {
    plain.write_row(row)
    var longer = copy row
    for which, position in positions {
      longer.insert(Int(position) % (longer.size + 1), comments[at][which])
    }

    noted.write_row(longer)
  }

  expected = sheet.read(plain.take_text(), ["dish"], ten)
  found = sheet_without(noted.take_text(), ["note"])
  expect found.qualities == expected.qualities
  expect found.rows.map(row => (row.names, row.scores))
    == expected.rows.map(row => (row.names, row.scores))
}

test "the other columns are passed on as they were written, even if they aren't sound CSV" (
  pieces: List<Piece>,
) {
  file = "dish,salt\n{joined(pieces)}\n"
  expect Layout.of(file.bytes, ["dish"]).without_columns(["note"]) == file.bytes
}
