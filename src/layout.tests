fn outcome(file: [u8]) -> Text {
  first_mistake(file, ["dish"]).map(problem => "{problem.line}: {problem.message}") else "sound"
}

const runaway = "a quote in this row runs on into later lines, and may hide a row"

test "a short row is a mistake if it has anything in it" {
  row: List<u8> = each(concat(["Soup,1"]), concat([",tea"]), concat([`,"`]), [',', 0xe9])
  expect outcome(concat(["\u{feff}dish,salt,note\r\nStew,2,\"two\nlines\"\r\n\r\n", row]))
    == "5: this row has 2 cells, but the header has 3"
}

test "a row may be short if it's empty, or above the header" {
  expect outcome("Monday\nnote,dish,salt\n{each("", ",", " \u{a0}", `"",`, "\r")}\n,Soup,1")
    == "sound"
}

test "a quoted cell is a mistake just when it has a line break and the header's separators" {
  mark = "{Char(each(sheet.separators))}"
  (count, line_break, ending) = (each(0..=3), each("", "\n", "\r\n", "\r"), each("", "\n", "\r\n"))
  var row: List<Text> = ["Soup", "1", "fine"]
  row[each(0..3)] = "\"{",;\t|".replace(mark, "")}\"\"{line_break}{mark.repeat(count)}\""
  expect outcome("dish{mark}salt{mark}note\n{row.join(mark)}{ending}")
    == if count >= 2 and line_break != "" { "2: {runaway}" } else { "sound" }
}

test "a quote can't run on in the header or above it, either" {
  expect outcome(each("\"a,\nb,\"\nnote,dish,salt", "dish,salt,\"\nSoup,1,\"")) == "1: {runaway}"
}

test "ditto marks in different columns can't hide a row" {
  expect outcome("dish,salt,a,b\n,,,\"\nSoup,1,\",") == "2: {runaway}"
  expect outcome("dish,salt,a,b\n,,\",\nSoup,1,,\"") == "2: {runaway}"
}
