import ./samples { ten }

fn refusal(text: Str) -> Text {
  _ = read(text, ["dish"], ten) catch problem { return "{problem.line}: {problem.message}" }
  "accepted"
}

test "a zero is a score, and a blank isn't" {
  blank = each("", " ", "-", "NA", "n/a")
  sheet = read("dish,salt,heat\nSoup,0,{blank}\n", ["dish"], ten)
  expect sheet.rows[0].scores == [some(0), none]
}

test "reads what a spreadsheet saves" {
  sheet = read("\u{feff}Salt; Dish ;\r\n;;\r\n6,5;\"Pea\n soup\";\r\n", ["dish"], ten)
  expect sheet.qualities == ["Salt"]
  expect sheet.rows == [Row { line: 3, names: ["Pea soup"], scores: [some(6.5)] }]
}

test "a decimal comma may have any number of digits after it but three" {
  sheet = read("dish;a;b;c\nSoup;6,5;6,25;6,2549", ["dish"], ten)
  expect sheet.rows[0].scores == [some(6.5), some(6.25), some(6.25)]
}

test "each mistake is refused with its line" {
  expect refusal("") == "1: the file is empty"
  expect refusal("dish,salt\n") == "1: there are no rows below the header"
  expect refusal("name,salt\nSoup,1") == `1: there's no column called "dish"`
  expect refusal("dish\nSoup") == "1: there's no column for a quality, such as salt"
  expect refusal("dish,salt,Salt\nSoup,1,2") == `1: two columns are called "Salt"`
  expect refusal("dish,salt\n\nSoup") == "3: this row has 1 cell, but the header has 2"
  expect refusal("dish,salt,\nSoup,1,2") == `2: "2" is in a column with no heading`
  expect refusal("dish,salt\n,1") == "2: the dish has no name"
  expect refusal("dish,salt\nSoup,lots") == `2: salt is "lots", which isn't a number`
  expect refusal("dish,salt\nSoup,\"1,000\"") == `2: salt is "1,000", which isn't a number`
  expect refusal("dish,salt\nSoup,11") == "2: salt is 11, which is off the scale of 0 to 10"
  expect refusal("dish,salt\n\"Soup,1") == "2: a quote isn't closed"
}

test "a comma in a quality's name and in a dish's doesn't hide the bars between the cells" {
  sheet = read("dish|heat, lingering\nPea, ham|8\n", ["dish"], ten)
  expect sheet.qualities == ["heat, lingering"]
  expect sheet.rows == [Row { line: 2, names: ["Pea, ham"], scores: [some(8)] }]
}

type Punctuation = comma | semicolon | tab | bar

table symbol(mark: Punctuation) -> csv.Separator {
  :comma     => ','
  :semicolon => ';'
  :tab       => '\t'
  :bar       => '|'
}

// Returns the word, and then each mark with the word again.
fn punctuated(word: Str, marks: [Punctuation]) -> Text {
  word + marks.map(mark => "{Char(symbol(mark))}{word}").join("")
}

test "a sheet reads as it was written, whatever separates its cells and whatever its names hold" (
  separator: Punctuation,
  in_quality: List<Punctuation>,
  in_dishes: [List<Punctuation>; 2],
  is_dish_first: Bool,
) {
  quality = punctuated("heat", in_quality)
  dishes = in_dishes.map(marks => punctuated("soup", marks))
  var rows: List<List<Text>> = [["Dish", quality]]
  for dish in dishes { rows.push([dish, "8"]) }
  var writer = csv.Writer.for_programs(symbol(separator))
  for row in rows {
    writer.write_row(if is_dish_first { row } else { row.reversed() })
  }

  sheet = read(writer.take_text(), ["dish"], ten)
  expect sheet.qualities == [quality.replace("\t", " ")]
  expect sheet.rows.map(row => row.names[0]) == dishes.map(dish => dish.replace("\t", " "))
  expect sheet.rows.all(row => row.scores == [some(8)])
}

test "a column of labels isn't a quality, and may have blanks" {
  sheet = read("Batch  No,dish,salt\n12,Soup,1\n,Soup,2\n", ["dish"], ten, " batch no")
  expect sheet.qualities == ["salt"]
  expect sheet.rows.map(row => row.label) == ["12", ""]
  expect read("dish,batch,salt,Batch\nSoup,1,2,3", ["dish"], ten, "batch") fails Problem {
    line: 1,
    message: `two columns are called "Batch"`,
    ..,
  }
}

test "a name is refused just when it would be missing as a score, and a label never is" {
  cell = each("", " ", "-", "--", "n", "N") + each("", "/") + each("", " ", "a", "A", "an")
  is_missing = (read("dish,salt\nSoup,{cell}", ["dish"], ten).rows[0].scores[0] is none) catch _ {
    false
  }

  (row, column) =
    each(("{cell},Soup,,1", "taster"), ("Ana,{cell},,1", "dish"), ("Ana,Soup,{cell},1", "trial"))
  text = "taster,dish,trial,salt\n{row}"
  outcome = ("{read(text, ["taster", "dish"], ten, "trial").rows.size} row") catch problem {
    problem.message
  }

  expect outcome
    == if is_missing and column != "trial" { "the {column} has no name" } else { "1 row" }
}

test "invisible characters don't make a name, or tell two headings apart" {
  expect refusal("dish,salt\n{each("\u{200b} \u{feff}", "N\u{ad}A")},1")
    == "2: the dish has no name"
  expect refusal("dish,salt,\u{200b}\nSoup,1,2") == `2: "2" is in a column with no heading`
  expect refusal("dish,salt,salt\u{200e}\nSoup,1,2") == "1: two columns are called \"salt\u{200e}\""
}
