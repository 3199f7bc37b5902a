// Short rows and stray quotes, which could make scores go missing.
import server/scenarios { run_command, write_file }
import ../main { expect_mistake, expect_report, expect_shortlist, fives, scores, with_tool }

const runaway = "a quote in this row runs on into later lines, and may hide a row"

test "two ditto marks in a skipped column are refused" with scenarios {
  rows = "taster,dish,salt,heat,note\nAna,Soup,5,3,fine\nBen,Soup,6,4,\"\nCy,Soup,9,8,\"\n"
  expect_mistake(rows, fives, "scores:3: {runaway}", "--skip note")
}

test "two ditto marks for the taster are refused" with scenarios {
  rows = "taster,dish,salt,heat\nAna,Soup,5,5\n\",Stew,3,3\n\",Pie,4,4\n"
  expect_mistake(rows, fives, "scores:3: {runaway}")
}

test "ditto marks can't hide a target" with scenarios {
  expect_mistake(scores, "dish,salt,note\n*,5,\"\nSoup,3,\"", "targets:2: {runaway}", "--skip note")
}

test "skipped columns count among the header's separators" with scenarios {
  rows = "taster,dish,salt,note\nAna,\"Pea, ham,\nmint\",5,\n"
  expected = "Dish            Mean gap\nPea, ham, mint      0.00\n"
  expect_shortlist(rows, "dish,salt\n*,5\n", "1", expected, "--skip note")
}

test "a row's extra cells count toward its quoted cell's separators" with scenarios {
  rows = "taster,dish,salt,note,note\nAna,Soup,5,,\n,,,,\"\nCy,Soup,9,\",\n"
  expect_mistake(rows, "dish,salt\n*,5\n", "scores:3: {runaway}", "--skip note")
}

test "a row that was pasted in with semicolons is refused" with scenarios {
  rows = "round,taster,dish,salt,heat\n1,Ana,Soup,5,3\n2;Ben;Soup;9;8\n"
  expect_mistake(rows, fives, "scores:3: this row has 1 cell, but the header has 5", "--skip round")
}

test "a pasted row is reported, and not the lack of rows that it leaves" with scenarios {
  rows = "round,taster,dish,salt,heat\n1;Ana;Soup;5;3\n"
  expect_mistake(rows, fives, "scores:2: this row has 1 cell, but the header has 5", "--skip round")
}

test "a row can't leave off a skipped cell, in either file" with scenarios {
  short = "this row has 3 cells, but the header has 4"
  expect_mistake("taster,dish,salt,note\nAna,Soup,1", fives, "scores:2: {short}", "--skip note")
  expect_mistake(scores, "dish,salt,heat,note\n*,5,5", "targets:2: {short}", "--skip note")
}

test "scores that are wholly in a skipped cell of a full row stay a comment" with scenarios {
  rows = """
    Monday
    round,taster,dish,salt,heat
    1,Ana,Soup,5,3
    2;Ben;Soup;9;8,,,,
    1,Cy,Soup,6,6
    """
  expected = """
    Scale: 0 to 10
    Spokes: salt, heat

    == Group A ==

    Taster  Dishes  Shared   Bias
    Ana          1       1  -1.00
    Cy           1       1  +1.00

    Soup
    Not ranked: no rival in its group · mean gap 0.50
    Quality  Tasters   Raw  Adjusted  Target    Gap  Disagreement
    salt           2  5.50      5.50    5.00  +0.50          1.00
    heat           2  4.50      4.50    5.00  -0.50          1.00

    """
  expect_report(rows, "dish,salt,heat\n*,5,5\n", expected, "--skip round")
}

test "the first wrong row is the one that's reported, even if it's the only row" with scenarios {
  short = "this row has 1 cell, but the header has 4"
  (rows, message) = each(
    ("1;Ana;Soup;5", short),
    ("1;Ana;Soup;5\n2,Ben,Soup,11", short),
    ("1,Ana,Soup,11\n2;Ben;Soup;5", "salt is 11, which is off the scale of 0 to 10"),
  )

  expect_mistake("round,taster,dish,salt\n{rows}", fives, "scores:2: {message}", "--skip round")
}

type Column = Int where 0 <= it <= 5
type Slip = ditto(Column) | lone_ditto(Column) | semicolons | cut_after(Column)
type Slips = List<Slip?> where it.size <= 4

test "every row of scores is counted, or the file is refused" (slips: Slips) with scenarios {
  var file = "round,taster,dish,salt,note,note\n1,Ana,Soup,5,a,b\n", count = 1
  for taster, slip in slips {
    var cells: List<Text> = ["1", "t{taster}", "Soup", "5", "a", "b"]
    if slip is some(:lone_ditto(_)) { cells = List.filled(6, "") } else { count += 1 }
    if slip is some(:ditto(column) | :lone_ditto(column)) { cells[column] = "\"" }
    if slip is some(:cut_after(column)) { cells.truncate(column + 1) }
    file.add("{cells.join(if slip == :semicolons { ";" } else { "," })}\n")
  }

  with_tool(() => {
    write_file("scores", file)
    write_file("targets", "dish,salt\n*,5\n")
    result = run_command("scores targets --skip round --skip note")
    if result.stdout.lines().first_where(line => line.starts_with("salt")) is some(salt) {
      expect result.exit_code == 0 and salt.words().get(1) == "{count}"
    } else {
      expect result.exit_code == 1 and slips.any(slip => slip is not none)
    }
  })
}
