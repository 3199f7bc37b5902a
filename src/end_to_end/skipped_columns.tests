// Columns that --skip leaves out.
import server/scenarios { CommandResult, read_file, run_command, write_file }
import ../main { expect_report, fives, scores, with_tool }

test "skipped columns aren't qualities, in either file" with scenarios {
  rows = """
    Round,taster,dish,salt,My  Comments
    1,Ana,Soup,3,"flat, thin"
    1,Ben,Soup,7,
    ,,,,lunch break
    12,Ana,Stew,4,good
    12,Ben,Stew,7,
    12,Ana,Slaw,3,
    """
  expected = """
    Scale: 0 to 10
    Spokes: salt

    == Group A ==

    Taster  Dishes  Shared   Bias
    Ana          3       2  -1.75
    Ben          2       2  +1.75

    Soup
    No. 1 of 3 in its group · mean gap 0.00
    Quality  Tasters   Raw  Adjusted  Target   Gap  Disagreement
    salt           2  5.00      5.00    5.00  0.00          0.50

    Slaw
    No. 2 of 3 in its group · mean gap 0.25
    Quality  Tasters   Raw  Adjusted  Target    Gap  Disagreement
    salt           1  3.00      4.75    5.00  -0.25             -

    Stew
    No. 3 of 3 in its group · mean gap 0.50
    Quality  Tasters   Raw  Adjusted  Target    Gap  Disagreement
    salt           2  5.50      5.50    5.00  +0.50          0.50

    """
  expect_report(
    rows,
    "dish,round,salt,why\n*,1,5,house style\n",
    expected,
    "--skip ROUND --skip 'my comments' --skip why",
  )
}

test "a skipped column changes neither the report nor the charts" with scenarios {
  with_tool(() => {
    plain = run_command("scores targets -o plain.svg")
    rows = scores.lines()
    filling: List<u8> = each(concat(["3"]), concat([`6" bowl`]), [0xe9])
    write_file(
      "scores",
      concat(["note,{rows[0]}\n"]) + rows[1..].flat_map(row => concat([filling, ",{row}\n"])),
    )
    expect run_command("scores targets -o noted.svg --skip note --skip Note") == plain
    expect read_file("noted.svg") == read_file("plain.svg")
  })
}

test "a name that can't be skipped is refused, and nothing is printed or saved" with scenarios {
  (name, reason) = each(
    ("rnd", "neither file has such a column"),
    ("Taster", "the name can't be blank, taster or dish"),
    (" DISH ", "the name can't be blank, taster or dish"),
    ("", "the name can't be blank, taster or dish"),
    (" ", "the name can't be blank, taster or dish"),
  )

  with_tool(() => {
    // The second round would be refused as a score, if that were looked at first.
    write_file("scores", "taster,dish,round,salt\nAna,Soup,1,3\nBen,Soup,{each("1", "two")},7\n")
    write_file("targets", "dish,salt\n*,5\n")
    expect run_command("scores targets -o out.svg --skip '{name}'")
      == CommandResult { exit_code: 2, stderr: "radar: --skip \"{name}\": {reason}\n" }
    expect read_file("out.svg") is none
  })
}

test "a misspelled name is reported, and not the comments that it leaves in" with scenarios {
  with_tool(() => {
    write_file("scores", "taster,dish,salt,heat,note\nAna,Soup,5,3,fine\n")
    write_file("targets", fives)
    expect run_command("scores targets --skip notes") == CommandResult {
      exit_code: 2,
      stderr: "radar: --skip \"notes\": neither file has such a column\n",
    }
  })
}

test "a file's own mistakes are reported as they would be without its skipped columns"
    with scenarios {
  with_tool(() => {
    write_file("scores", "taster,dish,round,salt\nAna,Soup,1,11\n")
    expect run_command("scores missing {each("", "--skip round")}") == CommandResult {
      exit_code: 1,
      stderr: "radar: scores:2: salt is 11, which is off the scale of 0 to 10\n",
    }

    write_file("scores", "")
    expect run_command("scores targets --skip round")
      == CommandResult { exit_code: 1, stderr: "radar: scores:1: the file is empty\n" }

    write_file("scores", concat(["taster,dish,round,salt\nZo", [0xeb], ",Soup,1,1\n"]))
    expect run_command("scores targets {each("", "--skip round")}")
      == CommandResult { exit_code: 2, stderr: "radar: \"scores\": it isn't UTF-8 text\n" }
  })
}
