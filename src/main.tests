// Helpers that run the real main on a simulated machine, and tests of the command as a whole. Each
// other subject has a file in end_to_end/.
import server/scenarios { CommandResult, check_all_or_nothing, read_file, run_command, write_file }

pub const scores = """
  taster,dish,salt,heat
  Ann,Soup,4,2
  Bo,Soup,6,4
  Ann,Stew,7,
  Bo,Stew,9,
  Ann,Curry,4,6
  Cy,Tart,1,0
  Cy,Tart,2,
  """

pub const fives = "dish,salt,heat\n*,5,5\n"

pub fn with_tool(scene: fn()) {
  files = [("scores", scores), ("targets", "dish,salt,heat\n*,5,5\nCurry,5,6\n")]
  scenarios.run(main, autostart: false, files: files.map(x => (x.0, x.1.bytes)), scene)
}

pub fn expect_report(rows: Str, aims: Str, expected: Str, options: Str = "") {
  with_tool(() => {
    write_file("scores", rows)
    write_file("targets", aims)
    expect run_command("scores targets {options}") == CommandResult { stdout: expected }
  })
}

// The shortlist has to follow the report that's printed without it, and leave the charts alone.
pub fn expect_shortlist(rows: Str, aims: Str, length: Str, expected: Str, options: Str = "") {
  with_tool(() => {
    write_file("scores", rows)
    write_file("targets", aims)
    usual = run_command("scores targets -o usual.svg {options}").stdout
    expect run_command("scores targets -o short.svg {options} --shortlist {length}")
      == CommandResult { stdout: "{usual}\n== Shortlist ==\n\n{expected}" }
    expect read_file("short.svg") == read_file("usual.svg")
  })
}

pub fn expect_mistake(rows: Str, aims: Str, message: Str, options: Str = "") {
  with_tool(() => {
    write_file("scores", rows)
    write_file("targets", aims)
    expect run_command("scores targets -o out.svg {options}")
      == CommandResult { exit_code: 1, stderr: "radar: {message}\n" }
    expect read_file("out.svg") is none
  })
}

test "prints the whole report" with scenarios {
  expected = """
    Scale: 0 to 10
    Spokes: salt, heat
    Shared tasters don't link these groups well enough to compare them.

    == Group A ==

    Taster  Dishes  Shared   Bias
    Ann          3       2  -1.00
    Bo           2       2  +1.00

    Curry
    No. 1 of 2 in its group · mean gap 0.50
    Quality  Tasters   Raw  Adjusted  Target    Gap  Disagreement
    salt           1  4.00      5.00    5.00   0.00             -
    heat           1  6.00      7.00    6.00  +1.00             -

    Soup
    No. 2 of 2 in its group · mean gap 1.00
    Quality  Tasters   Raw  Adjusted  Target    Gap  Disagreement
    salt           2  5.00      5.00    5.00   0.00          0.00
    heat           2  3.00      3.00    5.00  -2.00          0.00  ▼ too low

    Stew
    Not ranked: no score for 1 target quality
    Quality  Tasters   Raw  Adjusted  Target    Gap  Disagreement
    salt           2  8.00      8.00    5.00  +3.00          0.00  ▲ too high
    heat           0     -         -    5.00      -             -

    == Group B ==

    Taster  Dishes  Shared     Bias
    Cy           1       0  unknown

    Tart
    Not ranked: no rival in its group · mean gap 4.25
    Quality  Tasters   Raw  Adjusted  Target    Gap  Disagreement
    salt           1  1.50      1.50    5.00  -3.50             -
    heat           1  0.00      0.00    5.00  -5.00             -
    Repeated scores were averaged for: Cy

    """
  with_tool(() => {
    expect run_command("scores targets") == CommandResult { stdout: expected }
  })
}

test "reads the files that a spreadsheet saves, each with its own separator" with scenarios {
  rows = "\u{feff}Taster;Dish;salt;heat\r\nAna;Soup;5,5;4\r\nBen;Soup;6,25;6\r\n"
    + ";;;\r\nAna;Stew;3;n/a\r\nBen;Stew;4,5;4\r\n"
  expected = """
    Scale: 0 to 10
    Spokes: salt, heat

    == Group A ==

    Taster  Dishes  Shared   Bias
    Ana          2       2  -0.71
    Ben          2       2  +0.71

    Soup
    No. 1 of 2 in its group · mean gap 0.19
    Quality  Tasters   Raw  Adjusted  Target    Gap  Disagreement
    salt           2  5.88      5.88    5.50  +0.38          0.58
    heat           2  5.00      5.00    5.00   0.00          0.51

    Stew
    No. 2 of 2 in its group · mean gap 1.73
    Quality  Tasters   Raw  Adjusted  Target    Gap  Disagreement
    salt           2  3.75      3.75    5.50  -1.75          0.41  ▼ too low
    heat           1  4.00      3.29    5.00  -1.71             -

    """
  expect_report(rows, "Heat\tdish\tSALT\n5\t*\t5,5\n", expected)
}

test "a scale may go below 0, and an average is held at its ends" with scenarios {
  rows = """
    taster,dish,salt,heat
    Ana,Soup,-2,-1
    Ben,Soup,1,1
    Ana,Ham,3,0
    Ben,Rice,-2,0
    Ana,Pie,,
    """
  expected = """
    Scale: -3 to 3
    Spokes: salt, heat
    Shared tasters don't link these groups well enough to compare them.

    == Group A ==

    Taster  Dishes  Shared   Bias
    Ana          2       1  -1.25
    Ben          2       1  +1.25

    Soup
    No. 1 of 3 in its group · mean gap 0.25
    Quality  Tasters    Raw  Adjusted  Target    Gap  Disagreement
    salt           2  -0.50     -0.50    0.00  -0.50          0.50
    heat           2   0.00      0.00    0.00   0.00          0.50

    Ham
    No. 2 of 3 in its group · mean gap 2.12
    Quality  Tasters   Raw  Adjusted  Target    Gap  Disagreement
    salt           1  3.00      3.00    0.00  +3.00             -
    heat           1  0.00      1.25    0.00  +1.25             -

    Rice
    No. 2 of 3 in its group · mean gap 2.12
    Quality  Tasters    Raw  Adjusted  Target    Gap  Disagreement
    salt           1  -2.00     -3.00    0.00  -3.00             -
    heat           1   0.00     -1.25    0.00  -1.25             -

    == Group B ==

    Pie
    Not ranked: no score for 2 target qualities
    Quality  Tasters  Raw  Adjusted  Target  Gap  Disagreement
    salt           0    -         -    0.00    -             -
    heat           0    -         -    0.00    -             -

    """
  expect_report(rows, "dish,salt,heat\n*,0,0\n", expected, "--min -3 --max 3")
}

test "a mistake is reported with its file, and nothing is printed" with scenarios {
  with_tool(() => {
    expect run_command("scores targets --max 5") == CommandResult {
      exit_code: 1,
      stderr: "radar: scores:3: salt is 6, which is off the scale of 0 to 5\n",
    }

    expect run_command("scores scores") == CommandResult {
      exit_code: 1,
      stderr: "radar: scores:2: taster is \"Ann\", which isn't a number\n",
    }

    expect run_command("scores x")
      == CommandResult { exit_code: 2, stderr: "radar: \"x\": no such file or folder\n" }
    expect run_command("scores targets --min 10").exit_code == 2
  })
}

test "a target for a misspelled dish is a mistake in the targets" with scenarios {
  rows = "taster,dish,salt,heat\nAna,Soup,5,3\n"
  expect_mistake(rows, "{fives}Suop,4,4\n", `targets:3: the scores have no dish called "Suop"`)
}

test "saves a chart for each dish, and still prints the report" with scenarios {
  with_tool(() => {
    expect run_command("scores targets -o out.svg") == run_command("scores targets")
    svg = read_file("out.svg") else panic("the charts were saved")
    expect svg.count("class='chart'") == 4 and svg.contains(">Group B<")
  })
}

test "the charts never replace an input" with scenarios {
  with_tool(() => {
    input = each("scores", "./targets")
    before = read_file(input)
    expect run_command("scores targets -o {input}")
      == CommandResult { exit_code: 2, stderr: "radar: --out would overwrite an input\n" }
    expect read_file(input) == before
  })
}

test "charts that can't be saved are reported" with scenarios {
  with_tool(() => {
    result = run_command("scores targets -o nowhere/out.svg")
    expect result.exit_code == 3 and result.stderr.starts_with("radar: the charts weren't saved")
  })
}

test "whatever fails, the file has the old charts or the new ones" with scenarios {
  with_tool(() => {
    write_file("out.svg", "the old charts")
    check_all_or_nothing("scores targets -o out.svg")
  })
}
