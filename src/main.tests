// These tests run the real main on a simulated machine.
import random
import server/scenarios { CommandResult, check_all_or_nothing, read_file, run_command, write_file }

pub const scores = """
  taster,dish,salt,heat
  Ann,Soup,4,2
  Bo,Soup,6,4
  Ann,Stew,7,
  Bo,Stew,9,
  Ann,Curry,4,6
  Cy,Tart,1,0
  Cy,Tart,2,
  """

pub const fives = "dish,salt,heat\n*,5,5\n"

pub fn with_tool(scene: fn()) {
  files = [("scores", scores), ("targets", "dish,salt,heat\n*,5,5\nCurry,5,6\n")]
  scenarios.run(main, autostart: false, files: files.map(x => (x.0, x.1.bytes)), scene)
}

pub fn expect_report(rows: Str, aims: Str, expected: Str, options: Str = "") {
  with_tool(() => {
    write_file("scores", rows)
    write_file("targets", aims)
    expect run_command("scores targets {options}") == CommandResult { stdout: expected }
  })
}

// The shortlist has to follow the report that's printed without it, and leave the charts alone.
pub fn expect_shortlist(rows: Str, aims: Str, length: Str, expected: Str, options: Str = "") {
  with_tool(() => {
    write_file("scores", rows)
    write_file("targets", aims)
    usual = run_command("scores targets -o usual.svg {options}").stdout
    expect run_command("scores targets -o short.svg {options} --shortlist {length}")
      == CommandResult { stdout: "{usual}\n== Shortlist ==\n\n{expected}" }
    expect read_file("short.svg") == read_file("usual.svg")
  })
}

pub fn expect_mistake(rows: Str, aims: Str, message: Str, options: Str = "") {
  with_tool(() => {
    write_file("scores", rows)
    write_file("targets", aims)
    expect run_command("scores targets -o out.svg {options}")
      == CommandResult { exit_code: 1, stderr: "radar: {message}\n" }
    expect read_file("out.svg") is none
  })
}

test "prints the whole report" with scenarios {
  expected = """
    Scale: 0 to 10
    Spokes: salt, heat
    Shared tasters don't link these groups well enough to compare them.

    == Group A ==

    Taster  Dishes  Shared   Bias
    Ann          3       2  -1.00
    Bo           2       2  +1.00

    Curry
    No. 1 of 2 in its group · mean gap 0.50
    Quality  Tasters   Raw  Adjusted  Target    Gap  Disagreement
    salt           1  4.00      5.00    5.00   0.00             -
    heat           1  6.00      7.00    6.00  +1.00             -

    Soup
    No. 2 of 2 in its group · mean gap 1.00
    Quality  Tasters   Raw  Adjusted  Target    Gap  Disagreement
    salt           2  5.00      5.00    5.00   0.00          0.00
    heat           2  3.00      3.00    5.00  -2.00          0.00  ▼ too low

    Stew
    Not ranked: no score for 1 target quality
    Quality  Tasters   Raw  Adjusted  Target    Gap  Disagreement
    salt           2  8.00      8.00    5.00  +3.00          0.00  ▲ too high
    heat           0     -         -    5.00      -             -

    == Group B ==

    Taster  Dishes  Shared     Bias
    Cy           1       0  unknown

    Tart
    Not ranked: no rival in its group · mean gap 4.25
    Quality  Tasters   Raw  Adjusted  Target    Gap  Disagreement
    salt           1  1.50      1.50    5.00  -3.50             -
    heat           1  0.00      0.00    5.00  -5.00             -
    Repeated scores were averaged for: Cy

    """
  with_tool(() => {
    expect run_command("scores targets") == CommandResult { stdout: expected }
  })
}

test "a mistake is reported with its file, and nothing is printed" with scenarios {
  with_tool(() => {
    expect run_command("scores targets --max 5") == CommandResult {
      exit_code: 1,
      stderr: "radar: scores:3: salt is 6, which is off the scale of 0 to 5\n",
    }

    expect run_command("scores scores") == CommandResult {
      exit_code: 1,
      stderr: "radar: scores:2: taster is \"Ann\", which isn't a number\n",
    }

    expect run_command("scores x")
      == CommandResult { exit_code: 2, stderr: "radar: \"x\": no such file or folder\n" }
    expect run_command("scores targets --min 10").exit_code == 2
  })
}

test "a name can't send control characters to the terminal" with scenarios {
  with_tool(() => {
    write_file("scores", "taster,dish,s\u{1b}[2J\nA\u{1b}[2J,B\u{1b}[2J,1\nA\u{1b}[2J,B\u{1b}[2J,1")
    write_file("targets", "dish,s\u{1b}[2J\n*,1")
    result = run_command("scores targets")
    expect result.exit_code == 0 and not result.stdout.contains("\u{1b}")
  })
}

test "saves a chart for each dish, and still prints the report" with scenarios {
  with_tool(() => {
    expect run_command("scores targets -o out.svg") == run_command("scores targets")
    svg = read_file("out.svg") else panic("the charts were saved")
    expect svg.count("class='chart'") == 4 and svg.contains(">Group B<")
  })
}

test "the charts never replace an input" with scenarios {
  with_tool(() => {
    input = each("scores", "./targets")
    before = read_file(input)
    expect run_command("scores targets -o {input}")
      == CommandResult { exit_code: 2, stderr: "radar: --out would overwrite an input\n" }
    expect read_file(input) == before
  })
}

test "charts that can't be saved are reported" with scenarios {
  with_tool(() => {
    result = run_command("scores targets -o nowhere/out.svg")
    expect result.exit_code == 3 and result.stderr.starts_with("radar: the charts weren't saved")
  })
}

test "whatever fails, the file has the old charts or the new ones" with scenarios {
  with_tool(() => {
    write_file("out.svg", "the old charts")
    check_all_or_nothing("scores targets -o out.svg")
  })
}

test "unsigned cards are refused, and so link nobody" with scenarios {
  rows = """
    taster,dish,salt,heat
    Ana,Soup,5,5
    Ben,Soup,5,4
    Cy,Stew,5,5
    Di,Stew,5,4
    NA,Soup,2,2
    NA,Stew,8,8
    """
  expect_mistake(rows, fives, "scores:6: the taster has no name")
}

test "a curly apostrophe or an invisible character makes no second name" with scenarios {
  rows = """
    taster,dish,salt,heat,note
    Ana,Shepherd's pie,5,4,"rich, warm
    a bit dry"
    Ben,Shepherd’s pie,6,6,
    Ana,Soup,3,3,
    Ben\u{200e},Soup\u{200b},4,5,
    """
  expected = """
    Scale: 0 to 10
    Spokes: salt, heat

    == Group A ==

    Taster  Dishes  Shared   Bias
    Ana          2       2  -0.75
    Ben          2       2  +0.75

    Shepherd's pie
    No. 1 of 2 in its group · mean gap 0.25
    Quality  Tasters   Raw  Adjusted  Target    Gap  Disagreement
    salt           2  5.50      5.50    5.00  +0.50          0.41  ▲ too high
    heat           2  5.00      5.00    5.00   0.00          0.41

    Soup
    No. 2 of 2 in its group · mean gap 0.75
    Quality  Tasters   Raw  Adjusted  Target    Gap  Disagreement
    salt           2  3.50      3.50    3.00  +0.50          0.41  ▲ too high
    heat           2  4.00      4.00    3.00  +1.00          0.41  ▲ too high

    """
  expect_report(rows, "dish,salt,heat\n*,3,3\nShepherd’s pie,5,5\n", expected, "--skip note")
}

const invisibles = "\u{ad}\u{200b}\u{200c}\u{200d}\u{200e}\u{200f}\u{202a}\u{202b}\u{202c}\u{202d}"
  + "\u{202e}\u{2060}\u{2061}\u{2062}\u{2063}\u{2064}\u{2065}\u{2066}\u{2067}\u{2068}\u{2069}\u{feff}"

// Drops each < and >. Given a seed, it also retypes what's between them so that it looks the same.
fn retyped(text: Str, seed: u32?) -> Text {
  var out = "", is_inside = false, rng = random.new(seed else 0)
  for letter in text.chars {
    if is_inside and rng.below(3) == 0 {
      out.push_char(rng.choice(invisibles.char_list()) else panic("there are some"))
    }

    match letter {
      '<' => is_inside = seed is not none
      '>' => is_inside = false
      '’' if is_inside => out.add(["'", "‘", "’"][rng.below(3)])
      '”' if is_inside => out.add(["“", "”"][rng.below(2)])
      else => out.push_char(letter)
    }
  }

  out
}

test "a name matches wherever it's used, however it's retyped" (seed: u32) with scenarios {
  rows = """
    <taster>,<dish>,<cook’s try>,salt,”pep’s”,<cook’s note>
    D’Arcy,Zoë’s pie,"6"" tin",7,3,dry
    <D’Arcy>,<Zoë’s pie>,Jo’s,4,4,
    Ben,<Zoe\u{308}’s pie>,<6” tin>,8,5,
    < Ben >,<Zoë’s  pie>,<Jo’s>,6,5,
    <Ben>,Soup,< >,2,2,
    <D’Arcy>,<Soup>,,3,1,
    < >,< >,< >,,,
    """
  aims = "<dish>,<salt>,<”pep’s”>,<cook’s note>\n<Zoë’s pie>,5,4,\n<*>,3,3,\n"
  options = `--trials "<cook’s try>" --control "<Jo’s>" --skip "<cook’s note>"`
  with_tool(() => {
    results = [none, some(seed)].map(way => {
      write_file("scores", retyped(rows, way))
      write_file("targets", retyped(aims, way))
      run_command("scores targets {retyped(options, way)}")
    })

    expect results[1] == results[0]
    expect results[0].stdout.count(" of 3 in its group") == 3
  })
}
