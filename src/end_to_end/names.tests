// Which spellings are one name, and which names are refused or made safe.
import random
import server/scenarios { run_command, write_file }
import ../main { expect_mistake, expect_report, fives, with_tool }

test "a name can't send control characters to the terminal" with scenarios {
  with_tool(() => {
    write_file("scores", "taster,dish,s\u{1b}[2J\nA\u{1b}[2J,B\u{1b}[2J,1\nA\u{1b}[2J,B\u{1b}[2J,1")
    write_file("targets", "dish,s\u{1b}[2J\n*,1")
    result = run_command("scores targets")
    expect result.exit_code == 0 and not result.stdout.contains("\u{1b}")
  })
}

test "unsigned cards are refused, and so link nobody" with scenarios {
  rows = """
    taster,dish,salt,heat
    Ana,Soup,5,5
    Ben,Soup,5,4
    Cy,Stew,5,5
    Di,Stew,5,4
    NA,Soup,2,2
    NA,Stew,8,8
    """
  expect_mistake(rows, fives, "scores:6: the taster has no name")
}

test "a curly apostrophe or an invisible character makes no second name" with scenarios {
  rows = """
    taster,dish,salt,heat,note
    Ana,Shepherd's pie,5,4,"rich, warm
    a bit dry"
    Ben,Shepherd’s pie,6,6,
    Ana,Soup,3,3,
    Ben\u{200e},Soup\u{200b},4,5,
    """
  expected = """
    Scale: 0 to 10
    Spokes: salt, heat

    == Group A ==

    Taster  Dishes  Shared   Bias
    Ana          2       2  -0.75
    Ben          2       2  +0.75

    Shepherd's pie
    No. 1 of 2 in its group · mean gap 0.25
    Quality  Tasters   Raw  Adjusted  Target    Gap  Disagreement
    salt           2  5.50      5.50    5.00  +0.50          0.41  ▲ too high
    heat           2  5.00      5.00    5.00   0.00          0.41

    Soup
    No. 2 of 2 in its group · mean gap 0.75
    Quality  Tasters   Raw  Adjusted  Target    Gap  Disagreement
    salt           2  3.50      3.50    3.00  +0.50          0.41  ▲ too high
    heat           2  4.00      4.00    3.00  +1.00          0.41  ▲ too high

    """
  expect_report(rows, "dish,salt,heat\n*,3,3\nShepherd’s pie,5,5\n", expected, "--skip note")
}

const invisibles = "\u{ad}\u{200b}\u{200c}\u{200d}\u{200e}\u{200f}\u{202a}\u{202b}\u{202c}\u{202d}"
  + "\u{202e}\u{2060}\u{2061}\u{2062}\u{2063}\u{2064}\u{2065}\u{2066}\u{2067}\u{2068}\u{2069}\u{feff}"

// Drops each < and >. Given a seed, it also retypes what's between them so that it looks the same.
fn retyped(text: Str, seed: u32?) -> Text {
  var out = "", is_inside = false, rng = random.new(seed else 0)
  for letter in text.chars {
    if is_inside and rng.below(3) == 0 {
      out.push_char(rng.choice(invisibles.char_list()) else panic("there are some"))
    }

    match letter {
      '<' => is_inside = seed is not none
      '>' => is_inside = false
      '’' if is_inside => out.add(["'", "‘", "’"][rng.below(3)])
      '”' if is_inside => out.add(["“", "”"][rng.below(2)])
      else => out.push_char(letter)
    }
  }

  out
}

test "a name matches wherever it's used, however it's retyped" (seed: u32) with scenarios {
  rows = """
    <taster>,<dish>,<cook’s try>,salt,”pep’s”,<cook’s note>
    D’Arcy,Zoë’s pie,"6"" tin",7,3,dry
    <D’Arcy>,<Zoë’s pie>,Jo’s,4,4,
    Ben,<Zoe\u{308}’s pie>,<6” tin>,8,5,
    < Ben >,<Zoë’s  pie>,<Jo’s>,6,5,
    <Ben>,Soup,< >,2,2,
    <D’Arcy>,<Soup>,,3,1,
    < >,< >,< >,,,
    """
  aims = "<dish>,<salt>,<”pep’s”>,<cook’s note>\n<Zoë’s pie>,5,4,\n<*>,3,3,\n"
  options = `--trials "<cook’s try>" --control "<Jo’s>" --skip "<cook’s note>"`
  with_tool(() => {
    results = [none, some(seed)].map(way => {
      write_file("scores", retyped(rows, way))
      write_file("targets", retyped(aims, way))
      run_command("scores targets {retyped(options, way)}")
    })

    expect results[1] == results[0]
    expect results[0].stdout.count(" of 3 in its group") == 3
  })
}
