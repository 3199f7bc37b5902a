// The list that --shortlist adds to the report.
import server/scenarios { CommandResult, read_file, run_command }
import ../main { expect_shortlist, with_tool }

test "the report ends with the dishes that came closest to their targets" with scenarios {
  rows = """
    taster,dish,salt,heat
    Ana,Stew,7,6
    Ben,Stew,9,7
    Ana,Pea and ham soup,4,4
    Ben,Pea and ham soup,6,5
    Ben,Laksa,6,9
    Cy,Laksa,5,7
    Ana,Tart,2,3
    Cy,Tart,3,4
    """
  expected = """
    Dish              Mean gap
    Pea and ham soup      0.25
    Laksa                 0.37

    """
  expect_shortlist(rows, "dish,salt,heat\n*,5,4\nLaksa,5,7\n", "2", expected)
}

test "a dish that ties with the last on the shortlist is listed too" with scenarios {
  rows = """
    taster,dish,salt
    Ana,Tart,3
    Ben,Tart,5
    Ana,Stew,7
    Ben,Stew,9
    Ana,Rice,5
    Ben,Rice,7
    Ana,Soup,4
    Ben,Soup,6
    """
  expected = """
    Dish  Mean gap
    Soup      0.00
    Tart      1.00
    Rice      1.00

    """
  expect_shortlist(rows, "dish,salt\n*,5\n", "2", expected)
}

test "a tie within the shortlist doesn't make it longer" with scenarios {
  rows = """
    taster,dish,salt
    Ana,Stew,7
    Ben,Stew,9
    Ana,Tart,3
    Ben,Tart,5
    Ana,Rice,5
    Ben,Rice,7
    """
  expected = """
    Dish  Mean gap
    Tart      1.00
    Rice      1.00

    """
  expect_shortlist(rows, "dish,salt\n*,5\n", "2", expected)
}

test "a dish with no mean gap is left off the shortlist" with scenarios {
  rows = """
    taster,dish,salt,heat
    Ana,Rice,4,1
    Ben,Rice,6,2
    Ana,Soup,4,
    Ben,Soup,6,
    Ana,Stew,7,6
    Ben,Stew,8,8
    """
  expected = """
    Dish  Mean gap
    Stew      2.75

    """
  expect_shortlist(rows, "dish,salt,heat\nSoup,5,4\nStew,5,4\n", "5", expected)
}

test "the shortlist says so if no dish has a mean gap" with scenarios {
  rows = """
    taster,dish,salt,heat
    Ana,Soup,4,
    Ben,Soup,6,
    """
  expected = """
    No dish has a mean gap.

    """
  expect_shortlist(rows, "dish,salt,heat\n*,5,4\n", "1", expected)
}

test "each trial is a dish on the shortlist, which follows the trials" with scenarios {
  rows = """
    taster,dish,trial,salt
    Ana,Soup,v1,7
    Ben,Soup,v1,9
    Ana,Soup,v2,4
    Ben,Soup,v2,5
    Ana,Soup,v3,4
    Ben,Soup,v3,6
    Ana,Stew,,3
    Ben,Stew,,4
    """
  expected = """
    Dish       Mean gap
    Soup (v3)      0.00
    Soup (v2)      0.50
    Stew           1.50

    """
  expect_shortlist(rows, "dish,salt\n*,5\n", "3", expected, "--trials trial")
}

test "groups are never ranked against each other on the shortlist" with scenarios {
  rows = """
    taster,dish,salt,heat
    Ana,Stew,9,
    Ana,Soup,8,
    Ben,Flan,,3
    Cy,Tart,5,
    Cy,Rice,6,
    """
  expected = """
    Shared tasters don't link these groups well enough to compare them.

    Group A
    Dish  Mean gap
    Soup      3.00

    Group C
    Dish  Mean gap
    Tart      0.00

    """
  expect_shortlist(rows, "dish,salt\n*,5\n", "1", expected)
}

test "the only group with a mean gap needs no heading on the shortlist" with scenarios {
  rows = "taster,dish,salt\nAna,Stew,9\nCy,Rice,6\nCy,Tart,5\n"
  expect_shortlist(rows, "dish,salt\nTart,5\n", "2", "Dish  Mean gap\nTart      0.00\n")
}

test "a shortlist may be of any length" with scenarios {
  rows = "taster,dish,salt\nCy,Rice,6\nCy,Tart,5\n"
  length = each("+2", "02", "4294967296", "99999999999999999999999")
  expected = "Dish  Mean gap\nTart      0.00\nRice      1.00\n"
  expect_shortlist(rows, "dish,salt\n*,5\n", length, expected)
}

test "a name on the shortlist can't send control characters to the terminal" with scenarios {
  rows = "taster,dish,salt\nCy,\u{1b}[2J,5\n"
  expect_shortlist(rows, "dish,salt\n*,5\n", "1", "Dish  Mean gap\n\u{fffd}[2J      0.00\n")
}

test "a wrong length for the shortlist is refused, and nothing is printed or saved" with scenarios {
  length = each("0", "two", "-1", "+0", "1.5", "2.0", "1e3", "", " 2", "+", "++2")
  with_tool(() => {
    expect run_command("{each("scores", "missing")} targets -o out.svg --shortlist '{length}'")
      == CommandResult {
        exit_code: 2,
        stderr: "radar: --shortlist \"{length}\": it has to be a whole number, 1 or more\n",
      }

    expect read_file("out.svg") is none
  })
}

test "a shortlist with no length is refused" with scenarios {
  with_tool(() => {
    result = run_command("scores targets -o out.svg --shortlist")
    expect result.exit_code == 2 and result.stdout == "" and result.stderr.contains("--shortlist")
    expect read_file("out.svg") is none
  })
}
