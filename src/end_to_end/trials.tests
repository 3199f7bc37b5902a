// Trials and their controls, with --trials and --control.
import server/scenarios { CommandResult, read_file, run_command, write_file }
import ../main { expect_report, with_tool }

const soups = """
  taster,dish,trial,salt,heat
  Ana,Soup,v1,7,3
  Ben,Soup,v1,8,5
  Cy,Soup,v1,8,4
  Ana,Soup,v2,4,4
  Ben,Soup,v2,6,5
  Ben,Soup,v3,8,8
  Cy,Soup,v3,7,7
  Ana,Stew,v1,5,6
  Cy,Stew,v1,5,7
  """

const soup_targets = "dish,salt,heat\nSoup,5,4\n*,5,7\n"

test "each trial is compared with its dish's first" with scenarios {
  expected = """
    Scale: 0 to 10
    Spokes: salt, heat

    == Group A ==

    Taster  Dishes  Shared   Bias
    Ana          3       3  -0.73
    Ben          3       3  +0.77
    Cy           3       3  -0.03

    Soup (v2)
    No. 1 of 4 in its group · mean gap 0.25
    Quality  Tasters   Raw  Adjusted  Target    Gap  Disagreement
    salt           2  5.00      4.98    5.00  -0.02          0.42
    heat           2  4.50      4.48    4.00  +0.48          0.40  ▲ too high

    Stew (v1)
    No. 1 of 4 in its group · mean gap 0.25
    Quality  Tasters   Raw  Adjusted  Target    Gap  Disagreement
    salt           2  5.00      5.38    5.00  +0.38          0.55
    heat           2  6.50      6.88    7.00  -0.12          0.28

    Soup (v1)
    No. 3 of 4 in its group · mean gap 1.34
    Quality  Tasters   Raw  Adjusted  Target    Gap  Disagreement
    salt           3  7.67      7.67    5.00  +2.67          0.45  ▲ too high
    heat           3  4.00      4.00    4.00   0.00          0.28

    Soup (v3)
    No. 4 of 4 in its group · mean gap 2.63
    Quality  Tasters   Raw  Adjusted  Target    Gap  Disagreement
    salt           2  7.50      7.13    5.00  +2.13          0.42  ▲ too high
    heat           2  7.50      7.13    4.00  +3.13          0.28  ▲ too high

    == Trials ==

    Soup (v2) against Soup (v1)
    Better
    Quality  Control  n  Trial  n  Target  Change  Margin
    salt        7.67  3   4.98  2    5.00   -2.69    0.62  ▼ less, closer
    heat        4.00  3   4.48  2    4.00   +0.48    0.49

    Soup (v3) against Soup (v1)
    Worse
    Quality  Control  n  Trial  n  Target  Change  Margin
    salt        7.67  3   7.13  2    5.00   -0.54    0.62
    heat        4.00  3   7.13  2    4.00   +3.13    0.40  ▲ more, further

    """
  expect_report(soups, soup_targets, expected, "--trials trial")
}

test "--control picks the control, for the dishes that have its label" with scenarios {
  rows = """
    Batch No,taster,dish,note,salt
    2,Ana,Stew,,3
    New,Ben,Soup,good,6
    ,Ana,Stew,,5
    In use,Ana,Soup,,7
    NEW,Ana,Soup,,4
    in  USE,Ben,Soup,briny,9
    2,Ben,Stew,,4
    ,Ben,Stew,,6
    new,Ana,Soup,,5
    """
  expected = """
    Scale: 0 to 10
    Spokes: salt

    == Group A ==

    Taster  Dishes  Shared   Bias
    Ana          4       4  -0.69
    Ben          4       4  +0.69

    Soup (New)
    No. 1 of 4 in its group · mean gap 0.25
    Quality  Tasters   Raw  Adjusted  Target    Gap  Disagreement
    salt           2  5.25      5.25    5.00  +0.25          0.34
    Repeated scores were averaged for: Ana

    Stew
    No. 2 of 4 in its group · mean gap 0.50
    Quality  Tasters   Raw  Adjusted  Target    Gap  Disagreement
    salt           2  5.50      5.50    5.00  +0.50          0.34  ▲ too high

    Stew (2)
    No. 3 of 4 in its group · mean gap 1.50
    Quality  Tasters   Raw  Adjusted  Target    Gap  Disagreement
    salt           2  3.50      3.50    5.00  -1.50          0.34  ▼ too low

    Soup (In use)
    No. 4 of 4 in its group · mean gap 3.00
    Quality  Tasters   Raw  Adjusted  Target    Gap  Disagreement
    salt           2  8.00      8.00    5.00  +3.00          0.51  ▲ too high

    == Trials ==

    Stew against Stew (2)
    Better
    Quality  Control  n  Trial  n  Target  Change  Margin
    salt        3.50  2   5.50  2    5.00   +2.00    0.48  ▲ more, closer

    Soup (New) against Soup (In use)
    Better
    Quality  Control  n  Trial  n  Target  Change  Margin
    salt        8.00  2   5.25  2    5.00   -2.75    0.61  ▼ less, closer

    """
  expect_report(
    rows,
    "dish,salt\n*,5\n",
    expected,
    "--trials 'batch  no' --control 'IN USE' --skip note",
  )
}

test "a trial has just the numbers that it would have as a dish of its own" with scenarios {
  with_tool(() => {
    var renamed = "taster,dish,salt,heat\n"
    for row in soups.lines()[1..] {
      [taster, dish, label, salt, heat] = row.split(',').list() else panic("it has five cells")
      renamed.add("{taster},{dish} ({label}),{salt},{heat}\n")
    }

    write_file("scores", renamed)
    write_file("targets", "dish,salt,heat\n*,5,4\nStew (v1),5,7\n")
    apart = run_command("scores targets").stdout

    write_file("scores", soups)
    write_file("targets", soup_targets)
    together = run_command("scores targets --trials trial {each("", "--control v3")}").stdout
    expect together.starts_with("{apart}\n== Trials ==\n")
  })
}

test "the spokes are in one order for the dishes and for their trials" with scenarios {
  rows = """
    taster,dish,trial,salt,acid,heat,umami,zest
    Ana,Ramen,v1,8,2,5,8,1
    Ben,Ramen,v1,9,3,7,9,3
    Ana,Ramen,v2,6,3,6,7,2
    Ben,Ramen,v2,7,5,7,8,3
    Ana,Slaw,,3,8,1,1,7
    Ben,Slaw,,4,9,3,3,8
    Ana,Laksa,,3,4,8,5,6
    Ben,Laksa,,5,5,9,6,8
    """
  expected = """
    Scale: 0 to 10
    Spokes: salt, acid, zest, heat, umami

    == Group A ==

    Taster  Dishes  Shared   Bias
    Ana          4       4  -0.68
    Ben          4       4  +0.68

    Ramen (v2)
    No. 1 of 4 in its group · mean gap 0.38
    Quality  Tasters   Raw  Adjusted  Target    Gap  Disagreement
    salt           2  6.50      6.50    6.00  +0.50          0.32  ▲ too high
    acid           2  4.00      4.00    4.00   0.00          0.47
    zest           2  2.50      2.50       -      -          0.38
    heat           2  6.50      6.50    6.00  +0.50          0.38  ▲ too high
    umami          2  7.50      7.50    8.00  -0.50          0.32  ▼ too low

    Ramen (v1)
    No. 2 of 4 in its group · mean gap 1.12
    Quality  Tasters   Raw  Adjusted  Target    Gap  Disagreement
    salt           2  8.50      8.50    6.00  +2.50          0.32  ▲ too high
    acid           2  2.50      2.50    4.00  -1.50          0.32  ▼ too low
    zest           2  2.00      2.00       -      -          0.47
    heat           2  6.00      6.00    6.00   0.00          0.47
    umami          2  8.50      8.50    8.00  +0.50          0.32  ▲ too high

    Laksa
    No. 3 of 4 in its group · mean gap 1.38
    Quality  Tasters   Raw  Adjusted  Target    Gap  Disagreement
    salt           2  4.00      4.00    5.00  -1.00          0.47  ▼ too low
    acid           2  4.50      4.50    5.00  -0.50          0.32  ▼ too low
    zest           2  7.00      7.00       -      -          0.47
    heat           2  8.50      8.50    5.00  +3.50          0.38  ▲ too high
    umami          2  5.50      5.50    5.00  +0.50          0.32  ▲ too high

    Slaw
    No. 4 of 4 in its group · mean gap 2.75
    Quality  Tasters   Raw  Adjusted  Target    Gap  Disagreement
    salt           2  3.50      3.50    5.00  -1.50          0.32  ▼ too low
    acid           2  8.50      8.50    5.00  +3.50          0.32  ▲ too high
    zest           2  7.50      7.50       -      -          0.38
    heat           2  2.00      2.00    5.00  -3.00          0.47  ▼ too low
    umami          2  2.00      2.00    5.00  -3.00          0.47  ▼ too low

    == Trials ==

    Ramen (v2) against Ramen (v1)
    Better
    Quality  Control  n  Trial  n  Target  Change  Margin
    salt        8.50  2   6.50  2    6.00   -2.00    0.45  ▼ less, closer
    acid        2.50  2   4.00  2    4.00   +1.50    0.57  ▲ more, closer
    zest        2.00  2   2.50  2       -   +0.50    0.60
    heat        6.00  2   6.50  2    6.00   +0.50    0.60
    umami       8.50  2   7.50  2    8.00   -1.00    0.45  ▼ less

    """
  expect_report(
    rows,
    "dish,salt,acid,heat,umami\n*,5,5,5,5\nRamen,6,4,6,8\n",
    expected,
    "--trials trial",
  )
}

test "an overshoot is no gain, and a gain with a larger mean gap is mixed" with scenarios {
  rows = """
    taster,dish,trial,salt,acid,heat
    Ana,Soup,a,2,4,4
    Ben,Soup,a,4,6,5
    Ana,Soup,b,6,4,4
    Ben,Soup,b,7,6,6
    Ana,Soup,c,4,1,4
    Ben,Soup,c,6,2,6
    Ana,Soup,d,2.5,3.65,3.5
    Ben,Soup,d,4.5,5.65,4.5
    Ana,Stew,a,3,4,4
    Ben,Stew,a,5,6,6
    Ana,Stew,b,3.38,4,4
    Ben,Stew,b,5.38,6,6
    """
  expected = """
    Scale: 0 to 10
    Spokes: salt, acid, heat

    == Group A ==

    Taster  Dishes  Shared   Bias
    Ana          6       6  -0.89
    Ben          6       6  +0.89

    Stew (b)
    No. 1 of 6 in its group · mean gap 0.21
    Quality  Tasters   Raw  Adjusted  Target    Gap  Disagreement
    salt           2  4.38      4.38    5.00  -0.62          0.27  ▼ too low
    acid           2  5.00      5.00    5.00   0.00          0.27
    heat           2  5.00      5.00    5.00   0.00          0.35

    Stew (a)
    No. 2 of 6 in its group · mean gap 0.33
    Quality  Tasters   Raw  Adjusted  Target    Gap  Disagreement
    salt           2  4.00      4.00    5.00  -1.00          0.27  ▼ too low
    acid           2  5.00      5.00    5.00   0.00          0.27
    heat           2  5.00      5.00    5.00   0.00          0.35

    Soup (b)
    No. 3 of 6 in its group · mean gap 0.50
    Quality  Tasters   Raw  Adjusted  Target    Gap  Disagreement
    salt           2  6.50      6.50    5.00  +1.50          0.57  ▲ too high
    acid           2  5.00      5.00    5.00   0.00          0.27
    heat           2  5.00      5.00    5.00   0.00          0.35

    Soup (a)
    No. 4 of 6 in its group · mean gap 0.83
    Quality  Tasters   Raw  Adjusted  Target    Gap  Disagreement
    salt           2  3.00      3.00    5.00  -2.00          0.27  ▼ too low
    acid           2  5.00      5.00    5.00   0.00          0.27
    heat           2  4.50      4.50    5.00  -0.50          0.57

    Soup (d)
    No. 5 of 6 in its group · mean gap 0.95
    Quality  Tasters   Raw  Adjusted  Target    Gap  Disagreement
    salt           2  3.50      3.50    5.00  -1.50          0.27  ▼ too low
    acid           2  4.65      4.65    5.00  -0.35          0.27  ▼ too low
    heat           2  4.00      4.00    5.00  -1.00          0.57  ▼ too low

    Soup (c)
    No. 6 of 6 in its group · mean gap 1.17
    Quality  Tasters   Raw  Adjusted  Target    Gap  Disagreement
    salt           2  5.00      5.00    5.00   0.00          0.27
    acid           2  1.50      1.50    5.00  -3.50          0.57  ▼ too low
    heat           2  5.00      5.00    5.00   0.00          0.35

    == Trials ==

    Soup (b) against Soup (a)
    No clear gain or loss
    Quality  Control  n  Trial  n  Target  Change  Margin
    salt        3.00  2   6.50  2    5.00   +3.50    0.63  ▲ more
    acid        5.00  2   5.00  2    5.00    0.00    0.38
    heat        4.50  2   5.00  2    5.00   +0.50    0.67

    Soup (c) against Soup (a)
    Mixed
    Quality  Control  n  Trial  n  Target  Change  Margin
    salt        3.00  2   5.00  2    5.00   +2.00    0.38  ▲ more, closer
    acid        5.00  2   1.50  2    5.00   -3.50    0.63  ▼ less, further
    heat        4.50  2   5.00  2    5.00   +0.50    0.67

    Soup (d) against Soup (a)
    Mixed
    Quality  Control  n  Trial  n  Target  Change  Margin
    salt        3.00  2   3.50  2    5.00   +0.50    0.38  ▲ more, closer
    acid        5.00  2   4.65  2    5.00   -0.35    0.38
    heat        4.50  2   4.00  2    5.00   -0.50    0.81

    Stew (b) against Stew (a)
    No clear gain or loss
    Quality  Control  n  Trial  n  Target  Change  Margin
    salt        4.00  2   4.38  2    5.00   +0.38    0.38
    acid        5.00  2   5.00  2    5.00    0.00    0.38
    heat        5.00  2   5.00  2    5.00    0.00    0.49

    """
  expect_report(rows, "dish,salt,acid,heat\n*,5,5,5\n", expected, "--trials trial")
}

test "there's no verdict without a target, or with too few scores for one" with scenarios {
  rows = """
    taster,dish,trial,salt,acid,heat
    Ana,Soup,1,7,4,3
    Ben,Soup,1,9,5,5
    Ana,Soup,2,4,,4
    Ben,Soup,2,6,,
    Ana,Rice,1,2,1,2
    Ben,Rice,1,3,3,3
    Ana,Rice,2,5,1,2
    Ben,Rice,2,7,2,4
    """
  expected = """
    Scale: 0 to 10
    Spokes: salt, acid, heat

    == Group A ==

    Taster  Dishes  Shared   Bias
    Ana          4       4  -0.80
    Ben          4       4  +0.80

    Soup (1)
    Not ranked: no rival in its group · mean gap 1.17
    Quality  Tasters   Raw  Adjusted  Target    Gap  Disagreement
    salt           2  8.00      8.00    5.00  +3.00          0.34  ▲ too high
    acid           2  4.50      4.50    5.00  -0.50          0.45  ▼ too low
    heat           2  4.00      4.00    4.00   0.00          0.35

    Soup (2)
    Not ranked: no score for 1 target quality
    Quality  Tasters   Raw  Adjusted  Target    Gap  Disagreement
    salt           2  5.00      5.00    5.00   0.00          0.34
    acid           0     -         -    5.00      -             -
    heat           1  4.00      4.80    4.00  +0.80             -

    Rice (1)
    Not ranked: it has no target
    Quality  Tasters   Raw  Adjusted  Target  Gap  Disagreement
    salt           2  2.50      2.50       -    -          0.45
    acid           2  2.00      2.00       -    -          0.40
    heat           2  2.50      2.50       -    -          0.45

    Rice (2)
    Not ranked: it has no target
    Quality  Tasters   Raw  Adjusted  Target  Gap  Disagreement
    salt           2  6.00      6.00       -    -          0.34
    acid           2  1.50      1.50       -    -          0.45
    heat           2  3.00      3.00       -    -          0.35

    == Trials ==

    Soup (2) against Soup (1)
    No verdict: too few scores for acid, heat
    Quality  Control  n  Trial  n  Target  Change  Margin
    salt        8.00  2   5.00  2    5.00   -3.00    0.48  ▼ less, closer
    acid        4.50  2      -  0    5.00       -       -
    heat        4.00  2   4.80  1    4.00   +0.80       -

    Rice (2) against Rice (1)
    No verdict: it has no target
    Quality  Control  n  Trial  n  Target  Change  Margin
    salt        2.50  2   6.00  2       -   +3.50    0.56  ▲ more
    acid        2.00  2   1.50  2       -   -0.50    0.60
    heat        2.50  2   3.00  2       -   +0.50    0.57

    """
  expect_report(rows, "dish,salt,acid,heat\nSoup,5,5,4\n", expected, "--trials trial")
}

test "trials aren't compared across groups, or on a spoke with unlinked tasters" with scenarios {
  rows = """
    taster,dish,trial,salt,acid,heat
    Ana,Soup,v1,7,3,0
    Ben,Soup,v1,8,5,0
    Ana,Soup,v2,4,,
    Ben,Soup,v2,6,,
    Cy,Soup,v2,,7,3
    Dev,Soup,v2,,8,5
    Cy,Soup,v3,5,4,0
    Dev,Soup,v3,6,6,0
    """
  expected = """
    Scale: 0 to 10
    Spokes: salt, acid, heat
    Shared tasters don't link these groups well enough to compare them.

    == Group A ==

    Taster  Dishes  Shared   Bias
    Ana          2       2  -0.83
    Ben          2       2  +0.83
    Cy           1       1  -0.75
    Dev          1       1  +0.75

    Soup (v2)
    No. 1 of 2 in its group · mean gap 0.00
    Quality  Tasters   Raw  Adjusted  Target   Gap  Disagreement
    salt           2  5.00      5.00    5.00  0.00          0.46
    acid           2  7.50      7.50       -     -          0.41
    heat           2  4.00      4.00       -     -          0.41

    Soup (v1)
    No. 2 of 2 in its group · mean gap 2.50
    Quality  Tasters   Raw  Adjusted  Target    Gap  Disagreement
    salt           2  7.50      7.50    5.00  +2.50          0.58  ▲ too high
    acid           2  4.00      4.00       -      -          0.29
    heat           2  0.00      0.00       -      -          0.00

    == Group B ==

    Taster  Dishes  Shared   Bias
    Cy           1       1  -0.75
    Dev          1       1  +0.75

    Soup (v3)
    Not ranked: no rival in its group · mean gap 0.50
    Quality  Tasters   Raw  Adjusted  Target    Gap  Disagreement
    salt           2  5.50      5.50    5.00  +0.50          0.41  ▲ too high
    acid           2  5.00      5.00       -      -          0.41
    heat           2  0.00      0.00       -      -          0.00

    == Trials ==

    Soup (v2) against Soup (v1)
    Better
    Quality  Control  n  Trial  n  Target  Change  Margin
    salt        7.50  2   5.00  2    5.00   -2.50    0.74  ▼ less, closer
    acid        4.00  2   7.50  2       -       -       -
    heat        0.00  2   4.00  2       -   +4.00    0.41  ▲ more

    Soup (v3) against Soup (v1)
    Not compared: they're in different groups

    """
  expect_report(rows, "dish,salt\nSoup,5\n", expected, "--trials trial")
}

test "a wrong option about trials is refused, and nothing is printed or saved" with scenarios {
  (options, message) = each(
    ("--trials version", `--trials "version": the scores have no such column`),
    ("--trials ' '", `--trials " ": the name can't be blank, taster or dish`),
    ("--trials ''", `--trials "": the name can't be blank, taster or dish`),
    ("--trials Taster", `--trials "Taster": the name can't be blank, taster or dish`),
    ("--trials DISH", `--trials "DISH": the name can't be blank, taster or dish`),
    ("--trials Trial --skip ' TRIAL'", `--trials "Trial": that column is skipped`),
    ("--trials trial --control v9", `--control "v9": no trial has that label`),
    ("--trials trial --control ''", `--control "": no trial has that label`),
    ("--control v1", `--control "v1": it needs --trials`),
  )

  with_tool(() => {
    write_file("scores", soups)
    write_file("targets", soup_targets)
    expect run_command("scores targets -o out.svg {options}")
      == CommandResult { exit_code: 2, stderr: "radar: {message}\n" }
    expect read_file("out.svg") is none
  })
}

test "two trials with one name, or no header, are mistakes in the file" with scenarios {
  with_tool(() => {
    write_file("scores", "taster,dish,trial,salt\nAna,Soup (2),,1\nAna,Soup,2,1\n")
    clash = `dish "Soup (2)" and trial "2" of "Soup" would both be called "Soup (2)"`
    expect run_command("scores targets --trials trial")
      == CommandResult { exit_code: 1, stderr: "radar: scores:3: {clash}\n" }

    write_file("scores", "")
    expect run_command("scores targets --trials trial")
      == CommandResult { exit_code: 1, stderr: "radar: scores:1: the file is empty\n" }
  })
}

test "a label or a quality can't send control characters to the terminal" with scenarios {
  with_tool(() => {
    write_file("scores", "taster,dish,trial,s\u{1b}[2J\nA,B,\u{1b}[2J,1\nA,B,,1")
    write_file("targets", "dish,s\u{1b}[2J\n*,1")
    result = run_command("scores targets --trials trial")
    expect result.stdout.contains("too few scores") and not result.stdout.contains("\u{1b}")
  })
}
