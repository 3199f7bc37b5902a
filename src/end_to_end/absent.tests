// Qualities that every taster gave the lowest score.
import server/scenarios
import ../main { expect_report }

test "a tart with no heat shares first place" with scenarios {
  rows = """
    taster,dish,salt,acid,heat
    Ana,Laksa,3,3,2
    Ben,Laksa,3,4,2
    Cy,Laksa,7,7,6
    Dev,Laksa,7,8,6
    Ana,Tart,3,3,0
    Ben,Tart,3,4,0
    """
  expected = """
    Scale: 0 to 10
    Spokes: salt, acid, heat

    == Group A ==

    Taster  Dishes  Shared   Bias
    Ana          2       2  -2.20
    Ben          2       2  -1.80
    Cy           1       1  +1.83
    Dev          1       1  +2.17

    Laksa
    No. 1 of 2 in its group · mean gap 0.17
    Quality  Tasters   Raw  Adjusted  Target    Gap  Disagreement
    salt           4  5.00      5.00    5.00   0.00          0.27
    acid           4  5.50      5.50    5.00  +0.50          0.45  ▲ too high
    heat           4  4.00      4.00    4.00   0.00          0.25

    Tart
    No. 1 of 2 in its group · mean gap 0.17
    Quality  Tasters   Raw  Adjusted  Target    Gap  Disagreement
    salt           2  3.00      5.00    5.00   0.00          0.33
    acid           2  3.50      5.50    5.00  +0.50          0.50
    heat           2  0.00      0.00    0.00   0.00          0.00

    """
  expect_report(rows, "dish,salt,acid,heat\nLaksa,5,5,4\nTart,5,5,0\n", expected)
}

test "a column of zeros leaves the biases alone" with scenarios {
  rows = """
    taster,dish,salt,acid,heat
    Ana,Flan,3,3,0
    Ben,Flan,3,4,0
    Cy,Flan,7,7,0
    Dev,Flan,7,8,0
    Ana,Tart,3,3,0
    Ben,Tart,4,3,0
    """
  expected = """
    Scale: 0 to 10
    Spokes: salt, acid, heat

    == Group A ==

    Taster  Dishes  Shared   Bias
    Ana          2       2  -2.25
    Ben          2       2  -1.75
    Cy           1       1  +1.75
    Dev          1       1  +2.25

    Flan
    No. 1 of 2 in its group · mean gap 0.17
    Quality  Tasters   Raw  Adjusted  Target    Gap  Disagreement
    salt           4  5.00      5.00    5.00   0.00          0.39
    acid           4  5.50      5.50    5.00  +0.50          0.39  ▲ too high
    heat           4  0.00      0.00    0.00   0.00          0.00

    Tart
    No. 1 of 2 in its group · mean gap 0.17
    Quality  Tasters   Raw  Adjusted  Target    Gap  Disagreement
    salt           2  3.50      5.50    5.00  +0.50          0.45  ▲ too high
    acid           2  3.00      5.00    5.00   0.00          0.45
    heat           2  0.00      0.00    0.00   0.00          0.00

    """
  expect_report(rows, "dish,salt,acid,heat\n*,5,5,0\n", expected)
}

test "an absent quality can be too low, and a blank is still missing" with scenarios {
  rows = """
    taster,dish,salt,heat
    Ana,Laksa,4,5
    Ben,Laksa,6,8
    Cy,Laksa,8,8
    Ana,Soup,3,0
    Ben,Soup,6,
    Cy,Soup,7,0
    Ana,Rice,2,0
    Ben,Rice,4,
    Ana,Slaw,4,
    Cy,Slaw,7,
    """
  expected = """
    Scale: 0 to 10
    Spokes: salt, heat

    == Group A ==

    Taster  Dishes  Shared   Bias
    Ana          4       4  -1.96
    Ben          3       3  +0.48
    Cy           3       3  +1.48

    Soup
    No. 1 of 3 in its group · mean gap 0.66
    Quality  Tasters   Raw  Adjusted  Target    Gap  Disagreement
    salt           3  5.33      5.33    5.00  +0.33          0.45
    heat           2  0.00      0.00    1.00  -1.00          0.00  ▼ too low

    Rice
    No. 2 of 3 in its group · mean gap 1.13
    Quality  Tasters   Raw  Adjusted  Target    Gap  Disagreement
    salt           2  3.00      3.74    5.00  -1.26          0.45  ▼ too low
    heat           1  0.00      0.00    1.00  -1.00             -

    Laksa
    No. 3 of 3 in its group · mean gap 3.50
    Quality  Tasters   Raw  Adjusted  Target    Gap  Disagreement
    salt           3  6.00      6.00    5.00  +1.00          0.58  ▲ too high
    heat           3  7.00      7.00    1.00  +6.00          0.58  ▲ too high

    Slaw
    Not ranked: no score for 1 target quality
    Quality  Tasters   Raw  Adjusted  Target    Gap  Disagreement
    salt           2  5.50      5.74    5.00  +0.74          0.45  ▲ too high
    heat           0     -         -    1.00      -             -

    """
  expect_report(rows, "dish,salt,heat\n*,5,1\n", expected)
}

test "the lowest score needn't be 0" with scenarios {
  rows = """
    taster,dish,salt,heat
    Ana,Laksa,3,4
    Ben,Laksa,4,4
    Cy,Laksa,7,8
    Ana,Tart,2,1
    Ben,Tart,3,1
    """
  expected = """
    Scale: 1 to 9
    Spokes: salt, heat

    == Group A ==

    Taster  Dishes  Shared   Bias
    Ana          2       2  -0.33
    Ben          2       2  +0.33
    Cy           1       1  +3.75

    Tart
    No. 1 of 2 in its group · mean gap 0.75
    Quality  Tasters   Raw  Adjusted  Target    Gap  Disagreement
    salt           2  2.50      2.50    4.00  -1.50          0.30  ▼ too low
    heat           2  1.00      1.00    1.00   0.00          0.00

    Laksa
    No. 2 of 2 in its group · mean gap 1.25
    Quality  Tasters   Raw  Adjusted  Target    Gap  Disagreement
    salt           3  4.67      3.42    5.00  -1.58          0.29  ▼ too low
    heat           3  5.33      4.08    5.00  -0.92          0.47  ▼ too low

    """
  expect_report(rows, "dish,salt,heat\nLaksa,5,5\nTart,4,1\n", expected, "--min 1 --max 9")
}

test "one score above the lowest, or full marks, is still corrected" with scenarios {
  rows = """
    taster,dish,salt,heat
    Ana,Laksa,4,3
    Ben,Laksa,5,3
    Cy,Laksa,8,7
    Ana,Soup,3,0
    Ben,Soup,3,1
    Ana,Rice,2,0
    Ana,Rice,2,2
    Ben,Rice,3,0
    Cy,Ham,10,3
    """
  expected = """
    Scale: 0 to 10
    Spokes: salt, heat

    == Group A ==

    Taster  Dishes  Shared   Bias
    Ana          3       3  -1.42
    Ben          3       3  -1.08
    Cy           2       1  +2.50

    Soup
    No. 1 of 4 in its group · mean gap 0.75
    Quality  Tasters   Raw  Adjusted  Target    Gap  Disagreement
    salt           2  3.00      4.25    5.00  -0.75          0.42  ▼ too low
    heat           2  0.50      1.75    1.00  +0.75          0.63  ▲ too high

    Rice
    No. 2 of 4 in its group · mean gap 1.00
    Quality  Tasters   Raw  Adjusted  Target    Gap  Disagreement
    salt           2  2.50      3.75    5.00  -1.25          0.54  ▼ too low
    heat           2  0.50      1.75    1.00  +0.75          1.09
    Repeated scores were averaged for: Ana

    Ham
    No. 3 of 4 in its group · mean gap 1.50
    Quality  Tasters    Raw  Adjusted  Target    Gap  Disagreement
    salt           1  10.00      7.50    5.00  +2.50             -
    heat           1   3.00      0.50    1.00  -0.50             -

    Laksa
    No. 4 of 4 in its group · mean gap 2.00
    Quality  Tasters   Raw  Adjusted  Target    Gap  Disagreement
    salt           3  5.67      5.67    5.00  +0.67          0.42  ▲ too high
    heat           3  4.33      4.33    1.00  +3.33          0.63  ▲ too high

    """
  expect_report(rows, "dish,salt,heat\n*,5,1\n", expected)
}

test "a dish with nothing but an absent quality is tasted, and isn't shared" with scenarios {
  rows = """
    taster,dish,heat
    Ana,Tart,0
    Ben,Tart,0
    Ana,Laksa,5
    Ben,Laksa,7
    Ana,Curry,3
    Ben,Curry,6
    """
  expected = """
    Scale: 0 to 10
    Spokes: heat

    == Group A ==

    Taster  Dishes  Shared   Bias
    Ana          3       2  -1.25
    Ben          3       2  +1.25

    Tart
    No. 1 of 3 in its group · mean gap 2.00
    Quality  Tasters   Raw  Adjusted  Target    Gap  Disagreement
    heat           2  0.00      0.00    2.00  -2.00          0.00  ▼ too low

    Curry
    No. 2 of 3 in its group · mean gap 2.50
    Quality  Tasters   Raw  Adjusted  Target    Gap  Disagreement
    heat           2  4.50      4.50    2.00  +2.50          0.50  ▲ too high

    Laksa
    No. 3 of 3 in its group · mean gap 4.00
    Quality  Tasters   Raw  Adjusted  Target    Gap  Disagreement
    heat           2  6.00      6.00    2.00  +4.00          0.50  ▲ too high

    """
  expect_report(rows, "dish,heat\n*,2\n", expected)
}
