// Guests and visitors, who mustn't move what they say nothing about.
import server/scenarios
import ../main { expect_report }

test "two guests who score only the heat leave every disagreement alone" with scenarios {
  rows = """
    taster,dish,salt,heat
    Ana,Soup,6,4
    Ben,Soup,7,6
    Ana,Stew,5,3
    Ben,Stew,4,4
    Cy,Soup,,2
    Dev,Soup,,8
    """
  expected = """
    Scale: 0 to 10
    Spokes: salt, heat

    == Group A ==

    Taster  Dishes  Shared   Bias
    Ana          2       2  -0.38
    Ben          2       2  +0.38
    Cy           1       1  -3.00
    Dev          1       1  +3.00

    Stew
    No. 1 of 2 in its group · mean gap 0.50
    Quality  Tasters   Raw  Adjusted  Target    Gap  Disagreement
    salt           2  4.50      4.50    5.00  -0.50          1.43
    heat           2  3.50      3.50    4.00  -0.50          0.74

    Soup
    No. 2 of 2 in its group · mean gap 1.25
    Quality  Tasters   Raw  Adjusted  Target    Gap  Disagreement
    salt           2  6.50      6.50    5.00  +1.50          1.02  ▲ too high
    heat           4  5.00      5.00    4.00  +1.00          1.02

    """
  expect_report(rows, "dish,salt,heat\n*,5,4\n", expected)
}

test "a repeat is one shared score, and leaving out one guest can make another" with scenarios {
  rows = """
    taster,dish,salt,heat
    Ana,Soup,6,4
    Ben,Soup,7,6
    Ana,Stew,5,3
    Ben,Stew,4,4
    Cy,Soup,8,5
    Dev,Stew,2,
    Dev,Stew,4,
    Eve,Stew,,7
    Eve,Rice,9,
    Fay,Rice,8,
    """
  expected = """
    Scale: 0 to 10
    Spokes: salt, heat

    == Group A ==

    Taster  Dishes  Shared   Bias
    Ana          2       2  -0.38
    Ben          2       2  +0.38
    Cy           1       1  +0.75
    Dev          1       1  -1.50
    Eve          2       2  +3.50
    Fay          1       1  +2.50

    Stew
    No. 1 of 2 in its group · mean gap 0.50
    Quality  Tasters   Raw  Adjusted  Target    Gap  Disagreement
    salt           3  4.00      4.50    5.00  -0.50          1.52
    heat           3  4.67      3.50    4.00  -0.50          0.77
    Repeated scores were averaged for: Dev

    Soup
    No. 2 of 2 in its group · mean gap 1.25
    Quality  Tasters   Raw  Adjusted  Target    Gap  Disagreement
    salt           3  7.00      6.75    5.00  +1.75          0.98  ▲ too high
    heat           3  5.00      4.75    4.00  +0.75          0.93

    Rice
    Not ranked: no score for 1 target quality
    Quality  Tasters   Raw  Adjusted  Target    Gap  Disagreement
    salt           2  8.50      5.50    5.00  +0.50             -
    heat           0     -         -    4.00      -             -

    """
  expect_report(rows, "dish,salt,heat\n*,5,4\n", expected)
}

test "a dish with one trial is named for it, and a guest moves no average" with scenarios {
  rows = """
    taster,dish,trial,salt,heat
    Ana,Soup,v2,6,4
    Ben,Soup,v2,7,6
    Ana,Stew,,5,3
    Ben,Stew,,4,4
    Cy,Soup,v2,,2
    """
  expected = """
    Scale: 0 to 10
    Spokes: salt, heat

    == Group A ==

    Taster  Dishes  Shared   Bias
    Ana          2       2  -0.38
    Ben          2       2  +0.38
    Cy           1       1  -3.00

    Stew
    No. 1 of 2 in its group · mean gap 0.50
    Quality  Tasters   Raw  Adjusted  Target    Gap  Disagreement
    salt           2  4.50      4.50    5.00  -0.50          1.43
    heat           2  3.50      3.50    4.00  -0.50          0.74

    Soup (v2)
    No. 2 of 2 in its group · mean gap 1.25
    Quality  Tasters   Raw  Adjusted  Target    Gap  Disagreement
    salt           2  6.50      6.50    5.00  +1.50          1.02  ▲ too high
    heat           3  4.00      5.00    4.00  +1.00          1.02

    """
  expect_report(rows, "dish,salt,heat\n*,5,4\n", expected, "--trials trial")
}

test "a visitor doesn't move a dish that they never tasted" with scenarios {
  rows = """
    taster,dish,salt,heat
    Ana,Soup,5,4
    Ben,Soup,5,6
    Ana,Stew,3,3
    Ben,Stew,4,4
    Cy,Soup,9,9
    """
  expected = """
    Scale: 0 to 10
    Spokes: salt, heat

    == Group A ==

    Taster  Dishes  Shared   Bias
    Ana          2       2  -0.50
    Ben          2       2  +0.50
    Cy           1       1  +4.00

    Soup
    No. 1 of 2 in its group · mean gap 0.00
    Quality  Tasters   Raw  Adjusted  Target   Gap  Disagreement
    salt           3  6.33      5.00    5.00  0.00          0.61
    heat           3  6.33      5.00    5.00  0.00          0.61

    Stew
    No. 2 of 2 in its group · mean gap 1.50
    Quality  Tasters   Raw  Adjusted  Target    Gap  Disagreement
    salt           2  3.50      3.50    5.00  -1.50          0.50  ▼ too low
    heat           2  3.50      3.50    5.00  -1.50          0.50  ▼ too low

    == Shortlist ==

    Dish  Mean gap
    Soup      0.00

    """
  expect_report(rows, "dish,salt,heat\n*,5,5\n", expected, "--shortlist 1")
}

test "one visitor is left out of the biases' average, but not two against two" with scenarios {
  rows = """
    taster,dish,salt,heat
    Ana,Soup,5,5
    Ana,Stew,3,3
    Cy,Soup,9,
    Di,Pie,3,4
    Di,Tart,4,4
    Ed,Pie,6,6
    Flo,Pie,6,8
    """
  expected = """
    Scale: 0 to 10
    Spokes: salt, heat
    Shared tasters don't link these groups well enough to compare them.

    == Group A ==

    Taster  Dishes  Shared   Bias
    Ana          2       1   0.00
    Cy           1       1  +4.00

    Soup
    No. 1 of 2 in its group · mean gap 0.00
    Quality  Tasters   Raw  Adjusted  Target   Gap  Disagreement
    salt           2  7.00      5.00    5.00  0.00             -
    heat           1  5.00      5.00    5.00  0.00             -

    Stew
    No. 2 of 2 in its group · mean gap 2.00
    Quality  Tasters   Raw  Adjusted  Target    Gap  Disagreement
    salt           1  3.00      3.00    5.00  -2.00             -
    heat           1  3.00      3.00    5.00  -2.00             -

    == Group B ==

    Taster  Dishes  Shared   Bias
    Di           2       1  -2.00
    Ed           1       1  +0.50
    Flo          1       1  +1.50

    Pie
    No. 1 of 2 in its group · mean gap 0.50
    Quality  Tasters   Raw  Adjusted  Target    Gap  Disagreement
    salt           3  5.00      5.00    5.00   0.00          0.71
    heat           3  6.00      6.00    5.00  +1.00          0.71  ▲ too high

    Tart
    No. 2 of 2 in its group · mean gap 1.00
    Quality  Tasters   Raw  Adjusted  Target    Gap  Disagreement
    salt           1  4.00      6.00    5.00  +1.00             -
    heat           1  4.00      6.00    5.00  +1.00             -

    """
  expect_report(rows, "dish,salt,heat\n*,5,5\n", expected)
}
