// Which dishes are ranked together, and which are listed apart.
import server/scenarios
import ../main { expect_report }

test "a guest's score for a quality with no target doesn't cancel a ranking" with scenarios {
  rows = """
    taster,dish,salt,heat
    Ana,Soup,6,
    Ben,Soup,7,
    Ana,Stew,5,
    Ben,Stew,4,
    Cy,Soup,,7
    Ana,Rice,2,
    Ben,Rice,4,
    """
  expected = """
    Scale: 0 to 10
    Spokes: salt, heat

    == Group A ==

    Taster  Dishes  Shared     Bias
    Ana          3       3    -0.33
    Ben          3       3    +0.33
    Cy           1       0  unknown

    Stew
    No. 1 of 2 in its group · mean gap 0.50
    Quality  Tasters   Raw  Adjusted  Target    Gap  Disagreement
    salt           2  4.50      4.50    5.00  -0.50          1.44
    heat           0     -         -       -      -             -

    Soup
    No. 2 of 2 in its group · mean gap 1.50
    Quality  Tasters   Raw  Adjusted  Target    Gap  Disagreement
    salt           2  6.50      6.50    5.00  +1.50          1.08  ▲ too high
    heat           1  7.00      7.00       -      -             -

    Rice
    Not ranked: it has no target
    Quality  Tasters   Raw  Adjusted  Target  Gap  Disagreement
    salt           2  3.00      3.00       -    -          1.15
    heat           0     -         -       -    -             -

    """
  expect_report(rows, "dish,salt\nSoup,5\nStew,5\n", expected)
}

test "a guest's score sets a dish apart if the dish has a target for it" with scenarios {
  rows = """
    taster,dish,salt,heat
    Ana,Soup,6,
    Ben,Soup,7,
    Ana,Stew,5,
    Ben,Stew,4,
    Cy,Soup,,7
    Ana,Rice,2,
    Ben,Rice,4,
    """
  expected = """
    Scale: 0 to 10
    Spokes: salt, heat
    Shared tasters don't link these groups well enough to compare them.

    == Group A ==

    Taster  Dishes  Shared     Bias
    Ana          1       1    -0.33
    Ben          1       1    +0.33
    Cy           1       0  unknown

    Soup
    Not ranked: no rival in its group · mean gap 1.25
    Quality  Tasters   Raw  Adjusted  Target    Gap  Disagreement
    salt           2  6.50      6.50    5.00  +1.50          1.08  ▲ too high
    heat           1  7.00      7.00    6.00  +1.00             -

    == Group B ==

    Taster  Dishes  Shared   Bias
    Ana          2       2  -0.33
    Ben          2       2  +0.33

    Stew
    No. 1 of 2 in its group · mean gap 0.50
    Quality  Tasters   Raw  Adjusted  Target    Gap  Disagreement
    salt           2  4.50      4.50    5.00  -0.50          1.44
    heat           0     -         -       -      -             -

    Rice
    No. 2 of 2 in its group · mean gap 2.00
    Quality  Tasters   Raw  Adjusted  Target    Gap  Disagreement
    salt           2  3.00      3.00    5.00  -2.00          1.15  ▼ too low
    heat           0     -         -       -      -             -

    """
  expect_report(rows, "dish,salt,heat\nSoup,5,6\n*,5,\n", expected)
}

test "dishes are listed apart if unlinked tasters scored their targets' qualities" with scenarios {
  rows = """
    taster,dish,salt,heat
    Ana,Soup,6,
    Ben,Soup,,3
    Ana,Stew,4,
    Ben,Stew,,7
    Ana,Rice,8,
    Ben,Rice,,2
    """
  expected = """
    Scale: 0 to 10
    Spokes: salt, heat
    Shared tasters don't link these groups well enough to compare them.

    == Group A ==

    Taster  Dishes  Shared     Bias
    Ana          2       0  unknown
    Ben          2       0  unknown

    Soup
    No. 1 of 2 in its group · mean gap 1.00
    Quality  Tasters   Raw  Adjusted  Target    Gap  Disagreement
    salt           1  6.00      6.00    5.00  +1.00             -
    heat           1  3.00      3.00       -      -             -

    Rice
    No. 2 of 2 in its group · mean gap 3.00
    Quality  Tasters   Raw  Adjusted  Target    Gap  Disagreement
    salt           1  8.00      8.00    5.00  +3.00             -
    heat           1  2.00      2.00       -      -             -

    == Group B ==

    Taster  Dishes  Shared     Bias
    Ana          1       0  unknown
    Ben          1       0  unknown

    Stew
    Not ranked: no rival in its group · mean gap 2.00
    Quality  Tasters   Raw  Adjusted  Target    Gap  Disagreement
    salt           1  4.00      4.00       -      -             -
    heat           1  7.00      7.00    5.00  +2.00             -

    """
  expect_report(rows, "dish,salt,heat\nSoup,5,\nStew,,5\nRice,5,\n", expected)
}

test "a dish is listed apart if an unlinked taster has more say in it" with scenarios {
  rows = """
    taster,dish,salt,acid,heat
    Ana,Soup,5,5,
    Ben,Soup,,,8
    Ana,Stew,5,,
    Ben,Stew,,,8
    Ana,Pie,7,6,
    Ben,Pie,,,8
    """
  expected = """
    Scale: 0 to 10
    Spokes: salt, acid, heat
    Shared tasters don't link these groups well enough to compare them.

    == Group A ==

    Taster  Dishes  Shared     Bias
    Ana          2       0  unknown
    Ben          2       0  unknown

    Soup
    No. 1 of 2 in its group · mean gap 1.00
    Quality  Tasters   Raw  Adjusted  Target    Gap  Disagreement
    salt           1  5.00      5.00    5.00   0.00             -
    acid           1  5.00      5.00    5.00   0.00             -
    heat           1  8.00      8.00    5.00  +3.00             -

    Pie
    No. 2 of 2 in its group · mean gap 2.00
    Quality  Tasters   Raw  Adjusted  Target    Gap  Disagreement
    salt           1  7.00      7.00    5.00  +2.00             -
    acid           1  6.00      6.00    5.00  +1.00             -
    heat           1  8.00      8.00    5.00  +3.00             -

    == Group B ==

    Taster  Dishes  Shared     Bias
    Ana          1       0  unknown
    Ben          1       0  unknown

    Stew
    Not ranked: no rival in its group · mean gap 1.50
    Quality  Tasters   Raw  Adjusted  Target    Gap  Disagreement
    salt           1  5.00      5.00    5.00   0.00             -
    acid           0     -         -       -      -             -
    heat           1  8.00      8.00    5.00  +3.00             -

    """
  expect_report(rows, "dish,salt,acid,heat\n*,5,5,5\nStew,5,,5\n", expected)
}

test "an absent quality links no tasters, but they count in the dish's group" with scenarios {
  rows = """
    taster,dish,salt,heat
    Ana,Tart,,0
    Ben,Tart,,0
    Ana,Soup,3,2
    Ana,Rice,5,1
    Ben,Laksa,8,7
    Ben,Curry,6,9
    """
  expected = """
    Scale: 0 to 10
    Spokes: salt, heat
    Shared tasters don't link these groups well enough to compare them.

    == Group A ==

    Taster  Dishes  Shared     Bias
    Ana          1       0  unknown
    Ben          1       0  unknown

    Tart
    Not ranked: no score for 1 target quality
    Quality  Tasters   Raw  Adjusted  Target  Gap  Disagreement
    salt           0     -         -    5.00    -             -
    heat           2  0.00      0.00       -    -          0.00

    == Group B ==

    Taster  Dishes  Shared     Bias
    Ana          2       0  unknown

    Rice
    No. 1 of 2 in its group · mean gap 0.00
    Quality  Tasters   Raw  Adjusted  Target   Gap  Disagreement
    salt           1  5.00      5.00    5.00  0.00             -
    heat           1  1.00      1.00       -     -             -

    Soup
    No. 2 of 2 in its group · mean gap 2.00
    Quality  Tasters   Raw  Adjusted  Target    Gap  Disagreement
    salt           1  3.00      3.00    5.00  -2.00             -
    heat           1  2.00      2.00       -      -             -

    == Group C ==

    Taster  Dishes  Shared     Bias
    Ben          2       0  unknown

    Curry
    No. 1 of 2 in its group · mean gap 1.00
    Quality  Tasters   Raw  Adjusted  Target    Gap  Disagreement
    salt           1  6.00      6.00    5.00  +1.00             -
    heat           1  9.00      9.00       -      -             -

    Laksa
    No. 2 of 2 in its group · mean gap 3.00
    Quality  Tasters   Raw  Adjusted  Target    Gap  Disagreement
    salt           1  8.00      8.00    5.00  +3.00             -
    heat           1  7.00      7.00       -      -             -

    """
  expect_report(rows, "dish,salt\n*,5\n", expected)
}

test "zeros for an absent quality neither join dishes nor part them" with scenarios {
  rows = """
    taster,dish,salt,acid,heat
    Ana,Soup,5,,0
    Ben,Soup,,,0
    Ana,Stew,,,0
    Ben,Stew,,7,0
    Ana,Tart,9,,0
    Cy,Tart,,,0
    """
  expected = """
    Scale: 0 to 10
    Spokes: salt, acid, heat
    Shared tasters don't link these groups well enough to compare them.

    == Group A ==

    Taster  Dishes  Shared     Bias
    Ana          2       0  unknown
    Ben          1       0  unknown
    Cy           1       0  unknown

    Soup
    No. 1 of 2 in its group · mean gap 0.00
    Quality  Tasters   Raw  Adjusted  Target   Gap  Disagreement
    salt           1  5.00      5.00    5.00  0.00             -
    acid           0     -         -       -     -             -
    heat           2  0.00      0.00    0.00  0.00          0.00

    Tart
    No. 2 of 2 in its group · mean gap 2.00
    Quality  Tasters   Raw  Adjusted  Target    Gap  Disagreement
    salt           1  9.00      9.00    5.00  +4.00             -
    acid           0     -         -       -      -             -
    heat           2  0.00      0.00    0.00   0.00          0.00

    == Group B ==

    Taster  Dishes  Shared     Bias
    Ana          1       0  unknown
    Ben          1       0  unknown

    Stew
    Not ranked: no rival in its group · mean gap 1.00
    Quality  Tasters   Raw  Adjusted  Target    Gap  Disagreement
    salt           0     -         -       -      -             -
    acid           1  7.00      7.00    5.00  +2.00             -
    heat           2  0.00      0.00    0.00   0.00          0.00

    == Shortlist ==

    Shared tasters don't link these groups well enough to compare them.

    Group A
    Dish  Mean gap
    Soup      0.00

    Group B
    Dish  Mean gap
    Stew      1.00

    """
  expect_report(rows, "dish,salt,acid,heat\n*,5,,0\nStew,,5,0\n", expected, "--shortlist 1")
}
