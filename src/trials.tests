import ./samples { trials_of }

fn names_of(rows: [Str]) -> List<Text> { trials_of(rows).dishes.map(dish => dish.trial.name()) }

test "each dish and label is a dish of its own, and a blank label adds nothing to its name" {
  expect names_of(["Ann,Soup,v1,1,", "Ann,Soup, ,1,", "Ann,Stew,v1,1,", "Ann,Soup,-,1,"])
    == ["Soup (v1)", "Soup", "Stew (v1)", "Soup (-)"]
}

test "a label matches whatever its case and spacing, and is shown as first typed for its dish" {
  rows: List<Str> = [
    "Ann,Soup,In use,1,",
    "Ann,Stew,IN USE,1,",
    "Bo,SOUP, in  use,2,",
    "Bo,soup,v2,3,",
  ]
  expect names_of(rows) == ["Soup (In use)", "Stew (IN USE)", "Soup (v2)"]
  expect trials_of(rows).dishes.map(dish => dish.cells[0].size) == [2, 1, 1]
}

test "two trials that would share a name are refused where the second first appears" {
  expect names_of(["Ann,Soup,v2,1,", "Bo,Soup,v2,1,", "Ann,SOUP  (V2),,1,"]) fails Problem {
    line: 4,
    message: `trial "v2" of "Soup" and dish "SOUP (V2)" would both be called "SOUP (V2)"`,
    ..,
  }

  expect names_of(["Ann,Soup (v2),,1,", "Ann,Soup,v2,1,"]) fails Problem { line: 3, .. }
  expect names_of(["Ann,Soup (Jo's),,1,", "Ann,Soup,Jo’s,1,"]) fails Problem { line: 3, .. }
  expect names_of(["Ann,Soup (a),b,1,", "Ann,Soup,a) (b,1,"]) fails Problem { line: 3, .. }
}

test "a dish may look like a trial, if there's no such trial" {
  expect names_of(["Ann,Soup (v2),a,1,", "Ann,Soup,v2,1,"]) == ["Soup (v2) (a)", "Soup (v2)"]
}

test "a control is the trial with that label, or else the first, and pairs go dish by dish" {
  served: List<Str> = ["Soup,a", "Stew,x", "Stew,", "Rice,In use", "Soup,In use", "Soup,"]
  rows = served.map(name => "Ann,{name},1,")
  paired = trials_of(rows.map(row => row[..])).trials()
  expect pairs(paired, none).map(pair => (pair.control, pair.trial)) == [(0, 4), (0, 5), (1, 2)]
  expect pairs(paired, " IN  use").map(pair => (pair.control, pair.trial))
    == [(4, 0), (4, 5), (1, 2)]
  expect pairs(paired, "").map(pair => (pair.control, pair.trial)) == [(5, 0), (5, 4), (2, 1)]
}
