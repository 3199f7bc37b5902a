import ./samples { panel_of, ten }

// With no targets, every score counts.
fn groups_of(panel: Panel) -> List<Size> {
  find_groups(panel, targets.read("dish,salt\n*,", panel, ten), Tasters.of(panel, ten), ten)
}

test "a chain of shared tasters joins dishes, whatever the order of the rows" {
  panel = panel_of(["Ann,A,1,", "Cy,D,1,", "Di,E,1,", "Bo,B,1,", "Bo,C,1,", "Cy,C,1,", "Ann,B,1,"])
  expect panel.dishes.map(dish => dish.trial.name()) == ["A", "D", "E", "B", "C"]
  expect groups_of(panel) == [0, 0, 2, 0, 0]
}

test "a row of blanks links nothing" {
  expect groups_of(panel_of(["Ann,A,1,1", "Bo,B,1,1", "Ann,B,,", "Ann,C,,", "Ann,D,,"]))
    == [0, 1, 2, 3]
}

test "tasters who scored different qualities of a dish don't link their other dishes" {
  expect groups_of(panel_of(["Ann,A,1,", "Bo,A,,1", "Ann,B,1,1", "Bo,C,1,1"])) == [0, 1, 2]
}

test "dishes that went to the same specialists are comparable" {
  expect groups_of(panel_of(["Ann,A,1,", "Bo,A,,1", "Ann,B,1,", "Bo,B,,1"])) == [0, 0]
}

test "specialists who swap qualities don't make their dishes comparable" {
  expect groups_of(panel_of(["Ann,A,1,", "Bo,A,,1", "Bo,B,1,", "Ann,B,,1"])) == [0, 1]
}

test "an absent quality only counts for a dish that has no other" {
  // Ann and Bo are both judges of every dish, but only of heat that isn't there.
  no_heat = ["A", "B", "C", "D"].flat_map(dish => ["Ann,{dish},,0", "Bo,{dish},,0"])
  rows = no_heat + ["Ann,B,1,", "Bo,C,1,", "Bo,D,2,"]
  expect groups_of(panel_of(rows.map(row => row[..]))) == [0, 1, 2, 2]
}

test "dishes with nothing but an absent quality need the same circles, in any order" {
  expect groups_of(panel_of(["Ann,A,,0", "Bo,A,,0", "Bo,B,,0", "Ann,B,,0", "Ann,C,,0", "Ann,D,1,"]))
    == [0, 0, 2, 2]
}
