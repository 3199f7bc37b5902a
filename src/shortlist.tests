import ./samples { Tastings, analysis_of, panel_from, panel_of, with_specialists }

// Every dish aims for 5 in salt.
fn listed(rows: [Str], length: Length) -> List<Text> {
  panel = panel_of(rows)
  choose(analysis_of(panel), length)
    .map(picks => picks.map(pick => "{panel.dishes[pick.dish].trial.name()} {pick.gap}").join(", "))
}

test "a tie with the last dish is listed too, in the order of the file" {
  rows: List<Str> = ["Ann,D,8,", "Ann,C,4,", "Ann,B,6,", "Ann,A,5,"]
  expect listed(rows, 1) == ["A 0.00"]
  expect listed(rows, each(2, 3)) == ["A 0.00, C 1.00, B 1.00"]
  expect listed(rows, each(4, 5)) == ["A 0.00, C 1.00, B 1.00, D 3.00"]
}

test "gaps that are shown alike are a tie" {
  // 0.015 and 0.025 are both shown as 0.02.
  panel = panel_of(["Ann,A,5.05,5", "Ann,B,5.03,5", "Ann,C,5.06,5"])
  expect choose(analysis_of(panel, "dish,salt,heat\n*,5,5"), 1)
    == [[Pick { dish: 0, gap: 0.02 }, Pick { dish: 1, gap: 0.02 }]]
}

test "a dish with no mean gap is left off, and one with no rival isn't" {
  expect listed(["Ann,A,,5", "Ann,B,9,5", "Bo,C,,5"], 2) == ["B 4.00", ""]
}

test "however harsh another group's taster is, a group keeps its list and its position" {
  harshness = each(0..=4)
  others = ["Bo,C,{9 - harshness},", "Bo,D,{10 - harshness},"]
  expect listed(["Ann,A,8,", "Ann,B,7,", others[0], others[1]], 1)
    == ["B 2.00", "C {4 - harshness}.00"]
}

test "each group's list is the one that a chef would copy out by hand" (tastings: Tastings) {
  panel = panel_from(each(tastings, with_specialists(tastings)))
  results = analysis_of(panel, "dish,salt,heat\n*,{each("5,", "5,4")}")
  length = each(1..=3)
  by_hand = results.groups().map(dishes => {
    all = dishes.filter_map(dish => results.profiles[dish].entry.gap.map(gap => Pick { dish, gap }))
    var picks = List<Pick>()
    for pick in all.sorted_by(pick => (pick.gap, pick.dish)) {
      if picks.size < length or picks.last()?.gap == pick.gap { picks.push(pick) }
    }

    picks
  })

  expect choose(results, length) == by_hand
}
