import ./samples { Tastings, analysis_of, panel_from }

test "a quality that's absent from every dish adds its own lines, and changes nothing else" (
  tastings: Tastings,
) {
  plain = panel_from(tastings)
  var fizzless = copy plain
  fizzless.qualities.push("fizz")
  for edit dish in fizzless.dishes {
    tasters = tasters_in(dish.cells)
    dish.cells.push(Map())
    for taster in tasters { dish.record(taster, [none, none, some(0)]) }
  }

  before = text(plain, analysis_of(plain), [])
  after = text(fizzless, analysis_of(fizzless), [])
  others = after.lines().filter(row => not row.starts_with("fizz "))
  expect others.map(row => row.replace(", fizz", "")).join("\n") + "\n" == before
}

test "a dish with no target says so, and doesn't blame a missing score" {
  panel = samples.panel_of(["Ann,A,1,", "Ann,B,2,"])
  expect text(panel, analysis_of(panel, "dish,salt\nB,5"), [])
    .contains("\nA\nNot ranked: it has no target\n")
}
