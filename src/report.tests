import ./samples { Tastings, panel_from, ten }
import ./targets

fn report_of(panel: Panel) -> Text {
  text(panel, analysis.analyze(panel, targets.read("dish,salt\n*,5", panel, ten), ten), [])
}

test "a quality that's absent from every dish adds its own lines, and changes nothing else" (
  tastings: Tastings,
) {
  plain = panel_from(tastings)
  var fizzless = copy plain
  fizzless.qualities.push("fizz")
  for edit dish in fizzless.dishes {
    tasters = tasters_in(dish.cells)
    dish.cells.push(Map())
    for taster in tasters { dish.record(taster, [none, none, some(0)]) }
  }

  others = report_of(fizzless).lines().filter(row => not row.starts_with("fizz "))
  expect others.map(row => row.replace(", fizz", "")).join("\n") + "\n" == report_of(plain)
}

test "a dish with no target says so, and doesn't blame a missing score" {
  panel = samples.panel_of(["Ann,A,1,", "Ann,B,2,"])
  aims = targets.read("dish,salt\nB,5", panel, ten)
  expect text(panel, analysis.analyze(panel, aims, ten), [])
    .contains("\nA\nNot ranked: it has no target\n")
}
