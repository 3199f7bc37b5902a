import ./samples {
  Few, Tastings, panel_from, panel_of, ten, trials_of, with_no_heat, without_absent,
}

test "a repeat, an absent quality and a score that's nobody else's aren't a second shared score" {
  rows: List<Str> = ["Ann,A,4,4", "Bo,A,5,5", "Ann,B,,0", "Cy,A,6,"]
  second: Str = each("Cy,A,7,", "Cy,B,,0", "Cy,B,3,")
  expect find_guests(panel_of(rows + [second]), ten) == [false, false, true]
  expect find_guests(panel_of(rows + ["Cy,B,,1"]), ten) == [false, false, false]
}

test "the guests are whoever is outside every team whose members each share two scores in it" (
  tastings: Tastings,
) {
  panel = panel_from(tastings)
  cells = panel_from(without_absent(tastings)).dishes.flat_map(dish => dish.cells)
  everyone = List<Size>.filled_by(panel.tasters.size, taster => taster)
  var regulars = Set<Size>()
  for choice in 0..2.pow(everyone.size) {
    team = everyone.filter(taster => choice / 2.pow(taster) % 2 == 1)
    shared = cells.filter(cell => team.count(taster => cell.has(taster)) >= 2)
    if team.all(taster => shared.count(cell => cell.has(taster)) >= 2) { regulars.extend(team) }
  }

  expect find_guests(panel, ten) == everyone.map(taster => not regulars.has(taster))
}

test "the visitors are whoever wrote scores for just one dish, leaving aside absent qualities" (
  tastings: Tastings,
  mild: List<Few>,
) {
  rows = with_no_heat(tastings, mild)
  scored = without_absent(rows).filter(row => (row.salt else row.heat) is not none)
  panel = panel_from(rows)
  expect find_visitors(panel, ten) == panel.tasters.map(name => {
    Set.of(scored.filter(row => "{row.taster}" == name).map(row => row.dish)).size == 1
  })
}

test "whoever tasted two trials of a dish isn't a visitor" {
  panel = trials_of(["Ann,A,v1,4,", "Ann,A,v2,5,", "Bo,A,v1,6,", "Bo,A,v1,7,"])
  expect find_visitors(panel, ten) == [false, true]
}
