import ./samples { Tastings, panel_from, ten, without_absent }

test "tasters are in one circle exactly when a search leads from one to the other" (
  tastings: Tastings,
) {
  panel = panel_from(tastings)
  circles = find_circles(panel, ten)
  cells = panel_from(without_absent(tastings)).dishes.flat_map(dish => dish.cells)
  for start in 0..panel.tasters.size {
    var reached = Set<Size>()
    reached.add(start)
    for _ in panel.tasters {
      for cell in cells {
        if cell.any((taster, _) => reached.has(taster)) { reached.extend(cell.keys()) }
      }
    }

    for other, circle in circles { expect reached.has(other) == (circle == circles[start]) }
  }
}
