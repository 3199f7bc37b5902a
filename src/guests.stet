// Finds the tasters who say nothing about how much the panel disagrees, or how harsh it is.
//
// A guest is a taster who doesn't share two scores with others who aren't guests. Their bias takes
// up all of the one score that they may share, so once corrected it agrees, whatever it was.
//
// A visitor is a taster who scored just one dish, leaving aside absent qualities. They can disagree
// about that dish, but say nothing about the others.
import ./panel { Panel, compares_tasters, is_absent }
import ./scale { Scale }

// Returns whether each taster is a guest.
pub fn find(panel: Panel, scale: Scale) -> List<Bool> {
  var cells = List<List<Size>>(), cells_of = List.filled(panel.tasters.size, List<Size>())
  for dish in panel.dishes {
    for cell in dish.cells {
      if not compares_tasters(cell, scale) { continue }
      for taster, _ in cell { cells_of[taster].push(cells.size) }
      cells.push(cell.keys())
    }
  }

  var scores_shared: List<Int> = cells_of.map(own => own.size)
  var tasters_left: List<Int> = cells.map(tasters => tasters.size)
  var is_guest = List.filled(panel.tasters.size, false), leaving = List<Size>()
  for taster, count in scores_shared {
    if count < 2 { leaving.push(taster) }
  }

  // A guest may leave someone alone in a cell, who then shares one score fewer.
  while leaving.pop() is some(guest) {
    is_guest[guest] = true
    for at in cells_of[guest] {
      tasters_left[at] -= 1
      if tasters_left[at] != 1 { continue }
      alone = cells[at].first_where(taster => not is_guest[taster]) else panic("one is left")
      scores_shared[alone] -= 1
      if scores_shared[alone] == 1 { leaving.push(alone) }
    }
  }

  is_guest
}

// Returns whether each taster is a visitor.
pub fn find_visitors(panel: Panel, scale: Scale) -> List<Bool> {
  var dishes_scored = List.filled(panel.tasters.size, 0)
  for dish in panel.dishes {
    var tasters = Set<Size>()
    for cell in dish.cells {
      if not is_absent(cell, scale) { tasters.extend(cell.keys()) }
    }

    for taster in tasters { dishes_scored[taster] += 1 }
  }

  dishes_scored.map(count => count == 1)
}
