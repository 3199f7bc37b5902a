// What the scores show about the tasters, before any bias is estimated.
//
// A guest is a taster who doesn't share two scores with others who aren't guests. Their bias takes
// up all of the one score that they may share, so once corrected it agrees, whatever it was.
// They say nothing about how much the panel disagrees.
//
// A visitor is a taster who scored just one dish, leaving aside absent qualities. They can disagree
// about that dish, but say nothing about the others.
//
// A circle's baseline is those of its tasters whose biases average 0. Guests and visitors are left
// out of it where they can be, or they'd move dishes that they never tasted.
import ./links
import ./panel { Cell, Panel, compares_tasters, is_absent }
import ./scale { Scale }

// Each list follows the panel's tasters. A circle is a set of linked tasters, as in links.stet.
pub type Tasters {
  pub readonly circles: List<Size>,
  pub readonly is_guest: List<Bool>,
  pub readonly is_visitor: List<Bool>,
}

pub fn Tasters.of(panel: Panel, scale: Scale) -> Tasters {
  // bias.is_fair judges the fit by these lists, so it couldn't tell if they were mixed up.
  claim result.circles == links.find_circles(panel, scale)
    and result.is_guest == find_guests(panel, scale)
    and result.is_visitor == find_visitors(panel, scale)

  Tasters {
    circles: links.find_circles(panel, scale),
    is_guest: find_guests(panel, scale),
    is_visitor: find_visitors(panel, scale),
  }
}

// All of a cell's tasters are in one circle, unless its quality is absent. It mustn't be empty.
pub fn Tasters.circle_of(self, cell: Cell) -> Size { @circles[cell.keys()[0]] }

// Returns those of a circle's members who are its baseline.
pub fn Tasters.baseline_of(self, members: [Size]) -> List<Size> {
  has_only_guests = members.all(taster => @is_guest[taster])
  candidates = members.filter(taster => has_only_guests or not @is_guest[taster])
  without_visitors = candidates.filter(taster => not @is_visitor[taster])
  visitors = candidates.size - without_visitors.size
  are_few = visitors == 1 or visitors < without_visitors.size
  if are_few and not without_visitors.is_empty() { without_visitors } else { candidates }
}

// Returns whether each taster is a guest.
fn find_guests(panel: Panel, scale: Scale) -> List<Bool> {
  var cells = List<List<Size>>(), cells_of = List.filled(panel.tasters.size, List<Size>())
  for dish in panel.dishes {
    for cell in dish.cells {
      if not compares_tasters(cell, scale) { continue }
      for taster, _ in cell { cells_of[taster].push(cells.size) }
      cells.push(cell.keys())
    }
  }

  var scores_shared: List<Int> = cells_of.map(own => own.size)
  var tasters_left: List<Int> = cells.map(tasters => tasters.size)
  var is_guest = List.filled(panel.tasters.size, false), leaving = List<Size>()
  for taster, count in scores_shared {
    if count < 2 { leaving.push(taster) }
  }

  // A guest may leave someone alone in a cell, who then shares one score fewer.
  while leaving.pop() is some(guest) {
    is_guest[guest] = true
    for at in cells_of[guest] {
      tasters_left[at] -= 1
      if tasters_left[at] != 1 { continue }
      alone = cells[at].first_where(taster => not is_guest[taster]) else panic("one is left")
      scores_shared[alone] -= 1
      if scores_shared[alone] == 1 { leaving.push(alone) }
    }
  }

  is_guest
}

// Returns whether each taster is a visitor.
fn find_visitors(panel: Panel, scale: Scale) -> List<Bool> {
  var dishes_scored = List.filled(panel.tasters.size, 0)
  for dish in panel.dishes {
    var tasters = Set<Size>()
    for cell in dish.cells {
      if not is_absent(cell, scale) { tasters.extend(cell.keys()) }
    }

    for taster in tasters { dishes_scored[taster] += 1 }
  }

  dishes_scored.map(count => count == 1)
}
