// Works out who and what can be compared.
//
// Two tasters can be compared if they scored the same quality of the same dish and it isn't absent,
// or if a chain of such pairs joins them. Tasters who are joined form a circle. Nothing says
// whether one circle is harsher than another, so dishes are only comparable if they were scored by
// the same circles.
import ./panel { Cell, Dish, Panel, compares_tasters }
import ./scale { Scale }

// Whether no dish was scored both by one of `team` and by someone outside it. No chain of shared
// tasters leads out of such a team, and the tasters that any dish's chains reach are such a team.
pub spec fn keeps_apart(dishes: [Dish], team: Set<Size>) -> Bool {
  every dish in dishes {
    every taster: Size {
      if was_scored_by(dish, taster) { team.has(taster) == was_scored_by_any(dish, team) }
    }
  }
}

pub spec fn was_scored_by(dish: Dish, taster: Size) -> Bool {
  any cell in dish.cells { cell.has(taster) }
}

pub spec fn was_scored_by_any(dish: Dish, team: Set<Size>) -> Bool {
  any cell in dish.cells {
    any taster, _ in cell { team.has(taster) }
  }
}

// Returns each taster's circle, which is known by one of its members.
pub fn find_circles(panel: Panel, scale: Scale) -> List<Size> {
  claim result.size == panel.tasters.size
  claim every team: Set<Size> {
    if keeps_apart(panel.dishes, team) { respects(result, team) }
  }

  var circles: List<Size> = List.filled_by(panel.tasters.size, taster => taster)
  for dish in panel.dishes {
    invariant circles.size == panel.tasters.size
    invariant every team: Set<Size> {
      if keeps_apart(panel.dishes, team) { respects(circles, team) }
    }

    for cell in dish.cells {
      invariant circles.size == panel.tasters.size
      invariant every team: Set<Size> {
        if keeps_apart(panel.dishes, team) { respects(circles, team) }
      }

      if compares_tasters(cell, scale) { join_tasters(edit circles, cell) }
    }
  }

  circles
}

// Whether every circle is wholly inside the team, or wholly outside it.
spec fn respects(circles: [Size], team: Set<Size>) -> Bool {
  every taster in 0..circles.size { team.has(circles[taster]) == team.has(taster) }
}

spec fn is_on_one_side(cell: Cell, team: Set<Size>) -> Bool {
  every a, _ in cell {
    every b, _ in cell { team.has(a) == team.has(b) }
  }
}

fn join_tasters(edit circles: List<Size>, cell: Cell) {
  claim circles.size == (old circles).size
  claim every team: Set<Size> {
    if respects(old circles, team) and is_on_one_side(cell, team) { respects(circles, team) }
  }

  tasters = cell.keys()
  first = tasters.first() else return
  for taster in tasters {
    kept = circles[first]
    merged = circles[taster]
    if merged != kept {
      circles = circles.map(circle => if circle == merged { kept } else { circle })
    }
  }
}

// Returns the circles whose tasters scored the dish, even if only for a quality that's absent.
fn circles_of(dish: Dish, circles: [Size]) -> Set<Size> {
  claim every team: Set<Size> {
    if respects(circles, team) {
      was_scored_by_any(dish, team) == any circle in result { team.has(circle) }
    }
  }

  Set.of(dish.cells.flat_map(cell => cell.keys()).map(taster => circles[taster]))
}

// Returns each dish's group, which is known by its first dish. A dish that has no scores at all is
// in a group of its own.
pub fn find_groups(panel: Panel, scale: Scale) -> List<Size> {
  claim result.size == panel.dishes.size
  claim every dish in 0..result.size { result[dish] <= dish }
  claim every team: Set<Size> {
    if keeps_apart(panel.dishes, team) {
      every dish in 0..result.size {
        was_scored_by_any(panel.dishes[dish], team)
          == was_scored_by_any(panel.dishes[result[dish]], team)
      }
    }
  }

  circles = find_circles(panel, scale)
  judges = panel.dishes.map(dish => circles_of(dish, circles))
  List.filled_by(judges.size, dish => {
    judges[..dish].find_where(earlier => not earlier.is_empty() and earlier == judges[dish])
      else dish
  })
}
