// Works out which tasters can be compared.
//
// Two tasters are linked if they scored the same quality of the same dish and it isn't absent, or
// if a chain of such pairs joins them. Tasters who are linked form a circle. Nothing says whether
// one circle is harsher than another.
import ./panel { Cell, Dish, Panel, compares_tasters, has_least_totals }
import ./scale { Scale }

// Whether no dish was scored both by one of `team` and by someone outside it. No chain of shared
// tasters leads out of such a team, and the tasters that any dish's chains reach are such a team.
pub spec fn keeps_apart(dishes: [Dish], team: Set<Size>) -> Bool {
  every dish in dishes {
    every taster: Size {
      if was_scored_by(dish, taster) { team.has(taster) == was_scored_by_any(dish, team) }
    }
  }
}

pub spec fn was_scored_by(dish: Dish, taster: Size) -> Bool {
  any cell in dish.cells { cell.has(taster) }
}

pub spec fn was_scored_by_any(dish: Dish, team: Set<Size>) -> Bool {
  any cell in dish.cells {
    any taster, _ in cell { team.has(taster) }
  }
}

// Whether nobody in `team` shares a score with anyone outside it, except for an absent quality.
// Then nothing shows whether the team is harsher than the rest.
pub spec fn is_unlinked(dishes: [Dish], team: Set<Size>, scale: Scale) -> Bool {
  every dish in dishes {
    every cell in dish.cells { has_least_totals(cell, scale) or is_on_one_side(cell, team) }
  }
}

// Returns each taster's circle, which is known by one of its members.
pub fn find_circles(panel: Panel, scale: Scale) -> List<Size> {
  claim result.size == panel.tasters.size
  claim joins_only_linked(result, panel.dishes, scale)
  claim every team: Set<Size> {
    if keeps_apart(panel.dishes, team) { respects(result, team) }
  }

  // Whoever shares no dish with the rest shares no score with them either.
  prove every team: Set<Size> {
    if keeps_apart(panel.dishes, team) { is_unlinked(panel.dishes, team, scale) }
  }

  var circles: List<Size> = List.filled_by(panel.tasters.size, taster => taster)
  for dish in panel.dishes {
    for cell in dish.cells {
      if compares_tasters(cell, scale) { join_tasters(edit circles, cell) }
    }
  }

  circles
}

// Whether no circle has tasters who aren't linked.
pub spec fn joins_only_linked(circles: [Size], dishes: [Dish], scale: Scale) -> Bool {
  every team: Set<Size> {
    if is_unlinked(dishes, team, scale) { respects(circles, team) }
  }
}

// Whether every circle is wholly inside the team, or wholly outside it.
pub spec fn respects(circles: [Size], team: Set<Size>) -> Bool {
  every taster in 0..circles.size { team.has(circles[taster]) == team.has(taster) }
}

pub spec fn is_on_one_side(cell: Cell, team: Set<Size>) -> Bool {
  every a, _ in cell {
    every b, _ in cell { team.has(a) == team.has(b) }
  }
}

fn join_tasters(edit circles: List<Size>, cell: Cell) {
  claim circles.size == (old circles).size
  claim every team: Set<Size> {
    if respects(old circles, team) and is_on_one_side(cell, team) { respects(circles, team) }
  }

  tasters = cell.keys()
  first = tasters.first() else return
  for taster in tasters {
    kept = circles[first]
    merged = circles[taster]
    if merged != kept {
      circles = circles.map(circle => if circle == merged { kept } else { circle })
    }
  }
}
