// Works out who and what can be compared.
//
// Two tasters can be compared if they scored the same quality of the same dish and it isn't absent,
// or if a chain of such pairs joins them. Tasters who are joined form a circle. Nothing says
// whether one circle is harsher than another, so dishes are only comparable if they were scored by
// the same circles, and no quality went to one circle for one dish and to another for the other.
// That goes by the scores that count, which are those that a dish would be ranked on.
import ./panel { Cell, Dish, Panel, compares_tasters, is_absent }
import ./scale { Scale }
import ./targets { Target }

// Whether no dish was scored both by one of `team` and by someone outside it. No chain of shared
// tasters leads out of such a team, and the tasters that any dish's chains reach are such a team.
pub spec fn keeps_apart(dishes: [Dish], team: Set<Size>) -> Bool {
  every dish in dishes {
    every taster: Size {
      if was_scored_by(dish, taster) { team.has(taster) == was_scored_by_any(dish, team) }
    }
  }
}

pub spec fn was_scored_by(dish: Dish, taster: Size) -> Bool {
  any cell in dish.cells { cell.has(taster) }
}

pub spec fn was_scored_by_any(dish: Dish, team: Set<Size>) -> Bool {
  any cell in dish.cells {
    any taster, _ in cell { team.has(taster) }
  }
}

pub spec fn has_level(target: Target, quality: Int) -> Bool { target.get(quality) is some(some(_)) }

// Whether anyone in `team` scored a quality that the dish has a target for.
pub spec fn was_judged_by_any(dish: Dish, target: Target, team: Set<Size>) -> Bool {
  any quality, cell in dish.cells {
    has_level(target, quality) and any taster, _ in cell { team.has(taster) }
  }
}

// Whether this quality's scores count when the dish is grouped. They do if it has a target, or if
// no quality has both a target and a score.
pub spec fn counts(dish: Dish, target: Target, quality: Int) -> Bool {
  has_level(target, quality)
    or every other, cell in dish.cells { cell.is_empty() or not has_level(target, other) }
}

// Whether anyone in `team` gave the dish a score that counts.
pub spec fn was_counted_for_any(dish: Dish, target: Target, team: Set<Size>) -> Bool {
  any quality, cell in dish.cells {
    counts(dish, target, quality) and any taster, _ in cell { team.has(taster) }
  }
}

// Whether nobody in `team` shares a score with anyone outside it, except for an absent quality.
// Then nothing shows whether the team is harsher than the rest.
pub spec fn is_unlinked(dishes: [Dish], team: Set<Size>, scale: Scale) -> Bool {
  every dish in dishes {
    every cell in dish.cells { is_absent(cell, scale) or is_on_one_side(cell, team) }
  }
}

// Whether no quality was scored inside the team for one dish and outside it for the other, leaving
// aside those that are absent or don't count.
pub spec fn are_judged_alike(
  a: Dish,
  a_target: Target,
  b: Dish,
  b_target: Target,
  team: Set<Size>,
  scale: Scale,
) -> Bool {
  every quality in 0..min(a.cells.size, b.cells.size) {
    if counts(a, a_target, quality)
        and counts(b, b_target, quality)
        and not is_absent(a.cells[quality], scale)
        and not is_absent(b.cells[quality], scale) {
      every first, _ in a.cells[quality] {
        every second, _ in b.cells[quality] { team.has(first) == team.has(second) }
      }
    }
  }
}

// Returns each taster's circle, which is known by one of its members.
pub fn find_circles(panel: Panel, scale: Scale) -> List<Size> {
  claim result.size == panel.tasters.size
  claim every team: Set<Size> {
    if is_unlinked(panel.dishes, team, scale) { respects(result, team) }
  }

  claim every team: Set<Size> {
    if keeps_apart(panel.dishes, team) { respects(result, team) }
  }

  prove every team: Set<Size> {
    if keeps_apart(panel.dishes, team) { is_unlinked(panel.dishes, team, scale) }
  }

  var circles: List<Size> = List.filled_by(panel.tasters.size, taster => taster)
  for dish in panel.dishes {
    invariant every team: Set<Size> {
      if is_unlinked(panel.dishes, team, scale) { respects(circles, team) }
    }

    for cell in dish.cells {
      if compares_tasters(cell, scale) { join_tasters(edit circles, cell) }
    }
  }

  circles
}

// Whether every circle is wholly inside the team, or wholly outside it.
pub spec fn respects(circles: [Size], team: Set<Size>) -> Bool {
  every taster in 0..circles.size { team.has(circles[taster]) == team.has(taster) }
}

pub spec fn is_on_one_side(cell: Cell, team: Set<Size>) -> Bool {
  every a, _ in cell {
    every b, _ in cell { team.has(a) == team.has(b) }
  }
}

fn join_tasters(edit circles: List<Size>, cell: Cell) {
  claim circles.size == (old circles).size
  claim every team: Set<Size> {
    if respects(old circles, team) and is_on_one_side(cell, team) { respects(circles, team) }
  }

  tasters = cell.keys()
  first = tasters.first() else return
  for taster in tasters {
    kept = circles[first]
    merged = circles[taster]
    if merged != kept {
      circles = circles.map(circle => if circle == merged { kept } else { circle })
    }
  }
}

// Returns the dish with just the scores that count.
fn counted_part(dish: Dish, target: Target) -> Dish {
  claim result.cells.size == dish.cells.size
  claim every quality, cell in result.cells {
    if counts(dish, target, quality) {
      identical(cell, dish.cells[quality])
    } else {
      cell.is_empty()
    }
  }

  aimed = List<Cell>.filled_by(dish.cells.size, quality => {
    if target[quality] is none { Map() } else { dish.cells[quality] }
  })

  if aimed.all(cell => cell.is_empty()) { dish } else { Dish { name: dish.name, cells: aimed } }
}

// Returns the circles whose tasters scored the dish, even if only for a quality that's absent.
fn circles_of(dish: Dish, circles: [Size]) -> Set<Size> {
  claim every team: Set<Size> {
    if respects(circles, team) {
      was_scored_by_any(dish, team) == any circle in result { team.has(circle) }
    }
  }

  Set.of(dish.cells.flat_map(cell => cell.keys()).map(taster => circles[taster]))
}

// Returns the circle whose biases correct the cell, or none if it's empty or its quality is absent.
fn correcting_circle(cell: Cell, circles: [Size], scale: Scale) -> Size? {
  if cell.is_empty() or is_absent(cell, scale) { none } else { circles[cell.keys()[0]] }
}

// Whether the two cells' tasters are all inside the team or all outside it, or a quality is absent.
pub spec fn are_on_one_side(a: Cell, b: Cell, team: Set<Size>, scale: Scale) -> Bool {
  is_absent(a, scale) or is_absent(b, scale) or every first, _ in a {
    every second, _ in b { team.has(first) == team.has(second) }
  }
}

// Whether the two cells were corrected by different circles, so that their averages could differ
// just because one circle is the harsher.
pub fn are_corrected_apart(a: Cell, b: Cell, circles: [Size], scale: Scale) -> Bool {
  claim every team: Set<Size> {
    if not result
        and respects(circles, team)
        and (is_absent(a, scale) or is_on_one_side(a, team))
        and (is_absent(b, scale) or is_on_one_side(b, team)) {
      are_on_one_side(a, b, team, scale)
    }
  }

  correcting_circle(a, circles, scale) is some(first)
    and correcting_circle(b, circles, scale) is some(second)
    and first != second
}

// Who gave the scores that count, for a dish or for all the dishes of a group. `by_quality` has
// each quality's correcting circle.
data Judges { circles: Set<Size>, by_quality: List<Size?> }

spec fn Judges.reach(self, team: Set<Size>) -> Bool {
  any circle in @circles { team.has(circle) }
}

// Whether each quality that counts and was corrected was corrected by the circle given here.
spec fn Judges.covers(self, dish: Dish, target: Target, circles: [Size], scale: Scale) -> Bool {
  every quality, cell in dish.cells {
    if counts(dish, target, quality) and not cell.is_empty() and not is_absent(cell, scale) {
      @by_quality.get(quality) is some(some(circle)) and circles.get(cell.keys()[0]) == circle
    }
  }
}

spec fn Judges.agrees_with(self, other: Judges) -> Bool {
  other.by_quality.size == @by_quality.size and every quality, circle in @by_quality {
    circle is none or other.by_quality[quality] is none or circle == other.by_quality[quality]
  }
}

fn Judges.of(dish: Dish, target: Target, circles: [Size], scale: Scale) -> Judges {
  claim result.covers(dish, target, circles, scale)
  claim every team: Set<Size> {
    if respects(circles, team) {
      result.reach(team) == was_counted_for_any(dish, target, team)
    }
  }

  counted = counted_part(dish, target)
  Judges {
    circles: circles_of(counted, circles),
    by_quality: counted.cells.map(cell => correcting_circle(cell, circles, scale)),
  }
}

fn Judges.is_comparable_to(self, other: Judges) -> Bool {
  require other.by_quality.size == @by_quality.size
  claim if result { @agrees_with(other) }
  claim if result {
    every team: Set<Size> { @reach(team) == other.reach(team) }
  }

  if @circles.is_empty() or @circles != other.circles { return false }
  for quality, circle in @by_quality {
    if circle is some(own) and other.by_quality[quality] is some(theirs) and own != theirs {
      return false
    }
  }

  true
}

fn Judges.include(edit self, other: Judges) {
  claim identical(@circles, old @circles)
  claim every quality, circle in old @by_quality {
    @by_quality.get(quality) == some(circle else other.by_quality[quality])
  }

  @by_quality = List.filled_by(@by_quality.size, quality => {
    @by_quality[quality] else other.by_quality[quality]
  })
}

data Group { first_dish: Size, judges: Judges }

// Returns each dish's group, which is known by its first dish. A dish joins the first group with
// all of whose dishes it can be compared. One that has no scores at all is in a group of its own.
pub fn find_groups(panel: Panel, targets: [Target], scale: Scale) -> List<Size> {
  require targets.size == panel.dishes.size
  claim result.size == panel.dishes.size
  claim every dish in 0..result.size { result[dish] <= dish }
  claim every team: Set<Size> {
    if keeps_apart(panel.dishes, team) {
      every dish in 0..result.size {
        was_scored_by_any(panel.dishes[dish], team)
          == was_scored_by_any(panel.dishes[result[dish]], team)
      }
    }
  }

  claim every team: Set<Size> {
    if is_unlinked(panel.dishes, team, scale) {
      every a, first in result {
        every b, second in result {
          if first == second {
            are_judged_alike(panel.dishes[a], targets[a], panel.dishes[b], targets[b], team, scale)
          }
        }
      }
    }
  }

  claim every team: Set<Size> {
    if is_unlinked(panel.dishes, team, scale) {
      every dish, first in result {
        was_counted_for_any(panel.dishes[dish], targets[dish], team)
          == was_counted_for_any(panel.dishes[first], targets[first], team)
      }
    }
  }

  circles = find_circles(panel, scale)
  var groups = List<Group>(), firsts = List<Size>()
  for at, dish in panel.dishes {
    invariant firsts.size == at
    invariant every group in groups { group.first_dish < at }
    invariant every done, first in firsts { first <= done }
    invariant every team: Set<Size> {
      if is_unlinked(panel.dishes, team, scale) {
        every group in groups {
          was_counted_for_any(panel.dishes[group.first_dish], targets[group.first_dish], team)
            == group.judges.reach(team)
        }
      }
    }

    invariant every team: Set<Size> {
      if is_unlinked(panel.dishes, team, scale) {
        every done, first in firsts {
          was_counted_for_any(panel.dishes[done], targets[done], team)
            == was_counted_for_any(panel.dishes[first], targets[first], team)
        }
      }
    }

    invariant every a, first in groups {
      every b, second in groups { a == b or first.first_dish != second.first_dish }
    }

    invariant every first in firsts {
      any group in groups { group.first_dish == first }
    }

    invariant every group in groups {
      every done, first in firsts {
        if first == group.first_dish {
          group.judges.covers(panel.dishes[done], targets[done], circles, scale)
        }
      }
    }

    judges = Judges.of(dish, targets[at], circles, scale)
    if groups.find_where(group => group.judges.is_comparable_to(judges)) is some(found) {
      groups[found].judges.include(judges)
      firsts.push(groups[found].first_dish)
    } else {
      groups.push(Group { first_dish: at, judges })
      firsts.push(at)
    }
  }

  // A cell's tasters are all on the same side as the circle that corrects it.
  prove every team: Set<Size> {
    if is_unlinked(panel.dishes, team, scale) {
      every dish in panel.dishes {
        every cell in dish.cells {
          if not is_absent(cell, scale) {
            every taster, _ in cell {
              if circles.get(cell.keys()[0]) is some(circle) {
                team.has(taster) == team.has(circle)
              }
            }
          }
        }
      }
    }
  }

  // Two dishes of a group were corrected by the same circles, which are the group's.
  prove every a, first in firsts {
    every b, second in firsts {
      if first == second {
        any group in groups {
          group.judges.covers(panel.dishes[a], targets[a], circles, scale)
            and group.judges.covers(panel.dishes[b], targets[b], circles, scale)
        }
      }
    }
  }

  proof some_score_counts(panel.dishes, targets)
  firsts
}

// A dish that has a score has one that counts, so grouping by those never bridges a broken chain.
proof fn some_score_counts(dishes: [Dish], targets: [Target]) {
  require targets.size == dishes.size
  claim every team: Set<Size> {
    if keeps_apart(dishes, team) {
      every at, dish in dishes {
        was_counted_for_any(dish, targets[at], team) == was_scored_by_any(dish, team)
      }
    }
  }
}
