// Works out which dishes can be ranked against each other.
//
// Nothing says whether one circle of tasters is harsher than another, so dishes are only comparable
// if one circle scored them both, or if each quality went to the same circles in both. That goes by
// the scores that count, which are those that a dish would be ranked on, and that a harsh taster
// could have lowered.
part lemmas/grouping

import ./links { is_unlinked, joins_only_linked, keeps_apart, respects, was_scored_by_any }
import ./panel { Cell, Dish, Panel, has_least_totals, is_absent }
import ./scale { Scale }
import ./targets { Target }
import ./tasters { Tasters }

pub spec fn has_level(target: Target, quality: Int) -> Bool { target.get(quality) is some(some(_)) }

// Whether the quality has scores and a target. If none has both, scores are enough.
pub spec fn is_judged_on(dish: Dish, target: Target, quality: Int) -> Bool {
  dish.cells.get(quality) is some(own)
    and not own.is_empty()
    and (has_level(target, quality)
      or every other, cell in dish.cells { cell.is_empty() or not has_level(target, other) })
}

// Whether this quality's scores count when the dish is grouped. Of those that it's judged on, the
// absent ones only count if there are no others.
pub spec fn counts(dish: Dish, target: Target, quality: Int, scale: Scale) -> Bool {
  is_judged_on(dish, target, quality)
    and (not has_least_totals(dish.cells[quality], scale) or every other, cell in dish.cells {
      has_least_totals(cell, scale) or not is_judged_on(dish, target, other)
    })
}

// Whether the quality counts, and someone in `team` scored it.
pub spec fn has_say(
  team: Set<Size>,
  dish: Dish,
  target: Target,
  quality: Int,
  scale: Scale,
) -> Bool {
  counts(dish, target, quality, scale) and any taster, _ in dish.cells[quality] { team.has(taster) }
}

// Whether anyone in `team` gave the dish a score that counts.
pub spec fn was_counted_for_any(dish: Dish, target: Target, team: Set<Size>, scale: Scale) -> Bool {
  any quality in 0..dish.cells.size { has_say(team, dish, target, quality, scale) }
}

// Whether nobody outside `team` gave the dish a score that counts.
pub spec fn has_whole_say(team: Set<Size>, dish: Dish, target: Target, scale: Scale) -> Bool {
  every quality, cell in dish.cells {
    if counts(dish, target, quality, scale) {
      every taster, _ in cell { team.has(taster) }
    }
  }
}

// Whether the team has no say in either dish, or the whole say in both, or else a say in the same
// qualities, out of the same ones that count.
pub spec fn has_equal_say(
  team: Set<Size>,
  a: Dish,
  a_target: Target,
  b: Dish,
  b_target: Target,
  scale: Scale,
) -> Bool {
  has_some = was_counted_for_any(a, a_target, team, scale)
  has_some == was_counted_for_any(b, b_target, team, scale)
    and (not has_some
      or (has_whole_say(team, a, a_target, scale) and has_whole_say(team, b, b_target, scale))
      or every quality: Size {
        counts(a, a_target, quality, scale) == counts(b, b_target, quality, scale)
          and has_say(team, a, a_target, quality, scale)
            == has_say(team, b, b_target, quality, scale)
      })
}

// Returns each dish's group, which is known by its first dish. One that has no scores at all is in
// a group of its own.
pub fn find_groups(panel: Panel, targets: [Target], tasters: Tasters, scale: Scale) -> List<Size> {
  require targets.size == panel.dishes.size
  proved require joins_only_linked(tasters.circles, panel.dishes, scale)
  claim result.size == panel.dishes.size
  claim every dish in 0..result.size { result[dish] <= dish }
  claim every team: Set<Size> {
    if keeps_apart(panel.dishes, team) {
      every dish in 0..result.size {
        was_scored_by_any(panel.dishes[dish], team)
          == was_scored_by_any(panel.dishes[result[dish]], team)
      }
    }
  }

  claim every team: Set<Size> {
    if is_unlinked(panel.dishes, team, scale) {
      every a, first in result {
        every b, second in result {
          if first == second {
            has_equal_say(team, panel.dishes[a], targets[a], panel.dishes[b], targets[b], scale)
          }
        }
      }
    }
  }

  circles = tasters.circles
  judges = List.filled_by(
    panel.dishes.size,
    at => judges_of(panel.dishes[at], targets[at], circles, scale),
  )

  prove every a, first in panel.dishes {
    every b, second in panel.dishes {
      if judges[a] is some(own) and judges[b] == own {
        every team: Set<Size> {
          if respects(circles, team) {
            has_equal_say(team, first, targets[a], second, targets[b], scale)
          }
        }
      }
    }
  } by {
    if judges[a] is some(own) {
      same_judges_have_equal_say(own, first, targets[a], second, targets[b], circles, scale)
    }
  }

  proof some_score_counts(panel.dishes, targets, scale)
  first_with_same(judges)
}

// Returns whether each quality's scores count.
fn find_counted(dish: Dish, target: Target, scale: Scale) -> List<Bool> {
  claim result.size == dish.cells.size
  claim every quality, is_counted in result { is_counted == counts(dish, target, quality, scale) }

  size = dish.cells.size
  scored = dish.cells.map(cell => not cell.is_empty())
  aimed = List.filled_by(size, quality => scored[quality] and target[quality] is not none)
  judged = if aimed.has(true) { aimed } else { scored }
  present =
    List.filled_by(size, quality => judged[quality] and not is_absent(dish.cells[quality], scale))
  if present.has(true) { present } else { judged }
}

// Who gave a dish's scores that count. Two dishes can be compared just when these are equal.
type Judges = one_circle(Size) | by_quality(List<List<Size>>)

spec fn Judges.are_of(self, dish: Dish, target: Target, circles: [Size], scale: Scale) -> Bool {
  match self {
    :one_circle(circle) => (any quality in 0..dish.cells.size {
      counts(dish, target, quality, scale)
    })
      and every quality, cell in dish.cells {
        if counts(dish, target, quality, scale) {
          every taster, _ in cell { circles.get(taster) == circle }
        }
      }
    :by_quality(lists) => lists.size == dish.cells.size and every quality, cell in dish.cells {
      if counts(dish, target, quality, scale) {
        are_circles_of(lists[quality], cell, circles)
      } else {
        lists[quality].is_empty()
      }
    }
  }
}

spec fn are_circles_of(listed: [Size], cell: Cell, circles: [Size]) -> Bool {
  (every taster, _ in cell { circles.get(taster) is some(circle) and listed.has(circle) })
    and every circle in listed {
      any taster, _ in cell { circles.get(taster) == circle }
    }
}

// Returns none for a dish with no scores.
fn judges_of(dish: Dish, target: Target, circles: [Size], scale: Scale) -> Judges? {
  claim if result is some(judges) { judges.are_of(dish, target, circles, scale) }

  is_counted = find_counted(dish, target, scale)
  by_quality = List<List<Size>>.filled_by(dish.cells.size, quality => {
    if is_counted[quality] { circles_of(dish.cells[quality], circles) } else { [] }
  })

  all = by_quality.flat_map(own => own)
  first = try all.first()
  if all.all(circle => circle == first) { :one_circle(first) } else { :by_quality(by_quality) }
}

// Returns the circles of the cell's tasters, in order. Only an absent quality can have several.
fn circles_of(cell: Cell, circles: [Size]) -> List<Size> {
  claim are_circles_of(result, cell, circles)

  Set.of(cell.keys().map(taster => circles[taster])).keys().sorted()
}

// Returns the first dish that has the same judges as each, or else the dish itself.
fn first_with_same(judges: [Judges?]) -> List<Size> {
  claim result.size == judges.size
  claim every at, first in result {
    first == at or (first < at and judges[at] is not none and judges[first] == judges[at])
  }

  var by_judges = Map<Judges, Size>(), firsts = List<Size>()
  for at, own in judges {
    invariant every known, first in by_judges { first < at and judges[first] == known }

    firsts.push(if own is some(known) { by_judges.get_or_insert(known, at) } else { at })
  }

  firsts
}

// Whether no quality was scored inside the team for one dish and outside it for the other, leaving
// aside those that are absent or don't count.
spec fn are_judged_alike(
  a: Dish,
  a_target: Target,
  b: Dish,
  b_target: Target,
  team: Set<Size>,
  scale: Scale,
) -> Bool {
  every quality in 0..min(a.cells.size, b.cells.size) {
    if is_judged_on(a, a_target, quality)
        and is_judged_on(b, b_target, quality)
        and not has_least_totals(a.cells[quality], scale)
        and not has_least_totals(b.cells[quality], scale) {
      every first, _ in a.cells[quality] {
        every second, _ in b.cells[quality] { team.has(first) == team.has(second) }
      }
    }
  }
}

// With find_groups's claim of equal say, this says that within a group, a quality that counts is
// never compared across tasters who aren't linked. If it isn't absent, an unlinked team has either
// all of its tasters or none.
pub proof fn equal_say_judges_alike(dishes: [Dish], targets: [Target], scale: Scale) {
  require targets.size == dishes.size
  claim every team: Set<Size> {
    if is_unlinked(dishes, team, scale) {
      every a, first in dishes {
        every b, second in dishes {
          if has_equal_say(team, first, targets[a], second, targets[b], scale) {
            are_judged_alike(first, targets[a], second, targets[b], team, scale)
          }
        }
      }
    }
  }
}
