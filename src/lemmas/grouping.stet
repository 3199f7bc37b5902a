// Why dishes that have the same judges can be ranked together.
part of grouping

proof fn same_judges_have_equal_say(
  judges: Judges,
  a: Dish,
  a_target: Target,
  b: Dish,
  b_target: Target,
  circles: [Size],
  scale: Scale,
) {
  require judges.are_of(a, a_target, circles, scale), judges.are_of(b, b_target, circles, scale)
  claim every team: Set<Size> {
    if respects(circles, team) { has_equal_say(team, a, a_target, b, b_target, scale) }
  }
}

// A dish that has a score has one that counts, so grouping by those never bridges a broken chain.
proof fn some_score_counts(dishes: [Dish], targets: [Target], scale: Scale) {
  require targets.size == dishes.size
  claim every team: Set<Size> {
    if keeps_apart(dishes, team) {
      every at, dish in dishes {
        was_counted_for_any(dish, targets[at], team, scale) == was_scored_by_any(dish, team)
      }
    }
  }
}
