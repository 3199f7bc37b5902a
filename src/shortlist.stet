// Picks the dishes that came closest to their targets. Each group has a list of its own, since a
// smaller mean gap in another group may only mean that its tasters were harsher or more generous.
import ./analysis { Analysis }
import ./ranking
import ./scale { Points }

// How many dishes were asked for.
pub type Length = Int where it >= 1

pub data Pick { dish: Size, gap: Points }

// A number that's too large to hold is still a whole number, and lists every dish.
pub fn read_length(text: Str) -> Length? {
  Length.of(try text.trim_prefix("+").bytes.parse_size_clamped())
}

spec fn is_ranked(analysis: Analysis) -> Bool {
  every profile in analysis.profiles {
    profile.rank == ranking.rank(profile.entry, analysis.profiles.map(other => other.entry))
  }
}

// Whether the dish has a mean gap, and fewer than `length` in its group have a smaller one.
spec fn makes_the_cut(analysis: Analysis, dish: Size, length: Int) -> Bool {
  entry = analysis.profiles[dish].entry
  entry.gap is some(own)
    and length > analysis.profiles
      .map(other => other.entry)
      .count(other => other.group == entry.group and other.gap is some(gap) and gap < own)
}

// Whether these are just the dishes that make the cut, each with its own mean gap.
spec fn are_picked_from(picks: [Pick], dishes: [Size], analysis: Analysis, length: Int) -> Bool {
  (every pick in picks {
    dishes.has(pick.dish)
      and analysis.profiles[pick.dish].entry.gap == pick.gap
      and makes_the_cut(analysis, pick.dish, length)
  })
    and every dish in dishes {
      if makes_the_cut(analysis, dish, length) {
        any pick in picks { pick.dish == dish }
      }
    }
}

// Smallest first, and then in the order of the file. It's strict, so no dish is there twice.
spec fn is_in_order(picks: [Pick]) -> Bool {
  every a in 0..picks.size {
    every b in a + 1..picks.size {
      (picks[a].gap, picks[a].dish) < (picks[b].gap, picks[b].dish)
    }
  }
}

// Returns a list for each of `analysis.groups()`, which is empty if the group has no mean gap.
pub fn choose(analysis: Analysis, length: Length) -> List<List<Pick>> {
  proved require is_ranked(analysis)
  claim result.size == analysis.groups().size
  claim every at, picks in result {
    are_picked_from(picks, analysis.groups()[at], analysis, length) and is_in_order(picks)
  }

  // No list sets a dish against one from another group.
  claim every picks in result {
    every a in picks {
      every b in picks {
        analysis.profiles[a.dish].entry.group == analysis.profiles[b.dish].entry.group
      }
    }
  }

  analysis.groups().map(dishes => closest(analysis, dishes, length))
}

// `dishes` is one group, by place. Equal gaps share a place, so a tie is never cut in two.
fn closest(analysis: Analysis, dishes: [Size], length: Length) -> List<Pick> {
  proved require is_ranked(analysis) and analysis.is_whole_group(dishes)
  proved require every a in 0..dishes.size {
    every b in a + 1..dishes.size { analysis.lists_before(dishes[a], dishes[b]) }
  }

  claim are_picked_from(result, dishes, analysis, length) and is_in_order(result)

  var picks = List<Pick>()
  for done, dish in dishes {
    invariant are_picked_from(picks, dishes[..done], analysis, length) and is_in_order(picks)

    profile = analysis.profiles[dish]
    place = profile.rank?.place else 1  // A dish with no rival has nothing ahead of it.
    if profile.entry.gap is some(gap) and place <= length { picks.push(Pick { dish, gap }) }
  }

  picks
}
