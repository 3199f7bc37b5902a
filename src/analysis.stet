// Puts the steps together, from a panel's scores to all that's printed and drawn.
import ./bias
import ./grouping { has_equal_say }
import ./links { is_unlinked, joins_only_linked, keeps_apart, was_scored_by_any }
import ./panel { Dish, Panel, has_least_totals }
import ./ranking { Entry, Rank }
import ./readings { Calibration, Reading, is_corrected, is_reading_of }
import ./ring { Ring }
import ./scale { Points, Scale, to_points }
import ./spoke { Spoke }
import ./spoke_order
import ./targets { Target }
import ./tasters { Tasters }

// One dish's results. `spokes` is in the order of the chart.
pub data Profile { spokes: List<Spoke>, entry: Entry, rank: Rank? }

// `order` has each spoke's quality. `biases` follows the panel's tasters, with none for one who
// shared nothing, and `profiles` follows its dishes.
pub data Analysis {
  scale: Scale,
  order: Ring,
  tasters: Tasters,
  biases: List<Points?>,
  profiles: List<Profile>,
}

pub fn analyze(panel: Panel, targets: [Target], scale: Scale) -> Analysis {
  claim result.profiles.size == panel.dishes.size and result.order.size == panel.qualities.size
  claim result.scale == scale
  claim joins_only_linked(result.tasters.circles, panel.dishes, scale)

  // Every dish has the same spokes in the same order, each with its own count and target.
  claim every dish, profile in result.profiles {
    profile.spokes.size == result.order.size and every at, quality in result.order {
      is_reading_of(profile.spokes[at].reading, panel.dishes[dish].cells[quality], scale)
        and profile.spokes[at].target == targets[dish][quality]
    }
  }

  // Every average is corrected by one set of biases, which leaves no taster generous or harsh.
  spec fitted = bias.estimate(panel, Tasters.of(panel, scale), scale)
  claim bias.is_fair(fitted, panel, Tasters.of(panel, scale), scale)
  claim every dish, profile in result.profiles {
    every at, quality in result.order {
      is_corrected(profile.spokes[at].reading, panel.dishes[dish].cells[quality], fitted, scale)
    }
  }

  // The biases that are shown are those, to the hundredth.
  claim every taster, shown in result.biases { shown is none or shown == to_points(fitted[taster]) }

  // A chef is never told to cut down on what isn't there, given a target that's on the scale.
  claim every dish, profile in result.profiles {
    every at, quality in result.order {
      if has_least_totals(panel.dishes[dish].cells[quality], scale)
          and targets[dish][quality] is some(target)
          and target >= scale.lowest() {
        profile.spokes[at].mark() != :too_high
      }
    }
  }

  // A dish is ranked within its group, and a group never spans a break in the chain of tasters.
  claim every profile in result.profiles {
    profile.entry.gap == ranking.mean_gap(profile.spokes)
      and profile.rank == ranking.rank(profile.entry, result.profiles.map(other => other.entry))
  }

  claim every team: Set<Size> {
    if keeps_apart(panel.dishes, team) {
      every a, first in result.profiles {
        every b, second in result.profiles {
          if first.entry.group == second.entry.group {
            was_scored_by_any(panel.dishes[a], team) == was_scored_by_any(panel.dishes[b], team)
          }
        }
      }
    }
  }

  // Tasters who aren't linked to the rest never have more say in one dish of a group than in
  // another.
  claim every team: Set<Size> {
    if is_unlinked(panel.dishes, team, scale) {
      every a, first in result.profiles {
        every b, second in result.profiles {
          if first.entry.group == second.entry.group {
            has_equal_say(team, panel.dishes[a], targets[a], panel.dishes[b], targets[b], scale)
          }
        }
      }
    }
  }

  tasters = Tasters.of(panel, scale)
  groups = grouping.find_groups(panel, targets, tasters, scale)
  biases = bias.estimate(panel, tasters, scale)
  calibration = Calibration.new(panel, tasters, biases, scale)
  readings = panel.dishes.map(dish => calibration.read(dish))

  // Without this step, the claim about each spoke's reading takes a long search.
  prove every dish, own in readings {
    every quality, reading in own {
      is_reading_of(reading, panel.dishes[dish].cells[quality], scale)
    }
  }

  order = choose_order(readings, groups, panel.qualities.size)
  spokes = List.filled_by(readings.size, dish => {
    order.map(quality => Spoke { reading: readings[dish][quality], target: targets[dish][quality] })
  })

  Analysis {
    scale,
    order,
    tasters,
    biases: known_biases(biases, tasters.circles),
    profiles: ranked(spokes, groups),
  }
}

fn choose_order(readings: [List<Reading>], groups: [Size], quality_count: Size) -> Ring {
  claim result.size == quality_count

  var by_group = Map<Size, spoke_order.GroupReadings>()
  for dish, group in groups { by_group.get_or_insert(group, []).push(readings[dish]) }
  spoke_order.choose(by_group.values(), quality_count)
}

fn ranked(spokes: [List<Spoke>], groups: [Size]) -> List<Profile> {
  claim result.size == spokes.size
  claim every dish, profile in result {
    profile.spokes == spokes[dish]
      and profile.entry.group == groups[dish]
      and profile.entry.gap == ranking.mean_gap(profile.spokes)
      and profile.rank == ranking.rank(profile.entry, result.map(other => other.entry))
  }

  entries = List.filled_by(spokes.size, dish => {
    Entry { group: groups[dish], gap: ranking.mean_gap(spokes[dish]) }
  })

  List.filled_by(spokes.size, dish => {
    Profile {
      spokes: spokes[dish],
      entry: entries[dish],
      rank: ranking.rank(entries[dish], entries),
    }
  })
}

fn known_biases(biases: [F64], circles: [Size]) -> List<Points?> {
  claim result.size == biases.size
  claim every taster, shown in result { shown is none or shown == to_points(biases[taster]) }

  var sizes = List.filled(circles.size, 0)
  for circle in circles { sizes[circle] += 1 }
  List.filled_by(biases.size, taster => {
    if sizes[circles[taster]] > 1 { some(to_points(biases[taster])) } else { none }
  })
}

// Whether these are all the dishes of one group, and no others.
pub spec fn Analysis.is_whole_group(self, dishes: [Size]) -> Bool {
  dishes.size > 0 and every dish in dishes {
    dish < @profiles.size and every other, profile in @profiles {
      dishes.has(other) == (profile.entry.group == @profiles[dish].entry.group)
    }
  }
}

// Whether dish `a` is listed before dish `b`, if they're in one group.
pub spec fn Analysis.lists_before(self, a: Size, b: Size) -> Bool {
  match (@profiles[a].rank, @profiles[b].rank) {
    (some(first), some(second)) => (first.place, a) < (second.place, b)
    (some(_), none) => true
    (none, some(_)) => false
    (none, none) => a < b
  }
}

// Returns each group's dishes, closest to target first, and then those that aren't ranked. The
// groups are in the order of the file, which says nothing about how good they are.
pub fn Analysis.groups(self) -> List<List<Size>> {
  claim every dish in 0..@profiles.size {
    any listed in result { listed.has(dish) }
  }

  claim every listed in result { @is_whole_group(listed) }

  // The order within a group and the order of the groups are strict, so no dish is listed twice.
  claim every listed in result {
    every a in 0..listed.size {
      every b in a + 1..listed.size { @lists_before(listed[a], listed[b]) }
    }
  }

  claim every a in 0..result.size {
    every b in a + 1..result.size {
      any first in result[a] {
        every later in result[b] { first < later }
      }
    }
  }

  @groups_in_file_order().map(dishes => @by_place(dishes))
}

fn Analysis.groups_in_file_order(self) -> List<List<Size>> {
  claim every dish in 0..@profiles.size {
    any listed in result { listed.has(dish) }
  }

  claim every listed in result { @is_whole_group(listed) and is_rising(listed) }
  claim every a in 0..result.size {
    every b in a + 1..result.size { result[a][0] < result[b][0] }
  }

  var by_group = Map<Size, List<Size>>()
  for dish, profile in @profiles {
    invariant every done in 0..dish {
      by_group.get(@profiles[done].entry.group) is some(listed) and listed.has(done)
    }

    invariant every group, listed in by_group {
      listed.size > 0
        and is_rising(listed)
        and every done in listed { done < dish and @profiles[done].entry.group == group }
    }

    invariant every a in 0..by_group.size {
      every b in a + 1..by_group.size {
        by_group.entry_list()[a].value[0] < by_group.entry_list()[b].value[0]
      }
    }

    by_group.get_or_insert(profile.entry.group, []).push(dish)
  }

  by_group.values()
}

spec fn is_rising(dishes: [Size]) -> Bool {
  every a in 0..dishes.size {
    every b in a + 1..dishes.size { dishes[a] < dishes[b] }
  }
}

fn Analysis.by_place(self, dishes: [Size]) -> List<Size> {
  proved require is_rising(dishes) and every dish in dishes { dish < @profiles.size }
  claim is_permutation(result, dishes)
  claim every a in 0..result.size {
    every b in a + 1..result.size { @lists_before(result[a], result[b]) }
  }

  dishes.sorted_by(dish => (@profiles[dish].rank is none, @profiles[dish].rank?.place else 0))
}
