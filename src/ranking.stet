// Ranks dishes by how close they come to their targets.
import ./scale { Points }
import ./spoke { Spoke }

// How many hundredths lie between a spoke's average and its target, if it has both.
pub spec fn distance(spoke: Spoke) -> Int {
  if spoke.reading.average is some(average) and spoke.target is some(target) {
    max(average.units - target.units, target.units - average.units)
  } else {
    0
  }
}

// Returns the mean distance from the target, over the qualities that have one. Returns none if
// nobody scored one of those, since a dish could otherwise win by not being tasted for its fault.
pub fn mean_gap(spokes: [Spoke]) -> Points? {
  claim (result is none)
    == (spokes.all(spoke => spoke.target is none)
      or spokes.any(spoke => spoke.target is not none and spoke.reading.average is none))

  // It's the nearest hundredth to the exact mean, and the even one if two are as near.
  spec count = spokes.count(spoke => spoke.target is not none)
  claim if result is some(gap) {
    error = 2 * (gap.units * count - spokes.sum(spoke => distance(spoke))).abs()
    error < count or (error == count and gap.units % 2 == 0)
  }

  // A dish that's on every target is perfect, and no dish does better.
  claim if result is some(gap) {
    gap >= 0
      and if spokes.all(spoke => spoke.target is none or spoke.reading.average == spoke.target) {
        gap == 0
      }
  }

  aimed = spokes.count(spoke => spoke.target is not none)
  if aimed == 0 or spokes.any(spoke => spoke.lacks_score()) { return none }
  var total: Points = 0
  for done, spoke in spokes {
    invariant total.units == spokes[..done].sum(other => distance(other))

    if spoke.difference() is some(difference) { total += difference.abs() }
  }

  total.div(aimed, :half_even)
}

pub data Entry { group: Size, gap: Points? }

// Equal gaps share a place.
pub data Rank { place: Size, out_of: Size }

// Returns none for a dish that has no gap, or nothing to be ranked against.
pub fn rank(entry: Entry, entries: [Entry]) -> Rank? {
  spec out_of = entries.count(other => other.group == entry.group and other.gap is not none)
  claim (result is none) == (entry.gap is none or out_of < 2)
  claim if result is some(found) and entry.gap is some(own) {
    found.out_of == out_of
      and found.place
        == 1 + entries.count(
          other => other.group == entry.group and other.gap is some(gap) and gap < own
        )
  }

  own_gap = try entry.gap
  var rivals = 0, closer = 0
  for other in entries {
    if other.group == entry.group and other.gap is some(gap) {
      rivals += 1
      if gap < own_gap { closer += 1 }
    }
  }

  if rivals < 2 { none } else { Rank { place: closer + 1, out_of: rivals } }
}

// However well a dish from another group does, it doesn't move this one.
pub proof fn outsiders_are_ignored(
  entry: Entry,
  entries: [Entry],
  with_outsider: [Entry],
  outsider: Entry,
) {
  require outsider.group != entry.group, with_outsider == entries + [outsider]
  claim rank(entry, with_outsider) == rank(entry, entries)
}

// A dish is never placed behind, or level with, a rival that's further from its target.
pub proof fn closer_is_placed_higher(closer: Entry, further: Entry, entries: [Entry]) {
  require entries.has(closer), closer.group == further.group
  require closer.gap is some(small) and further.gap is some(large) and small < large
  claim if rank(closer, entries) is some(first) and rank(further, entries) is some(second) {
    first.place < second.place
  }
}
