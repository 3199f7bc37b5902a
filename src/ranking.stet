// Ranks dishes by how close they come to their targets.
import ./scale { Points }
import ./spoke { Spoke }

// Returns the mean distance from the target, over the qualities that have one. Returns none if
// nobody scored one of those, since a dish could otherwise win by not being tasted for its fault.
pub fn mean_gap(spokes: [Spoke]) -> Points? {
  claim (result is none)
    == (spokes.all(spoke => spoke.target is none)
      or spokes.any(spoke => spoke.target is not none and spoke.reading.average is none))

  aimed = spokes.count(spoke => spoke.target is not none)
  if aimed == 0 or spokes.any(spoke => spoke.lacks_score()) { return none }
  spokes.filter_map(spoke => spoke.difference()).sum(gap => gap.abs()).div(aimed, :half_even)
}

pub data Entry { group: Size, gap: Points? }

// Equal gaps share a place.
pub data Rank { place: Size, out_of: Size }

// Returns none for a dish that has no gap, or nothing to be ranked against.
pub fn rank(entry: Entry, entries: [Entry]) -> Rank? {
  spec out_of = entries.count(other => other.group == entry.group and other.gap is not none)
  claim (result is none) == (entry.gap is none or out_of < 2)
  claim if result is some(found) and entry.gap is some(own) {
    found.out_of == out_of
      and found.place
        == 1 + entries.count(
          other => other.group == entry.group and other.gap is some(gap) and gap < own
        )
  }

  own_gap = try entry.gap
  var rivals = 0, closer = 0
  for other in entries {
    if other.group == entry.group and other.gap is some(gap) {
      rivals += 1
      if gap < own_gap { closer += 1 }
    }
  }

  if rivals < 2 { none } else { Rank { place: closer + 1, out_of: rivals } }
}

// However well a dish from another group does, it doesn't move this one.
pub proof fn outsiders_are_ignored(
  entry: Entry,
  entries: [Entry],
  with_outsider: [Entry],
  outsider: Entry,
) {
  require outsider.group != entry.group, with_outsider == entries + [outsider]
  claim rank(entry, with_outsider) == rank(entry, entries)
}
