import ./readings { Reading }

fn scored(average: Points?, disagreement: Spread?, target: Points? = 5) -> Spoke {
  Spoke { reading: Reading { tasters: 2, average, disagreement }, target }
}

// The margin is 0.50, and the target is 5.
fn from_to(control: Points, trial: Points) -> Change {
  Change { control: scored(control, 0.3), trial: scored(trial, 0.4), is_unlinked: false }
}

fn marks(change: Change) -> (Direction?, Progress?) { (change.direction(), change.progress()) }

test "a change has to exceed its margin, and not just equal it" {
  expect from_to(3, 3.5).margin() == 0.5
  expect marks(from_to(3, each(2.5, 3, 3.5))) == (none, none)
  expect marks(from_to(3, 3.51)) == (some(:more), some(:closer))
  expect marks(from_to(3, 2.49)) == (some(:less), some(:further))
}

test "a trial that overshoots is only closer or further by what its distance changed" {
  expect marks(from_to(3, each(6.5, 7, 7.5))) == (some(:more), none)
  expect marks(from_to(3, 6.49)) == (some(:more), some(:closer))
  expect marks(from_to(3, 7.51)) == (some(:more), some(:further))
}

test "with no target, a change is neither closer nor further" {
  change = Change { control: scored(1, 0, none), trial: scored(9, 0, none), is_unlinked: false }
  expect marks(change) == (some(:more), none) and not change.lacks_margin()
}

test "a lone score gives a change, but no margin and no mark" {
  change = Change { ..from_to(1, 5), trial: scored(5, none) }
  expect change.amount() == 4 and change.lacks_margin() and marks(change) == (none, none)
}

test "a missing score, or tasters who aren't linked, give no change at all" {
  change = each(
    Change { ..from_to(1, 5), is_unlinked: true },
    Change { ..from_to(1, 5), control: scored(none, none) },
    Change { ..from_to(1, 5), trial: scored(none, none) },
  )

  expect change.amount() is none and change.lacks_margin() and marks(change) == (none, none)
}

test "a margin is the nearest hundredth, even on the widest scale" {
  units = each(1, 7, 400_000_000_000)
  below_half = i128(units) * (units + 1)
  expect rounded_root(below_half).units == units
  expect rounded_root(below_half + 1).units == units + 1
  expect rounded_root(0) == 0 and rounded_root(squared(Points.units(units))).units == units
}
