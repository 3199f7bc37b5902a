// Compares one quality of a trial with the same quality of its control.
import ./ranking
import ./readings { Spread }
import ./scale { Points }
import ./spoke { Spoke }

// `is_unlinked` is true if the two averages were corrected by tasters who can't be compared.
pub data Change { control: Spoke, trial: Spoke, is_unlinked: Bool }

pub table Direction | words: Str {
  more              | "▲ more"
  less              | "▼ less"
}

pub type Progress = closer | further

// The sum of the two squared disagreements, if the two spokes can be compared. Like the next two,
// it's worked in hundredths.
pub spec fn Change.variance(self) -> Int? {
  if @is_unlinked or @control.reading.average is none or @trial.reading.average is none {
    return none
  }

  a = (try @control.reading.disagreement).units
  b = (try @trial.reading.disagreement).units
  a * a + b * b
}

// How far the trial is above the control, if both have a score.
pub spec fn Change.rise(self) -> Int {
  if @control.reading.average is some(before) and @trial.reading.average is some(after) {
    after.units - before.units
  } else {
    0
  }
}

// How much closer to its target the trial is, if they have one.
pub spec fn Change.gain(self) -> Int {
  if @control.target is none or @trial.target is none { return 0 }
  ranking.distance(@control) - ranking.distance(@trial)
}

// Whether there's a margin, and it's rounded to less than this many hundredths.
pub spec fn Change.exceeds_margin(self, units: Int) -> Bool {
  @variance() is some(square) and units > 0 and 4 * square < (2 * units - 1) * (2 * units - 1)
}

// Returns how far the trial's average is above the control's.
pub fn Change.amount(self) -> Points? {
  claim if not @is_unlinked
      and @control.reading.average is some(before)
      and @trial.reading.average is some(after) {
    result is some(amount) and amount.units == after.units - before.units
  } else {
    result is none
  }

  if @is_unlinked { none } else { try @trial.reading.average - try @control.reading.average }
}

// Returns how much of a change the panel's disagreement could account for.
pub fn Change.margin(self) -> Points? {
  claim (result is none) == (@variance() is none)
  claim every units: Int {
    @exceeds_margin(units) == (result is some(margin) and units > margin.units)
  }

  claim if result is some(margin) and @variance() is some(square) {
    is_nearest_root(margin.units, square)
  }

  if @amount() is none { return none }
  rounded_root(
    squared(try @control.reading.disagreement) + squared(try @trial.reading.disagreement)
  )
}

pub fn Change.direction(self) -> Direction? {
  claim (result == :more) == @exceeds_margin(@rise())
  claim (result == :less) == @exceeds_margin(-@rise())

  amount = try @amount()
  if amount.abs() <= try @margin() { return none }
  if amount > 0 { :more } else { :less }
}

// A trial that overshoots its target has a direction, but may have got no closer.
pub fn Change.progress(self) -> Progress? {
  claim (result == :closer) == @exceeds_margin(@gain())
  claim (result == :further) == @exceeds_margin(-@gain())

  // No verdict rests on a change that's too small to be marked.
  claim if result is not none and @control.target == @trial.target {
    @exceeds_margin(@rise().abs())
  }

  gain = (try @control.difference()).abs() - (try @trial.difference()).abs()
  if gain.abs() <= try @margin() { return none }
  if gain > 0 { :closer } else { :further }
}

// Whether there's a target here, but no telling whether the trial came closer to it.
pub fn Change.lacks_margin(self) -> Bool { @control.target is not none and @margin() is none }

// Whether the square's root is within a half of `root`.
pub spec fn is_nearest_root(root: Int, square: Int) -> Bool {
  root >= 0
    and 4 * square < (2 * root + 1) * (2 * root + 1)
    and (root == 0 or (2 * root - 1) * (2 * root - 1) < 4 * square)
}

// On a wide scale, a square of hundredths is too large for an Int, and for a float to hold exactly.
fn squared(spread: Spread) -> i128 { i128(spread.units) * spread.units }

// Returns the nearest number of hundredths to the root, which is never halfway between two.
fn rounded_root(square: i128) -> Points {
  claim is_nearest_root(result.units, square)

  var root = F64(square).sqrt().to_int(0, Int.max_value()) else panic("a disagreement is finite")
  while root > 0 and i128(root) * (root - 1) >= square { root -= 1 }
  while i128(root) * (root + 1) < square { root += 1 }
  Points.units(root)
}

// Whether `back` is the same two spokes, with the trial as the control.
pub spec fn Change.is_swap_of(self, back: Change) -> Bool {
  @control == back.trial and @trial == back.control and @is_unlinked == back.is_unlinked
}

pub proof fn swapping_reverses_change(there: Change, back: Change) {
  require there.is_swap_of(back)
  claim if there.amount() is some(amount) {
    back.amount() is some(other) and other.units == -amount.units
  } else {
    back.amount() is none
  }

  claim if there.margin() returns one and back.margin() returns other { one == other }
  claim if there.direction() returns one and back.direction() returns other {
    (one == :more) == (other == :less) and (one == :less) == (other == :more)
  }

  claim if there.progress() returns one and back.progress() returns other {
    (one == :closer) == (other == :further) and (one == :further) == (other == :closer)
  }
}
