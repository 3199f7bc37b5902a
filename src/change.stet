// Compares one quality of a trial with the same quality of its control.
import ./readings { Spread }
import ./scale { Points }
import ./spoke { Spoke }

// `is_unlinked` is true if the two averages were corrected by tasters who can't be compared.
pub data Change { control: Spoke, trial: Spoke, is_unlinked: Bool }

pub table Direction | words: Str {
  more              | "▲ more"
  less              | "▼ less"
}

pub type Progress = closer | further

// Returns how far the trial's average is above the control's.
pub fn Change.amount(self) -> Points? {
  if @is_unlinked { none } else { try @trial.reading.average - try @control.reading.average }
}

// Returns how much of a change the panel's disagreement could account for.
pub fn Change.margin(self) -> Points? {
  if @amount() is none { return none }
  rounded_root(
    squared(try @control.reading.disagreement) + squared(try @trial.reading.disagreement)
  )
}

pub fn Change.direction(self) -> Direction? {
  amount = try @amount()
  if amount.abs() <= try @margin() { return none }
  if amount > 0 { :more } else { :less }
}

// A trial that overshoots its target has a direction, but may have got no closer.
pub fn Change.progress(self) -> Progress? {
  gain = (try @control.difference()).abs() - (try @trial.difference()).abs()
  if gain.abs() <= try @margin() { return none }
  if gain > 0 { :closer } else { :further }
}

// Whether there's a target here, but no telling whether the trial came closer to it.
pub fn Change.lacks_margin(self) -> Bool { @control.target is not none and @margin() is none }

// On a wide scale, a square of hundredths is too large for an Int, and for a float to hold exactly.
fn squared(spread: Spread) -> i128 { i128(spread.units) * spread.units }

// Returns the nearest number of hundredths to the root, which is never halfway between two.
fn rounded_root(square: i128) -> Points {
  var root = F64(square).sqrt().to_int() else panic("a disagreement is finite")
  while root > 0 and i128(root) * (root - 1) >= square { root -= 1 }
  while i128(root) * (root + 1) < square { root += 1 }
  Points.units(root)
}
