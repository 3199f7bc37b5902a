// Compares one quality of a dish with its target.
import ./readings { Reading }
import ./scale { Points }

pub data Spoke { reading: Reading, target: Points? }

pub table Mark | symbol: Str | word: Str {
  too_high     | "▲"         | "too high"
  too_low      | "▼"         | "too low"
}

// Returns how far the average is above the target.
pub fn Spoke.difference(self) -> Points? { try @reading.average - try @target }

// Whether there's a target here, but nothing to compare with it.
pub fn Spoke.lacks_score(self) -> Bool { @target is not none and @reading.average is none }

pub fn Spoke.mark(self) -> Mark? {
  claim if @reading.average is some(average)
      and @target is some(target)
      and @reading.disagreement is some(spread) {
    (result == :too_high) == (average - target > spread)
      and (result == :too_low) == (target - average > spread)
  } else {
    result is none
  }

  // A chef is never told to change what nobody scored, or what's exactly on target.
  claim if @reading.average is none or @reading.average == @target { result is none }

  difference = try @difference()
  if difference.abs() <= try @reading.disagreement { return none }
  if difference > 0 { :too_high } else { :too_low }
}

test "a difference has to exceed the disagreement, and not just equal it" {
  reading = Reading { tasters: 3, average: 5, disagreement: 1.25 }
  expect Spoke { reading, target: 3.74 }.mark() == :too_high
  expect Spoke { reading, target: 6.26 }.mark() == :too_low
  expect Spoke { reading, target: each(3.75, 5, 6.25) }.mark() is none
}

test "one taster's word marks nothing" {
  reading = Reading { tasters: 1, average: 10, disagreement: none }
  expect Spoke { reading, target: 0 }.mark() is none
}
