// The range that the panel scores on.

// A score, or a difference between scores. Marks and ranks are decided on these hundredths, so they
// always agree with the numbers that are shown.
pub type Points = Decimal(2)

pub data Scale { low: i32, high: i32 } where low < high

pub fn Scale.lowest(self) -> Points {
  claim result.units == 100 * @low

  Points(Int(@low))
}

pub fn Scale.highest(self) -> Points {
  claim result.units == 100 * @high

  Points(Int(@high))
}

// Whether the value is missing, or else on the scale.
pub spec fn Scale.admits(self, value: Points?) -> Bool {
  if value is some(points) { 100 * @low <= points.units <= 100 * @high }
}

// Rounds to the hundredth, and holds a value that's beyond the scale at its end.
pub fn Scale.held(self, value: F64) -> Points {
  claim @admits(result)
  claim if to_points(value) < @lowest() {
    result == @lowest()
  } else if to_points(value) > @highest() {
    result == @highest()
  } else {
    result == to_points(value)
  }

  to_points(value).clamp(@lowest(), @highest())
}

// Returns none unless the value is on the scale.
pub fn Scale.score(self, value: F64) -> Points? {
  claim (result is not none) == (F64(@low) <= value <= F64(@high))
  claim @admits(result)
  claim if result is some(points) { points == @held(value) }

  if F64(@low) <= value <= F64(@high) { @held(value) } else { none }
}

// Averages are often exactly halfway between two hundredths. Rounding to billionths first drops the
// fit's own tiny errors, which would otherwise decide which way they go.
pub fn to_points(value: F64) -> Points {
  Points.from_float(value.round_to(9), :half_even)
    else panic("a value that comes from scores is finite")
}

test "a score has to be on the scale, and is kept to the hundredth" {
  scale = Scale { low: 1, high: 9 }
  expect scale.score(1.0) == 1 and scale.score(9.0) == 9 and scale.score(3.333) == 3.33
  expect scale.score(each(0.999, 9.001, F64.nan(), F64.infinity())) is none
}

test "a value is rounded to the nearest hundredth, and held at each end of the scale" {
  scale = Scale { low: -3, high: 3 }
  expect [-1e12, -3.006, -1.236, 0.125, 0.135, 2.994, 3.006].map(value => scale.held(value))
    == [-3, -3, -1.24, 0.12, 0.14, 2.99, 3]
}

test "a half goes to the even hundredth, though it's off by a rounding error" {
  error = each(-4e-10, 0.0, 4e-10)
  expect [4.875, 5.125, -0.125].map(half => to_points(half + error)) == [4.88, 5.12, -0.12]
  expect to_points(4.874999) == 4.87 and to_points(5.125001) == 5.13
  expect to_points(0.6549995865744678) == 0.65
}
