// The range that the panel scores on.

// A score, or a difference between scores. Marks and ranks are decided on these hundredths, so they
// always agree with the numbers that are shown.
pub type Points = Decimal(2)

pub data Scale { low: i32, high: i32 } where low < high

pub fn Scale.lowest(self) -> Points { Points(Int(@low)) }

// Returns none unless the value is on the scale.
pub fn Scale.score(self, value: F64) -> Points? {
  if F64(@low) <= value <= F64(@high) { to_points(value) } else { none }
}

// Returns the closest value on the scale.
pub fn Scale.nearest(self, value: F64) -> F64 { value.clamp(F64(@low), F64(@high)) }

pub fn to_points(value: F64) -> Points {
  Points.from_float(value, :half_even) else panic("a value that comes from scores is finite")
}

test "a score has to be on the scale, and is kept to the hundredth" {
  scale = Scale { low: 1, high: 9 }
  expect scale.score(1.0) == 1 and scale.score(9.0) == 9 and scale.score(3.333) == 3.33
  expect scale.score(each(0.999, 9.001, F64.nan(), F64.infinity())) is none
}
