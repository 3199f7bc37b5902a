import ./scale { Points }

// Each dish is a word, with a digit for each quality's average, or _ if it has none.
fn group_of(dishes: Str) -> GroupReadings {
  dishes.words().map(dish => {
    dish.bytes.map(digit => {
      average = digit.to_digit(10).map(level => Points(level))
      Reading { tasters: if average is none { 0 } else { 1 }, average, disagreement: none }
    })
  })
}

test "qualities that move together become neighbors" {
  // The pairs are 0 and 3, 1 and 4, and 2 and 5.
  order = choose([group_of("911811 191181 119118 555444 111222")], 6)
  for at, quality in order {
    partner = (quality + 3) % 6
    expect order[(at + 1) % 6] == partner or order[(at + 5) % 6] == partner
  }
}

test "two dishes aren't enough to change the order of the columns" {
  expect choose([group_of("1919 9191")], 4) == [0, 1, 2, 3]
}

test "a missing average isn't a low one" {
  expect relatedness([group_of("11 22 33 9_ _9")], 0, 1)
    == relatedness([group_of("11 22 33")], 0, 1)
}

test "a difference between groups isn't a relation between qualities" {
  expect relatedness([group_of("12 21"), group_of("89 98")], 0, 1) < 0.0
}

test "a quality that never varies, or was never scored, is related to nothing" {
  expect relatedness([group_of("15_ 25_ 35_")], 0, each(1, 2)) == 0.0
}
