import ./readings { Reading }

fn aimed(average: Points?, target: Points?) -> Spoke {
  tasters = if average is none { 0 } else { 1 }
  Spoke { reading: Reading { tasters, average, disagreement: none }, target }
}

test "too much of one quality doesn't make up for too little of another" {
  expect mean_gap([aimed(7, 5), aimed(4, 5), aimed(9, none), aimed(none, none)]) == 1.5
}

test "a mean gap that's halfway between two hundredths goes to the even one" {
  expect mean_gap([aimed(5.01, 5), aimed(5, 5)]) == 0
  expect mean_gap([aimed(5.02, 5), aimed(4.99, 5)]) == 0.02
}

test "a missing score is neither a hit nor a miss" {
  expect mean_gap([aimed(5, 5), aimed(none, each(0, 5))]) is none
}

test "ties share a place, and a dish with no rival has none" {
  entries = [
    Entry { group: 0, gap: 2 },
    Entry { group: 0, gap: 1 },
    Entry { group: 2, gap: 0 },
    Entry { group: 0, gap: 1 },
    Entry { group: 0, gap: none },
  ]
  places =
    entries.map(entry => rank(entry, entries).map(found => "{found.place}/{found.out_of}") else "-")
  expect places == ["3/3", "1/3", "-", "1/3", "-"]
}
