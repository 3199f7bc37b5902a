import ./samples { panel_of, ten, trials_of }

fn targets_from(text: Str) -> List<Target> { read(text, panel_of(["Ann,A,1,1", "Ann,B,1,1"]), ten) }

test "columns and dishes are matched by name" {
  expect targets_from("Heat,dish,SALT\n1,b,2") == [[none, none], [some(2), some(1)]]
}

test "a dish's own row replaces the whole of the * row" {
  expect targets_from("dish,salt,heat\nB,3,\n*,5,6") == [[some(5), some(6)], [some(3), none]]
}

test "a misspelled or repeated name is refused" {
  expect targets_from("dish,slat\nA,1") fails Problem {
    line: 1,
    message: `the scores have no quality called "slat"`,
    ..,
  }

  expect targets_from("dish,salt\nC,1") fails Problem {
    line: 2,
    message: `the scores have no dish called "C"`,
    ..,
  }

  expect targets_from("dish,salt\nA,1\na,2") fails Problem {
    line: 3,
    message: `"a" already has a target`,
    ..,
  }
}

test "every trial has its dish's target, and can't be given another" {
  tasted = trials_of(["Ann,A,v1,1,1", "Ann,B,v1,1,1", "Ann,a,,1,1"])
  expect read("dish,salt\nA,3\n*,5", tasted, ten).map(target => target[0])
    == [some(3), some(5), some(3)]
  expect read("dish,salt\nA (v1),3", tasted, ten) fails Problem { line: 2, .. }
}
