import ./axes { Extent }
import ./readings { Reading }
import ./samples { ten }
import ./scale { Points }

// The target is 5, and a margin is 1.41.
fn from_to(control: Points?, trial: Points?) -> Change {
  Change { control: scored(control, 3), trial: scored(trial, 2), is_unlinked: false }
}

fn scored(average: Points?, tasters: Size) -> Spoke {
  reading = if average is none {
    Reading { tasters: 0, average, disagreement: none }
  } else {
    Reading { tasters, average, disagreement: if tasters > 1 { some(1) } else { none } }
  }

  Spoke { reading, target: 5 }
}

// On these axes, 0 is 16 pixels from the center, 5 is 88 and 10 is 160.
fn drawn(changes: [Change]) -> Text {
  axes = Axes.new(ten, changes.map(_ => Extent { width: 10.0, height: 10.0 }))
  draw(axes, changes.map(_ => "salt"), changes).xml()
}

test "a chart has both shapes and the target" {
  svg = drawn([from_to(10, 5), from_to(5, 5), from_to(0, 10), from_to(5, 0)])
  expect svg.contains("<polygon class='control' points='0,-160 88,0 0,16 -88,0'/>")
  expect svg.contains("<polygon class='dish' points='0,-88 88,0 0,160 -16,0'/>")
  expect svg.contains("<polygon class='aim' points='0,-88 88,0 0,88 -88,0'/>")
}

test "a spoke has both counts, and its change only if that's marked" {
  expect label("salt", from_to(10, 5)).map(line => line.text)
    == ["salt", "control: 10.00 · n=3", "trial: 5.00 · n=2", "-5.00 ▼ less, closer"]
  expect drawn([from_to(10, 5)]).contains("<line class='shift' y1='-160' y2='-88'/>")
  within = drawn([from_to(5, 6.41)])
  expect not within.contains("shift") and not within.contains("change")
}

test "a missing score leaves a gap in its own shape alone" {
  svg = drawn([from_to(10, 5), from_to(5, 5), from_to(none, 10), from_to(5, 0)])
  expect svg.count("<line class='control'") == 2 and svg.count("class='square") == 3
  expect svg.contains("<polygon class='dish'") and svg.count("class='dot") == 4
  expect svg.contains(">control: no score · n=0<")
}

test "a spoke whose tasters aren't linked says so, and shows no change" {
  svg = drawn([Change { ..from_to(10, 5), is_unlinked: true }])
  expect svg.contains(">tasters not linked<")
  expect not svg.contains("shift") and not svg.contains("change")
}

test "a lone score is hollow" {
  lone = drawn([Change { ..from_to(1, 9), control: scored(1, 1) }])
  expect lone.contains("square open") and not lone.contains("dot hollow")
  expect drawn([Change { ..from_to(1, 9), trial: scored(9, 1) }]).contains("dot hollow")
}
