import ./axes { Extent }
import ./readings { Reading }
import ./samples { ten }
import ./scale { Points }

fn scored(average: Points, target: Points? = none) -> Spoke {
  Spoke { reading: Reading { tasters: 3, average, disagreement: 1 }, target }
}

const unscored = Spoke {
  reading: Reading { tasters: 0, average: none, disagreement: none },
  target: 5,
}

// On these axes, 0 is 16 pixels from the center, 5 is 88 and 10 is 160.
fn drawn(spokes: [Spoke]) -> Text {
  axes = Axes.new(ten, spokes.map(_ => Extent { width: 10.0, height: 10.0 }))
  draw(axes, spokes.map(_ => "salt"), spokes).xml()
}

test "a whole profile is one shape, and a zero is on the inner ring" {
  svg = drawn([scored(10), scored(5), scored(0), scored(5)])
  expect svg.contains("<polygon class='dish' points='0,-160 88,0 0,16 -88,0'/>")
  expect svg.contains(">0.00 · n=3<") and not svg.contains("class='aim'")
}

test "a missing score has no dot, and no line goes to its spoke or across it" {
  svg = drawn([scored(10), scored(5), unscored, scored(5)])
  expect svg.count("class='dot") == 3 and svg.count("class='dish'") == 2
  expect svg.contains("<line class='dish' x1='0' y1='-160' x2='88' y2='0'/>")
  expect svg.contains("<line class='dish' x1='-88' y1='0' x2='0' y2='-160'/>")
  expect svg.contains(">no score · n=0<") and svg.count("class='target'") == 1
}

test "a target outside the bar is marked, and one inside it isn't" {
  high = drawn([scored(10, 5)])
  expect high.contains("<line class='spread' y1='-145.6' y2='-160'/>")
  expect high.contains("<line class='gap too_high' y1='-88' y2='-160'/>")
    and high.contains(">▲ +5.00<")
  expect drawn([scored(3, 5)]).contains(">▼ -2.00<")
  expect not drawn([scored(each(4, 5, 6), 5)]).contains("too_")
}

test "a lone score is hollow, and has no bar" {
  svg = drawn([
    Spoke { reading: Reading { tasters: 1, average: 9, disagreement: none }, target: 1 },
  ])
  expect svg.contains("dot hollow") and not svg.contains("spread") and not svg.contains("too_")
}
