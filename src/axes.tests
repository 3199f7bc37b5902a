const small = Extent { width: 40.0, height: 20.0 }

fn rings_of(low: i32, high: i32) -> List<Points> { Axes.new(Scale { low, high }, [small]).rings() }

test "the scale runs evenly from the hub to the rim, starting upward and going clockwise" {
  axes = Axes.new(Scale { low: 1, high: 9 }, [small, small, small, small])
  expect [axes.distance(1), axes.distance(5), axes.distance(9)] == [16.0, 88.0, 160.0]
  expect axes.point(0, 9).y == -160.0 and axes.point(1, 9).x == 160.0 and axes.degrees(1) == 90.0
}

test "rings fall on round numbers" {
  expect rings_of(0, 10) == [0, 2, 4, 6, 8, 10]
  expect rings_of(1, 9) == [1, 3, 5, 7, 9]
  expect rings_of(-3, 3) == [-3, -1, 1, 3]
  expect rings_of(0, 1) == [0, 0.2, 0.4, 0.6, 0.8, 1]
}

test "labels stay clear of the chart and of each other, and inside its extent" (
  sizes: List<(u8, u8)>,
) {
  extents = sizes.map(((width, height)) => Extent { width: F64(width), height: F64(height) })
  axes = Axes.new(Scale { low: 0, high: 10 }, extents)
  edges = axes.labels.map(label => {
    (x, y) = (label.center.x, label.center.y)
    (across, down) = (label.extent.width / 2.0, label.extent.height / 2.0)
    (x - across, x + across, y - down, y + down)
  })

  for at, (left, right, top, bottom) in edges {
    expect 0.0.clamp(left, right).hypot(0.0.clamp(top, bottom)) > axes.radius
    expect max(-left, right) <= axes.extent().width / 2.0
    expect max(-top, bottom) <= axes.extent().height / 2.0
    for other in edges[..at] {
      clearance = max(max(other.0 - right, left - other.1), max(other.2 - bottom, top - other.3))
      expect clearance > -1e-9
    }
  }
}
