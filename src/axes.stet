// The geometry that all the charts share. Lengths are in pixels, from the center of the chart.
import math { tau }
import ./scale { Points, Scale }

pub data Point { x: F64, y: F64 }
pub data Extent { width: F64, height: F64 }
pub data Area { center: Point, extent: Extent }

// `labels` has the room for each spoke's label.
pub type Axes {
  pub readonly scale: Scale,
  pub readonly radius: F64,
  pub readonly labels: List<Area>,
}

// The lowest score lies on this ring and not at the center, so it can't be taken for a missing one.
const hub_radius = 16.0
const least_radius = 160.0
const label_margin = 10.0

// Makes the charts just large enough that labels of these sizes don't overlap.
pub fn Axes.new(scale: Scale, label_extents: [Extent]) -> Axes {
  claim result.scale == scale and result.labels.size == label_extents.size

  var radius = least_radius
  loop {
    labels = List.filled_by(label_extents.size, spoke => {
      place_label(label_extents[spoke], angle(F64(spoke), label_extents.size), radius)
    })

    if not has_overlap(labels) { return Axes { scale, radius, labels } }
    radius = (radius * 1.05).ceil()
  }
}

// Centers a label on its spoke's line, beyond the tangent to the rim.
fn place_label(extent: Extent, direction: F64, radius: F64) -> Area {
  reach = (direction.sin().abs() * extent.width + direction.cos().abs() * extent.height) / 2.0
  Area { center: polar(direction, radius + label_margin + reach), extent }
}

fn has_overlap(areas: [Area]) -> Bool {
  for at, area in areas {
    if areas[..at].any(other => area.overlaps(other)) { return true }
  }

  false
}

fn Area.overlaps(self, other: Area) -> Bool {
  2.0 * (@center.x - other.center.x).abs() < @extent.width + other.extent.width
    and 2.0 * (@center.y - other.center.y).abs() < @extent.height + other.extent.height
}

// The first spoke points up, and the rest follow clockwise.
fn angle(spoke: F64, spoke_count: Size) -> F64 { tau * spoke / F64(spoke_count) }

fn polar(direction: F64, distance: F64) -> Point {
  Point { x: distance * direction.sin(), y: -distance * direction.cos() }
}

pub fn Axes.degrees(self, spoke: Size) -> F64 { angle(F64(spoke), @labels.size).to_degrees() }

// Returns a value's distance from the center. A bar that runs off the scale stops at its end.
pub fn Axes.distance(self, value: Points) -> F64 {
  low = F64(@scale.low)
  high = F64(@scale.high)
  share = (F64(value).clamp(low, high) - low) / (high - low)
  hub_radius + share * (@radius - hub_radius)
}

pub fn Axes.point(self, spoke: Size, value: Points) -> Point {
  polar(angle(F64(spoke), @labels.size), @distance(value))
}

// A ring's number goes between the last spoke and the first, clear of the scores.
pub fn Axes.number_point(self, value: Points) -> Point {
  polar(angle(-0.5, @labels.size), @distance(value))
}

// Returns the values of evenly spaced rings, which are whole numbers if the scale allows.
pub fn Axes.rings(self) -> List<Points> {
  span = Int(@scale.high) - Int(@scale.low)
  steps = [5, 4, 3, 7, 2].first_where(count => span % count == 0) else 5
  List.filled_by(steps + 1, step => @scale.lowest() + (Points(span) * step).div(steps, :half_even))
}

// Returns the room that a chart and its labels take, with the chart's center in the middle.
pub fn Axes.extent(self) -> Extent {
  var across = @radius + label_margin, down = across
  for label in @labels {
    across = max(across, label.center.x.abs() + label.extent.width / 2.0)
    down = max(down, label.center.y.abs() + label.extent.height / 2.0)
  }

  Extent { width: 2.0 * across.ceil(), height: 2.0 * down.ceil() }
}
