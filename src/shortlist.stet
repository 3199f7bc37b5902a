// Picks the dishes that came closest to their targets. Each group has a list of its own, since a
// smaller mean gap in another group may only mean that its tasters were harsher or more generous.
import ./analysis { Analysis }
import ./scale { Points }

// How many dishes were asked for.
pub type Length = Int where it >= 1

pub data Pick { dish: Size, gap: Points }

// A number that's too large to hold is still a whole number, and lists every dish.
pub fn read_length(text: Str) -> Length? {
  Length.of(try text.trim_prefix("+").bytes.parse_size_clamped())
}

// Returns a list for each of `analysis.groups()`, which is empty if the group has no mean gap.
pub fn choose(analysis: Analysis, length: Length) -> List<List<Pick>> {
  analysis.groups().map(dishes => closest(analysis, dishes, length))
}

// `dishes` is one group, by place. Equal gaps share a place, so a tie is never cut in two.
fn closest(analysis: Analysis, dishes: [Size], length: Length) -> List<Pick> {
  var picks = List<Pick>()
  for dish in dishes {
    profile = analysis.profiles[dish]
    place = profile.rank?.place else 1  // A dish with no rival has nothing ahead of it.
    if profile.entry.gap is some(gap) and place <= length { picks.push(Pick { dish, gap }) }
  }

  picks
}
