import random

fn random_distances(size: Size, seed: u64) -> List<List<Int>> {
  var rng = random.new(seed), distances = List.filled(size, List.filled(size, 0))
  for a in 0..size {
    for b in 0..a {
      distance = rng.below(20)
      distances[a][b] = distance
      distances[b][a] = distance
    }
  }

  distances
}

// Tries every way to go on from `path`.
fn least_length(path: [Size], distances: [List<Int>]) -> Int {
  last = path[path.size - 1]
  var least: Int? = none
  for item in 0..distances.size {
    if path.has(item) { continue }
    var longer = copy path
    longer.push(item)
    total = distances[last][item] + least_length(longer, distances)
    least = min(total, least else total)
  }

  least else distances[last][0]
}

test "no other ring is shorter" (seed: u64) {
  for size in 1..=7 {
    distances = random_distances(size, seed)
    ring = shortest(distances)
    expect ring.size == size and ring[0] == 0
    expect length(ring, distances) == least_length([0], distances)
  }
}

test "the given order is kept when there's nothing to choose" {
  expect shortest(List.filled(5, List.filled(5, 7))) == [0, 1, 2, 3, 4]
}

test "shuffled places on a circle are put back in order, on each side of the exact limit" {
  size = each(16, 17, 60)
  var rng = random.new(1), places = List.filled_by(size, place => place)
  rng.shuffle(edit places)
  distances = places.map(a => places.map(b => min((a - b).abs(), size - (a - b).abs())))
  expect length(shortest(distances), distances) == size
}

test "a large ring has no crossing left" (seed: u64) {
  distances = random_distances(17, seed)
  var ring = greedy_ring(distances)
  uncross(edit ring, distances)
  for first in 1..17 {
    for end in first..=17 {
      var other = copy ring
      other[first..end].reverse()
      expect length(other, distances) >= length(ring, distances)
    }
  }
}
