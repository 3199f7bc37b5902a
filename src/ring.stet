// Arranges items in a ring, so that the distances between neighbors add up to little.

// Each of the numbers from 0 up to the size, once.
pub type Ring = List<Size> where it.sorted() == List<Size>.filled_by(it.size, item => item)

// The exact search doubles in time and memory with each further item.
const max_exact_size = 16

// Returns the shortest ring of up to 16 items, and a short one of more. It begins with item 0, and
// keeps the given order if nothing beats it. `distances` is a symmetric table.
pub fn shortest(distances: [List<Int>]) -> Ring {
  claim result.size == distances.size

  given = List<Size>.filled_by(distances.size, item => item)
  if given.size <= 3 { return given }

  var ring = if given.size <= max_exact_size {
    exact_ring(distances)
  } else {
    greedy_ring(distances)
  }

  uncross(edit ring, distances)
  if length(given, distances) <= length(ring, distances) { return given }

  if ring[1] > ring[ring.size - 1] { ring[1..].reverse() }
  ring
}

fn length(ring: [Size], distances: [List<Int>]) -> Int {
  var total = 0
  for at, item in ring { total += distances[item][ring[(at + 1) % ring.size]] }
  total
}

// The Held-Karp algorithm. A set of items is a mask with a bit for each.
fn exact_ring(distances: [List<Int>]) -> List<Size> {
  size = distances.size
  everything = (1 << size) - 1

  // `to_finish[visited][last]` is the shortest way from `last` through the rest, and back to
  // item 0.
  var to_finish = List.filled(everything + 1, List<Int>())
  to_finish[everything] = distances[0]
  for visited in reverse 1..everything {
    if (visited & 1) == 0 { continue }
    to_finish[visited] = distances.map(from => best_step(visited, from, to_finish).length)
  }

  var ring: List<Size> = [0], visited = 1
  for _ in 1..size {
    next = best_step(visited, distances[ring[ring.size - 1]], to_finish).item
    ring.push(next)
    visited |= 1 << next
  }

  ring
}

// The item to visit next, and the length of the rest of the ring that way.
data Step { item: Size, length: Int }

fn best_step(visited: Int, distances_from_here: [Int], to_finish: [List<Int>]) -> Step {
  var best: Step? = none
  for item, distance in distances_from_here {
    if (visited & (1 << item)) != 0 { continue }
    total = distance + to_finish[visited | (1 << item)][item]
    if best is not some(step) or total < step.length { best = Step { item, length: total } }
  }

  best else panic("some item hasn't been visited")
}

// Always goes on to the nearest item that's left.
fn greedy_ring(distances: [List<Int>]) -> List<Size> {
  var ring = List<Size>.filled_by(distances.size, item => item)
  for at in 1..ring.size {
    from = distances[ring[at - 1]]
    nearest = ring[at..].find_min_by(item => from[item]) else panic("an item is left")
    ring.swap(at, at + nearest)
  }

  ring
}

// Reverses stretches of the ring for as long as that shortens it, which is known as 2-opt.
fn uncross(edit ring: List<Size>, distances: [List<Int>]) {
  var improved = true
  while improved {
    improved = false
    for first in 1..ring.size {
      for last in first + 1..ring.size {
        before = distances[ring[first - 1]]
        after = distances[ring[(last + 1) % ring.size]]
        if before[ring[last]] + after[ring[first]] < before[ring[first]] + after[ring[last]] {
          ring[first..last + 1].reverse()
          improved = true
        }
      }
    }
  }
}
