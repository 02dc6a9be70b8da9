// How far apart any two desks are, for the searches that keep teams together.
import ./floor { Floor }

pub type Distances { desk_count: Size, steps: List<u32> }

// Counts the steps from neighbor to neighbor. Desks that no steps join are further apart than any
// others, and among those, the ones that are closer on the map count as closer.
pub fn Distances.new(floor: Floor) -> Distances {
  walks = List.filled_by(floor.desks.size, desk => walk_from(floor, desk))
  var longest = 0
  for walk in walks {
    for count in walk {
      if count is some(steps) { longest = max(longest, steps) }
    }
  }

  var places = List.filled(floor.desks.size, (0, 0))
  for y, row in floor.rows {
    for x, cell in row {
      if cell is :desk(desk) { places[desk] = (x, y) }
    }
  }

  var steps = List<u32>()
  for a, (ax, ay) in places {
    for b, (bx, by) in places {
      steps.push(u32(walks[a][b] else (longest + (ax - bx).abs() + (ay - by).abs())))
    }
  }

  Distances { desk_count: floor.desks.size, steps }
}

// This is 1 exactly when the desks are neighbors.
pub fn Distances.between(self, a: Size, b: Size) -> Int { @steps[a * @desk_count + b] }

fn walk_from(floor: Floor, start: Size) -> List<Int?> {
  var steps = List<Int?>.filled(floor.desks.size, none), queue = Deque<(Size, Int)>()
  steps[start] = 0
  queue.push_back((start, 0))
  while queue.pop_front() is some((desk, count)) {
    for next in floor.desks[desk].neighbors {
      if steps[next] is not none { continue }
      steps[next] = count + 1
      queue.push_back((next, count + 1))
    }
  }

  steps
}
