// Where a person can go and come back from, with no flight and without stepping on an exit.
part proofs/reach

import ./building { Building, Spot }
import ./geometry { Direction, opposite }
import ./network { try_move }
import ./rules { Walk }

// The squares that are in reach of `start`, each with the fewest steps that lead there.
pub fn squares(building: Building, start: Spot) -> Map<Spot, Int> {
  claim every spot: Spot { result.has(spot) == rules.is_in_reach(building, start, spot) }
  claim every spot, steps in result { rules.is_fewest_steps(building, start, spot, steps) }

  var there = count_steps(building, [start], :outward)
  back = count_steps(building, [start], :homeward)
  proof counts_are_fewest(building, start, :outward, there)
  proof counts_are_fewest(building, start, :homeward, back)
  there.retain((spot, _) => back.has(spot))
  there
}

// For each square that has one of the goals in reach, the fewest steps to one that is.
pub fn steps_to_nearest(building: Building, goals: [Spot]) -> Map<Spot, Int> {
  var nearest = Map<Spot, Int>()
  for goal in goals {
    if nearest.has(goal) { continue }

    // These are all in reach of each other, and of no other square.
    area = squares(building, goal)
    steps = count_steps(building, goals.filter(other => area.has(other)), :homeward)
    for spot, _ in area { nearest[spot] = steps[spot] }
  }

  nearest
}

// One-way doors make the walk away from a square differ from the walk toward it.
type Way = outward | homeward

// The fewest steps from any of the starts to each square, or from each square to any of them.
fn count_steps(building: Building, starts: [Spot], way: Way) -> Map<Spot, Int> {
  claim is_counted(building, starts, way, result)

  var steps = Map.of(starts, start => (start, 0)), edge = copy starts, count = 0
  while not edge.is_empty() {
    invariant count >= 0 and is_justified(building, starts, way, steps)
    invariant every spot in edge { steps.get(spot) == count }
    invariant every spot, known in steps {
      known <= count and (edge.has(spot) or is_settled(building, way, steps, spot, known + 1))
    }

    count += 1
    var next_edge = List<Spot>()
    for index, near in edge {
      invariant is_justified(building, starts, way, steps)
      invariant every spot in edge { steps.get(spot) == count - 1 }
      invariant every spot in next_edge { steps.get(spot) == count }
      invariant every spot, known in steps {
        known <= count
          and (next_edge.has(spot)
            or edge[index..].has(spot)
            or is_settled(building, way, steps, spot, known + 1))
      }

      count_new(edit steps, edit next_edge, next_to(building, near, way), count)
    }

    edge = next_edge
  }

  steps
}

// Gives this count to each of the spots that has none yet, and adds those to `edge`.
fn count_new(edit steps: Map<Spot, Int>, edit edge: List<Spot>, spots: [Spot], count: Int) {
  claim every spot: Spot {
    steps.get(spot)
      == if spots.has(spot) and not (old steps).has(spot) {
        some(count)
      } else {
        (old steps).get(spot)
      }
  }

  claim every spot: Spot {
    edge.has(spot) == ((old edge).has(spot) or (spots.has(spot) and not (old steps).has(spot)))
  }

  for spot in spots {
    if steps.has(spot) { continue }
    steps[spot] = count
    edge.push(spot)
  }
}

// The squares that a step from `near` leads to, or those from which a step leads to it.
fn next_to(building: Building, near: Spot, way: Way) -> List<Spot> {
  claim every far: Spot { result.has(far) == links(building, way, near, far) }

  Direction.all.filter_map(direction => {
    far = Spot { ..near, point: near.point.step(direction) }
    (from, heading) = if way is :outward { (near, direction) } else { (far, opposite(direction)) }
    to = try try_move(building, from, :walk(heading))
    if building.tile(to) is :exit { none } else { far }
  })
}
