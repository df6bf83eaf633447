// Where a person can go and come back from, with no flight and without stepping on an exit.
import ./building { Building, Spot }
import ./geometry { Direction, opposite }
import ./network { try_move }

// The squares that are in reach of `start`, each with the fewest steps that lead there.
pub fn squares(building: Building, start: Spot) -> Map<Spot, Int> {
  var there = count_steps(building, [start], :outward)
  back = count_steps(building, [start], :homeward)
  there.retain((spot, _) => back.has(spot))
  there
}

// For each square that has one of the goals in reach, the fewest steps to one that is.
pub fn steps_to_nearest(building: Building, goals: [Spot]) -> Map<Spot, Int> {
  var nearest = Map<Spot, Int>()
  for goal in goals {
    if nearest.has(goal) { continue }

    // These are all in reach of each other, and of no other square.
    area = squares(building, goal)
    steps = count_steps(building, goals.filter(other => area.has(other)), :homeward)
    for spot, _ in area { nearest[spot] = steps[spot] }
  }

  nearest
}

// One-way doors make the walk away from a square differ from the walk toward it.
type Way = outward | homeward

// The fewest steps from any of the starts to each square, or from each square to any of them.
fn count_steps(building: Building, starts: [Spot], way: Way) -> Map<Spot, Int> {
  var steps = Map.of(starts, start => (start, 0)), edge = copy starts, count = 0
  while not edge.is_empty() {
    count += 1
    var next_edge = List<Spot>()
    for near in edge {
      for far in next_to(building, near, way) {
        if steps.has(far) { continue }
        steps[far] = count
        next_edge.push(far)
      }
    }

    edge = next_edge
  }

  steps
}

// The squares that a step from `near` leads to, or those from which a step leads to it.
fn next_to(building: Building, near: Spot, way: Way) -> List<Spot> {
  Direction.all.filter_map(direction => {
    far = Spot { ..near, point: near.point.step(direction) }
    (from, heading) = if way is :outward { (near, direction) } else { (far, opposite(direction)) }
    to = try try_move(building, from, :walk(heading))
    if building.tile(to) is :exit { none } else { far }
  })
}
