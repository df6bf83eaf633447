// A slow model of what's in reach on one floor. It calls none of the code that finds walks.
import ./floor { Floor }
import ./geometry { Direction, Point }

// The fewest steps from each square to each one that can be walked to.
pub type Walks { steps: Map<Point, Map<Point, Int>> }

pub fn Walks.new(floor: Floor) -> Walks {
  Walks { steps: Map.of(floor.tiles.keys(), from => (from, walks_from(floor, from))) }
}

// Takes any step that gives a shorter walk, until there's none.
fn walks_from(floor: Floor, start: Point) -> Map<Point, Int> {
  var steps = Map.of_pairs([(start, 0)]), changed: List<Point> = [start]
  while changed.pop() is some(from) {
    for (dx, dy, way) in [(0, -1, Direction.north), (1, 0, :east), (0, 1, :south), (-1, 0, :west)] {
      to = Point { x: from.x + dx, y: from.y + dy }
      is_open = [floor.tile(from), floor.tile(to)].all(tile => {
        tile is :floor | :door | :stairs(_) or tile == :one_way_door(way)
      })

      if not is_open or (steps.get(to) is some(known) and known <= steps[from] + 1) { continue }
      steps[to] = steps[from] + 1
      changed.insert(0, to)
    }
  }

  steps
}

// The steps there, if there's also a way back.
pub fn Walks.in_reach(self, from: Point, to: Point) -> Int? {
  if @steps[to].has(from) { @steps[from].get(to) } else { none }
}
