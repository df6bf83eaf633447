// What a route has to be, for the claims. This is written from the spec, in coordinates, and shares
// nothing with the code that finds routes but looking up a square's tile.
import ./building { Building, Spot }
import ./floor { Poster }
import ./geometry { Direction, is_beside }
import ./network { Move }
import ./walking { Route }

// `to` is the next square from `from` in this direction, on the same floor.
spec fn heads(from: Spot, to: Spot, direction: Direction) -> Bool {
  to.level == from.level and match direction {
    :north => to.point.x == from.point.x and to.point.y == from.point.y - 1
    :south => to.point.x == from.point.x and to.point.y == from.point.y + 1
    :east => to.point.y == from.point.y and to.point.x == from.point.x + 1
    :west => to.point.y == from.point.y and to.point.x == from.point.x - 1
  }
}

spec fn is_flight(building: Building, from: Spot, to: Spot) -> Bool {
  to.point == from.point
    and (to.level == from.level + 1 or to.level == from.level - 1)
    and building.tile(from) is :stairs(_)
    and building.tile(to) == building.tile(from)
}

spec fn is_one_step(building: Building, from: Spot, to: Spot) -> Bool {
  heads(from, to, :north)
    or heads(from, to, :south)
    or heads(from, to, :east)
    or heads(from, to, :west)
    or is_flight(building, from, to)
}

// A one-way door is entered and left only in the direction that it opens for.
spec fn respects_locks(building: Building, from: Spot, to: Spot) -> Bool {
  (if building.tile(to) is :one_way_door(way) { heads(from, to, way) } else { true })
    and (if building.tile(from) is :one_way_door(way) { heads(from, to, way) } else { true })
}

// Any squares in any order, for claims about every walk that there could be.
pub spec data Walk { spots: List<Spot> }

pub spec fn can_stand(building: Building, spot: Spot) -> Bool {
  building.tile(spot) is not :elevator | :wall | :outside
}

// No step leads on from an exit, since a walk ends at the first one.
pub spec fn can_step(building: Building, from: Spot, to: Spot) -> Bool {
  can_stand(building, from)
    and can_stand(building, to)
    and building.tile(from) is not :exit
    and is_one_step(building, from, to)
    and respects_locks(building, from, to)
}

pub spec fn is_safe_walk(building: Building, spots: [Spot]) -> Bool {
  (every spot in spots { can_stand(building, spot) })
    and every i in 1..spots.size { can_step(building, spots[i - 1], spots[i]) }
}

pub spec fn is_escape(building: Building, start: Spot, spots: [Spot]) -> Bool {
  spots.size > 0
    and spots[0] == start
    and building.tile(spots[spots.size - 1]) is :exit
    and is_safe_walk(building, spots)
}

pub spec fn step_centimetres(building: Building, from: Spot, to: Spot) -> Int {
  if to.level == from.level { building.square.units } else { building.flight.units }
}

pub spec fn centimetres(building: Building, spots: [Spot]) -> Int {
  if spots.size < 2 { return 0 }
  last = spots.size - 1
  centimetres(building, spots[..last]) + step_centimetres(building, spots[last - 1], spots[last])
}

pub spec fn is_level(spots: [Spot]) -> Bool {
  every spot in spots { spot.level == spots[0].level }
}

// How far a walk goes before its first flight, or to its end if it has no flight.
pub spec fn steps_before_flight(spots: [Spot]) -> Int {
  if spots.size < 2 { return 0 }
  steps_before_flight(spots[..spots.size - 1]) + if is_level(spots) { 1 } else { 0 }
}

pub spec fn is_move(move: Move, from: Spot, to: Spot) -> Bool {
  match move {
    :down => to.point == from.point and to.level == from.level - 1
    :up => to.point == from.point and to.level == from.level + 1
    :walk(direction) => heads(from, to, direction)
  }
}

pub spec fn are_moves(moves: [Move], spots: [Spot]) -> Bool {
  moves.size == spots.size - 1 and every i, move in moves { is_move(move, spots[i], spots[i + 1]) }
}

// The route is an escape, and its moves and its measures are those of its own squares.
pub spec fn is_route(building: Building, start: Spot, route: Route) -> Bool {
  is_escape(building, start, route.spots)
    and are_moves(route.moves, route.spots)
    and route.length.units == centimetres(building, route.spots)
    and route.steps_before_flight == steps_before_flight(route.spots)
}

// The escape starts where the poster's reader stands, which is on floor, facing a wall or a door.
pub spec fn is_escape_from_poster(building: Building, poster: Poster, spots: [Spot]) -> Bool {
  spots.size > 0
    and spots[0].point == poster.reader
    and is_escape(building, spots[0], spots)
    and building.tile(spots[0]) is :floor
    and building.tile(Spot { level: spots[0].level, point: poster.ahead() }) is :wall
      | :door
      | :one_way_door(_)
}

pub spec fn share_no_staircase(building: Building, first: [Spot], second: [Spot]) -> Bool {
  every a in first {
    every b in second {
      if building.tile(a) is :stairs(_) { building.tile(b) != building.tile(a) }
    }
  }
}

// The squares include all of each exit that they include any of. Exit squares that touch are one
// exit.
pub spec fn has_whole_exits(building: Building, squares: [Spot]) -> Bool {
  every a in squares {
    every b: Spot {
      if exits_touch(building, a, b) { squares.has(b) }
    }
  }
}

pub spec fn exits_touch(building: Building, a: Spot, b: Spot) -> Bool {
  building.tile(a) is :exit
    and building.tile(b) is :exit
    and a.level == b.level
    and is_beside(a.point, b.point)
}

pub spec fn are_different_exits(building: Building, a: Spot, b: Spot) -> Bool {
  any squares: List<Spot> {
    has_whole_exits(building, squares) and squares.has(a) and not squares.has(b)
  }
}

pub spec fn has_no_stairs(building: Building, spots: [Spot]) -> Bool {
  every spot in spots { building.tile(spot) is not :stairs(_) }
}

pub spec fn needs_stairs(building: Building, start: Spot) -> Bool {
  every walk: Walk {
    if is_escape(building, start, walk.spots) { not has_no_stairs(building, walk.spots) }
  }
}

// Two ways out share no staircase. Where no stairs are needed, they also end at different exits.
pub spec fn are_two_ways(building: Building, start: Spot, first: [Spot], second: [Spot]) -> Bool {
  is_escape(building, start, first)
    and is_escape(building, start, second)
    and share_no_staircase(building, first, second)
    and (needs_stairs(building, start)
      or are_different_exits(building, first[first.size - 1], second[second.size - 1]))
}

pub spec fn has_no_way_out(building: Building, start: Spot) -> Bool {
  every walk: Walk { not is_escape(building, start, walk.spots) }
}

pub spec fn has_two_ways_out(building: Building, start: Spot) -> Bool {
  any first: Walk {
    any second: Walk { are_two_ways(building, start, first.spots, second.spots) }
  }
}

pub spec fn is_within_limit(building: Building, start: Spot) -> Bool {
  any walk: Walk {
    is_escape(building, start, walk.spots)
      and centimetres(building, walk.spots) <= building.limit.units
  }
}

pub spec fn is_shortest(building: Building, start: Spot, spots: [Spot]) -> Bool {
  every other: Walk {
    if is_escape(building, start, other.spots) {
      centimetres(building, spots) <= centimetres(building, other.spots)
    }
  }
}

// The first is the shortest that leaves a second, and the second is the shortest that's left.
pub spec fn are_shortest_two(
  building: Building,
  start: Spot,
  first: [Spot],
  second: [Spot],
) -> Bool {
  every a: Walk {
    every b: Walk {
      if are_two_ways(building, start, a.spots, b.spots) {
        centimetres(building, first) < centimetres(building, a.spots)
          or (centimetres(building, first) == centimetres(building, a.spots)
            and centimetres(building, second) <= centimetres(building, b.spots))
      }
    }
  }
}

// No escape that's as short gets off the floor sooner.
pub spec fn leaves_soonest(building: Building, start: Spot, spots: [Spot]) -> Bool {
  every other: Walk {
    if is_escape(building, start, other.spots)
        and centimetres(building, other.spots) == centimetres(building, spots) {
      steps_before_flight(spots) <= steps_before_flight(other.spots)
    }
  }
}

// Of all the two ways out with these lengths, none has a first that gets off the floor sooner, or a
// first that's as soon and a second that's sooner.
pub spec fn two_leave_soonest(
  building: Building,
  start: Spot,
  first: [Spot],
  second: [Spot],
) -> Bool {
  every a: Walk {
    every b: Walk {
      if are_two_ways(building, start, a.spots, b.spots)
          and centimetres(building, a.spots) == centimetres(building, first)
          and centimetres(building, b.spots) == centimetres(building, second) {
        steps_before_flight(first) < steps_before_flight(a.spots)
          or (steps_before_flight(first) == steps_before_flight(a.spots)
            and steps_before_flight(second) <= steps_before_flight(b.spots))
      }
    }
  }
}

// A step by the routes' rules that's neither a flight nor onto an exit.
pub spec fn is_floor_step(building: Building, from: Spot, to: Spot) -> Bool {
  can_step(building, from, to) and to.level == from.level and building.tile(to) is not :exit
}

pub spec fn is_floor_walk(building: Building, from: Spot, to: Spot, spots: [Spot]) -> Bool {
  spots.size > 0
    and spots[0] == from
    and spots[spots.size - 1] == to
    and every i in 1..spots.size { is_floor_step(building, spots[i - 1], spots[i]) }
}

// I can walk there and back, though the way back may differ.
pub spec fn is_in_reach(building: Building, from: Spot, to: Spot) -> Bool {
  (any there: Walk { is_floor_walk(building, from, to, there.spots) })
    and any back: Walk { is_floor_walk(building, to, from, back.spots) }
}

pub spec fn is_fewest_steps(building: Building, from: Spot, to: Spot, steps: Int) -> Bool {
  (any walk: Walk {
    is_floor_walk(building, from, to, walk.spots) and walk.spots.size == steps + 1
  }) and needs_steps(building, from, to, steps)
}

// No walk there has fewer steps than this.
pub spec fn needs_steps(building: Building, from: Spot, to: Spot, steps: Int) -> Bool {
  every walk: Walk {
    if is_floor_walk(building, from, to, walk.spots) { steps < walk.spots.size }
  }
}

type Side = left | right

// How many squares to the right of someone at `from` another spot is. It's negative on their left.
spec fn squares_to_right(from: Spot, facing: Direction, to: Spot) -> Int {
  match facing {
    :north => to.point.x - from.point.x
    :south => from.point.x - to.point.x
    :east => to.point.y - from.point.y
    :west => from.point.y - to.point.y
  }
}

// The walk's first step to either side is to this one, for someone who starts out facing this way.
spec fn first_goes_to(side: Side, spots: [Spot], facing: Direction) -> Bool {
  any i in 1..spots.size {
    squares_to_right(spots[0], facing, spots[i]) == (if side is :right { 1 } else { -1 })
      and every j in 0..i { squares_to_right(spots[0], facing, spots[j]) == 0 }
  }
}

spec fn starts_straight_back(spots: [Spot], facing: Direction) -> Bool {
  spots.size > 1 and heads(spots[1], spots[0], facing)
}

spec fn starts_straight_ahead(spots: [Spot], facing: Direction) -> Bool {
  spots.size > 1 and heads(spots[0], spots[1], facing)
}

// A reader whose line starts straight ahead isn't told to turn at all, and nobody else is sent
// ahead.
pub spec fn is_true_turn(sentence: Str, spots: [Spot], facing: Direction) -> Bool {
  if starts_straight_ahead(spots, facing) { return sentence == "Go through the door ahead." }
  match sentence {
    "Turn left." => first_goes_to(:left, spots, facing)
    "Turn right." => first_goes_to(:right, spots, facing)
    "Turn around." => starts_straight_back(spots, facing)
    else => false
  }
}
