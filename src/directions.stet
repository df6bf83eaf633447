// Puts a route into words, for someone who starts out facing a poster.
import ./building { Building, Spot }
import ./floor { Poster, Tile }
import ./geometry { Direction, opposite, right_of }
import ./rules
import ./walking { Move, Route }

// A route's sentences alternate between a walk on one floor and a run of stairs.
pub fn describe(building: Building, route: Route, poster: Poster) -> List<Text> {
  proved require rules.is_escape_from_poster(building, poster, route.spots)

  // The first sentence is a turn, and never sends the reader away from the route's line.
  claim result.size > 0 and match result[0] {
    "Turn left." => rules.first_goes_to(:left, route.spots, poster.facing)
    "Turn right." => rules.first_goes_to(:right, route.spots, poster.facing)
    "Turn around." => rules.starts_straight_back(route.spots, poster.facing)
    else => false
  }

  facing = poster.facing
  var sentences = List<Text>(), done = 0
  if first_heading(route, facing) is some(heading) { sentences.push(first_turn(facing, heading)) }
  for leg in route.moves.chunks_by(move => if move is :walk(_) { none } else { some(move) }) {
    done += leg.size
    sentences.push(describe_leg(building, leg, route.spots[done]))
  }

  sentences
}

fn describe_leg(building: Building, leg: [Move], end: Spot) -> Text {
  floors = "{leg.size.with_noun("floor", "floors")}, to {building.floors[end.level].name}"
  metres = (building.square * leg.size).to_int(:up)
  match leg[0] {
    :walk(_) => "Follow the line {metres} m to {landmark(building.tile(end))}."
    :down => "Go down {floors}."
    :up => "Go up {floors}."
  }
}

// The way that most of the first few steps go, so that a step back from the wall doesn't decide it.
// It's never straight ahead, where the poster is.
fn first_heading(route: Route, facing: Direction) -> Direction? {
  var headings = List<Direction>()
  for move in route.moves.first_items(5) {
    :walk(heading) = move else break
    if heading != facing { headings.push(heading) }
  }

  headings.min_by(heading => -headings.count(other => other == heading))
}

fn first_turn(facing: Direction, heading: Direction) -> Text {
  if heading == opposite(facing) { return "Turn around." }
  if heading == right_of(facing) { "Turn right." } else { "Turn left." }
}

fn landmark(tile: Tile) -> Text {
  if tile is :stairs(letter) { "stair {Char(letter)}" } else { "the exit" }
}
