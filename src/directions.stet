// Puts a route into words, for someone who starts out facing a poster.
import ./building { Building, Spot }
import ./floor { Poster, Tile }
import ./network { Move }
import ./rules
import ./turning { page_point }
import ./walking { Route }

const max_steps_back = 2

// A route's sentences alternate between a walk on one floor and a run of stairs.
pub fn describe(building: Building, route: Route, poster: Poster) -> List<Text> {
  proved require rules.is_escape_from_poster(building, poster, route.spots)

  // The first sentence says which way to set off, and never sends the reader away from the route's
  // line.
  claim result.size > 0 and rules.is_true_turn(result[0], route.spots, poster.facing)

  var sentences: List<Text> = [first_turn(building, route, poster)], done = 0
  for leg in route.moves.chunks_by(move => if move is :walk(_) { none } else { some(move) }) {
    done += leg.size
    sentences.push(describe_leg(building, leg, route.spots[done]))
  }

  sentences
}

fn describe_leg(building: Building, leg: [Move], end: Spot) -> Text {
  floors = "{leg.size.with_noun("floor", "floors")}, to {building.floors[end.level].name}"
  metres = (building.square * leg.size).to_int(:up)
  match leg[0] {
    :walk(_) => "Follow the line {metres} m to {landmark(building.tile(end))}."
    :down => "Go down {floors}."
    :up => "Go up {floors}."
  }
}

// Unless the line leaves by the poster's own door, this follows it from the reader's mark to its
// first step to one side. Only a short way back from the poster, on plain floor, may come before
// that.
fn first_turn(building: Building, route: Route, poster: Poster) -> Text {
  proved require rules.is_escape_from_poster(building, poster, route.spots)
  claim rules.is_true_turn(result, route.spots, poster.facing)

  if route.spots[1].point == poster.ahead() { return "Go through the door ahead." }
  for spot in route.spots[1..].first_items(max_steps_back + 1) {
    to_right = page_point(poster, spot.point).x
    if to_right < 0 { return "Turn left." }
    if to_right > 0 { return "Turn right." }
    if building.tile(spot) is not :floor { break }
  }

  "Turn around."
}

fn landmark(tile: Tile) -> Text {
  if tile is :stairs(letter) { "stair {Char(letter)}" } else { "the exit" }
}
