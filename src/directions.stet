// Puts a route into words, for someone who starts out facing a poster.
import ./building { Building }
import ./floor { Tile }
import ./geometry { Direction, opposite, right_of }
import ./walking { Route }

// A route's sentences alternate between a walk on one floor and a run of stairs.
pub fn describe(building: Building, route: Route, facing: Direction) -> List<Text> {
  var sentences = List<Text>(), done = 0
  if route.moves.first() is some(:walk(heading)) { sentences.push(first_turn(facing, heading)) }
  for leg in route.moves.chunks_by(move => if move is :walk(_) { none } else { some(move) }) {
    done += leg.size
    end = route.spots[done]
    sentences.push(match leg[0] {
      :walk(_) =>
        "Walk {(building.square * leg.size).to_int(:up)} m to {landmark(building.tile(end))}."
      :down =>
        "Go down {leg.size.with_noun("floor", "floors")}, to {building.floors[end.level].name}."
      :up => "Go up {leg.size.with_noun("floor", "floors")}, to {building.floors[end.level].name}."
    })
  }

  sentences
}

fn first_turn(facing: Direction, heading: Direction) -> Text {
  if heading == facing { return "Go straight ahead." }
  if heading == opposite(facing) { return "Turn around." }
  if heading == right_of(facing) { "Turn right." } else { "Turn left." }
}

fn landmark(tile: Tile) -> Text {
  if tile is :stairs(letter) { "stair {Char(letter)}" } else { "the exit" }
}
