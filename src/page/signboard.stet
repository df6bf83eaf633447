// Finds a place for each sign on a plan, where it hides nothing that has to be seen.
import ../geometry { Area, Point }

// Signs stay within `bounds`. `taken` is what has to stay in sight, which includes the signs that
// have been placed.
pub data Signboard { bounds: Area, taken: List<Area> }

// Moves a sign from where it's wanted to the nearest place that's free, and clear of what's
// `avoided`. Of places that are as near, it takes the one with the least `clutter`. It returns none
// if there's no place for it within the bounds.
pub fn Signboard.place(
  edit self,
  wanted: Area,
  gap: Int,
  avoided: [Area],
  clutter: fn(Area) -> (Int, Int),
) -> Area? {
  claim @bounds == old @bounds
  claim if result is some(box) {
    (old self).is_free(box, still)
      and (every area in old @taken + avoided { not share_a_point(box, area) })
      and @taken == old @taken + [box]
  } else {
    @taken == old @taken and every move: Point {
      not @is_free(wanted, move) or any area in avoided { not misses(wanted, move, area) }
    }
  }

  board = Signboard { bounds: @bounds, taken: @taken + avoided }
  nearby = board.free_nearby(wanted, gap).min_by(area => clutter(area))
  best = try (nearby else board.nearest_free(wanted))
  @taken.push(best)
  best
}

pub fn Signboard.has_place_at(self, box: Area) -> Bool {
  claim result == @is_free(box, still)

  @bounds.holds(box) and @taken.all(area => not area.overlaps(box))
}

spec fn share_a_point(a: Area, b: Area) -> Bool {
  max(a.left, b.left) <= min(a.right, b.right) and max(a.top, b.top) <= min(a.bottom, b.bottom)
}

// Tries the wanted place, and then rings of places around its middle, each `gap` further out.
fn Signboard.free_nearby(self, wanted: Area, gap: Int) -> List<Area> {
  claim every place in result { @is_free(place, still) }

  for distance in 0..max(@bounds.width(), @bounds.height()) by gap {
    places: List<Area> = if distance == 0 { [wanted] } else { around(wanted, distance) }
    free = places.map(place => slid_into(@bounds, place)).filter(place => @has_place_at(place))
    if not free.is_empty() { return free }
  }

  []
}

// The places whose near edge is this far from the sign's middle. The sides come before the corners.
fn around(sign: Area, distance: Int) -> List<Area> {
  [(0, -1), (1, 0), (0, 1), (-1, 0), (1, -1), (1, 1), (-1, 1), (-1, -1)].map(((dx, dy)) => {
    sign.moved(dx * (sign.width() / 2 + distance), dy * (sign.height() / 2 + distance))
  })
}

fn slid_into(bounds: Area, sign: Area) -> Area {
  sign.moved(
    max(bounds.left - sign.left, 0) - max(sign.right - bounds.right, 0),
    max(bounds.top - sign.top, 0) - max(sign.bottom - bounds.bottom, 0),
  )
}

pub const still = Point { x: 0, y: 0 }

// The box after the shortest move that frees it, or none if no move does.
pub fn Signboard.nearest_free(self, box: Area) -> Area? {
  claim if result is some(place) {
    @is_free(place, still)
  } else {
    every move: Point { not @is_free(box, move) }
  }

  moves = @free_moves(box).map(area => area.nearest_to(still))
  move = try moves.min_by(other => other.x.abs() + other.y.abs())
  box.moved(move.x, move.y)
}

// Every way to move a box to a free place, as areas whose points are (dx, dy).
pub fn Signboard.free_moves(self, box: Area) -> List<Area> {
  claim every moves in result { not moves.is_empty() }
  claim every move: Point { result.any(moves => moves.has(move)) == @is_free(box, move) }

  in_bounds = Area {
    left: @bounds.left - box.left,
    top: @bounds.top - box.top,
    right: @bounds.right - box.right,
    bottom: @bounds.bottom - box.bottom,
  }

  without(in_bounds, @taken.map(area => Area {
    left: area.left - box.right,
    top: area.top - box.bottom,
    right: area.right - box.left,
    bottom: area.bottom - box.top,
  }))
}

// After this move, the box is inside the bounds and wholly to one side of all that's taken.
spec fn Signboard.is_free(self, box: Area, move: Point) -> Bool {
  @bounds.left <= box.left + move.x
    and box.right + move.x <= @bounds.right
    and @bounds.top <= box.top + move.y
    and box.bottom + move.y <= @bounds.bottom
    and every area in @taken { misses(box, move, area) }
}

spec fn misses(box: Area, move: Point, area: Area) -> Bool {
  box.right + move.x < area.left
    or area.right < box.left + move.x
    or box.bottom + move.y < area.top
    or area.bottom < box.top + move.y
}

// What's left of an area when the holes have been cut out of it.
fn without(area: Area, holes: [Area]) -> List<Area> {
  claim every piece in result { not piece.is_empty() }
  claim every point: Point {
    result.any(piece => piece.has(point))
      == (area.has(point) and not holes.any(hole => hole.has(point)))
  }

  if area.is_empty() { return [] }
  inside = holes.filter(hole => hole.overlaps(area))

  // Holes tend to be listed in order along a route or a wall, so the middle one divides them best.
  hole = inside.get(inside.size / 2) else return [area]
  (left, right) = (max(area.left, hole.left), min(area.right, hole.right))
  without(Area { ..area, right: left - 1 }, inside)
    + without(Area { ..area, left: right + 1 }, inside)
    + without(Area { left, right, top: area.top, bottom: hole.top - 1 }, inside)
    + without(Area { left, right, top: hole.bottom + 1, bottom: area.bottom }, inside)
}
