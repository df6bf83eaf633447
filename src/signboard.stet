// Finds a place for each sign on a plan, where it hides nothing that has to be seen.
import ./geometry { Area }

// `taken` is what has to stay in sight, which includes the signs that have been placed.
pub data Signboard { room: Area, taken: List<Area> }

// Moves a sign from where it's wanted to the nearest place that's free. Of places that are as near,
// it takes the one with the least `clutter`.
pub fn Signboard.place(edit self, wanted: Area, gap: Int, clutter: fn(Area) -> (Int, Int)) -> Area {
  claim every area in old @taken { not share_a_point(result, area) }
  claim @taken == old @taken + [result]

  // If there's no place left in the room, a sign outside it is better than one that's hidden.
  var room = @room
  loop {
    if @nearest_free(wanted, gap, room).min_by(area => clutter(area)) is some(best) {
      @taken.push(best)
      return best
    }

    room = room.grown(gap)
  }
}

spec fn share_a_point(a: Area, b: Area) -> Bool {
  max(a.left, b.left) <= min(a.right, b.right) and max(a.top, b.top) <= min(a.bottom, b.bottom)
}

// Tries the wanted place, and then rings of places around its middle, each `gap` further out.
fn Signboard.nearest_free(self, wanted: Area, gap: Int, room: Area) -> List<Area> {
  claim every place in result {
    every area in @taken { not share_a_point(place, area) }
  }

  for distance in 0..max(room.width(), room.height()) by gap {
    places: List<Area> = if distance == 0 { [wanted] } else { around(wanted, distance) }
    free = places
      .map(place => slid_into(room, place))
      .filter(place => @taken.all(area => not area.overlaps(place)))
    if not free.is_empty() { return free }
  }

  []
}

// The places whose near edge is this far from the sign's middle. The sides come before the corners.
fn around(sign: Area, distance: Int) -> List<Area> {
  [(0, -1), (1, 0), (0, 1), (-1, 0), (1, -1), (1, 1), (-1, 1), (-1, -1)].map(((dx, dy)) => {
    sign.moved(dx * (sign.width() / 2 + distance), dy * (sign.height() / 2 + distance))
  })
}

fn slid_into(room: Area, sign: Area) -> Area {
  sign.moved(
    max(room.left - sign.left, 0) - max(sign.right - room.right, 0),
    max(room.top - sign.top, 0) - max(sign.bottom - room.bottom, 0),
  )
}
