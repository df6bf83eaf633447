// Chooses the signs with words on a printed plan, and finds a place for each. Lengths are in the
// plan's own units.
import unicode
import ../floor { Floor, Letter }
import ../geometry { Area, Point }
import ./pictures { green, ink, red }
import ./pointer
import ../sheet { Plan }
import ./signboard { Signboard }
import ./units { center, fixtures_under, names_under }

// On a plan with no space for all its signs, they're placed in this order, and the last kind isn't.
pub type Need = reader | on_route | off_route | unused_staircase

// Words in a colored box, which name the point `target`.
pub data Sign { text: Text, size: Int, color: Text, target: Point, box: Area, need: Need }

// It starts out centered on its target.
fn Sign.new(text: Str, size: Int, color: Str, target: Point, need: Need) -> Sign {
  (half_width, half_height) = ((unicode.display_width(text) + 1) * size * 7 / 20, size * 7 / 10)
  box = Area { left: -half_width, top: -half_height, right: half_width, bottom: half_height }
  Sign { text, size, color, target, box: box.moved(target.x, target.y), need }
}

pub fn Sign.line_areas(self) -> List<Area> { pointer.areas(@box, @target, @size) }

pub fn for_reader(size: Int) -> Sign { Sign.new("YOU ARE HERE", size, red, units.reader, :reader) }

// `used` are the staircases of the poster's routes.
pub fn for_stairs_and_exits(plan: Plan, size: Int, used: [Letter]) -> List<Sign> {
  var all = List<Sign>(), signed = Set<Point>()
  for point, tile in plan.floor.tiles {
    if tile is not :stairs(_) | :exit or signed.has(point) { continue }
    patch = plan.floor.patch(point).keys()
    signed.extend(patch)
    middle = center(sign_square(plan, patch))
    is_on_route = plan.stretches.any(stretch => stretch.points.any(step => patch.has(step)))
    need: Need = if is_on_route { :on_route } else { :off_route }
    all.push(match tile {
      :stairs(letter) if used.has(letter) => Sign.new("{Char(letter)}", size, ink, middle, need)
      :stairs(letter) => Sign.new("{Char(letter)}", size, ink, middle, :unused_staircase)
      else => Sign.new("EXIT", size, green, middle, need)
    })
  }

  all
}

// The square nearest the middle of a patch, leaving out those under a route if it can.
fn sign_square(plan: Plan, patch: [Point]) -> Point {
  area = Area.around(patch) else panic("a patch holds its first square")
  patch.min_by(
    point => (
      plan.stretches.any(stretch => stretch.points.has(point)),
      (2 * point.x - area.left - area.right).abs() + (2 * point.y - area.top - area.bottom).abs(),
    )
  ) else panic("a patch holds its first square")
}

// The ones to try again with, if they don't all fit.
pub fn most_needed(wanted: [Sign]) -> List<Sign> {
  wanted.filter(sign => sign.need is not :unused_staircase).sorted_by(sign => Int(sign.need))
}

// Places them in turn, and returns those that find a place. `dots` show where equipment is.
pub fn place(floor: Floor, wanted: [Sign], edit board: Signboard, dots: [Area]) -> List<Sign> {
  var placed = List<Sign>(), too_large = List<(Int, Int)>()
  for sign in wanted {
    // A search that fails is slow, and would fail again.
    size = (sign.box.width(), sign.box.height())
    if too_large.has(size) { continue }

    if place_one(floor, sign, edit board, dots) is some(box) {
      placed.push(Sign { ..sign, box })
    } else {
      too_large.push(size)
    }
  }

  placed
}

// If the sign has to move anyway, it first tries not to hide where equipment is.
fn place_one(floor: Floor, sign: Sign, edit board: Signboard, dots: [Area]) -> Area? {
  if not board.has_place_at(sign.box) {
    off_dots = board.place(sign.box, sign.size, dots, area => clutter(floor, area))
    if off_dots is not none { return off_dots }
  }

  board.place(sign.box, sign.size, [], area => clutter(floor, area))
}

// A sign would rather hide walls and doors than the place where a room's name was typed.
fn clutter(floor: Floor, area: Area) -> (Int, Int) {
  (names_under(floor, area), fixtures_under(floor, area))
}
