// The symbols for equipment on a printed plan, and where they go. Lengths are in the plan's own
// units.
import markup
import ../floor { Equipment, Floor }
import ../geometry { Area, Point }
import ./plan_svg { center, green, hidden_by, red }
import ./room_names { areas_of, crosses, pointer_areas }
import ./signboard { Signboard }

// `target` is the middle of the equipment's square.
pub data Symbol { kind: Equipment, target: Point, box: Area }

// Each starts out centered on its square. Those nearest the reader come first, in case some don't
// fit.
pub fn on_floor(floor: Floor, size: Int) -> List<Symbol> {
  floor.equipment.keys().sorted_by(at => (at.x.abs() + at.y.abs(), at.y, at.x)).map(at => Symbol {
    kind: floor.equipment[at],
    target: center(at),
    box: Area.at(center(at)).grown(size / 2),
  })
}

pub fn Symbol.is_moved(self) -> Bool { @box.middle() != @target }

// What marks its square if it moves aside. No other symbol may cover that.
pub fn Symbol.dot(self) -> Area { Area.at(@target).grown(@box.width() / 6) }

pub fn Symbol.line_areas(self) -> List<Area> { pointer_areas(@box, @target, @box.width() / 2) }

// Returns those that find a place. `board` has the other `signs`, but not their `lines`. Symbols
// that can stay on their squares go first.
pub fn place(
  floor: Floor,
  wanted: [Symbol],
  edit board: Signboard,
  take signs: List<Area>,
  lines: [Area],
) -> List<Symbol> {
  if wanted.is_empty() { return [] }
  dots = wanted.map(symbol => symbol.dot())
  exits = areas_of(floor, tile => tile is :exit)
  details = exits + lines + areas_of(floor, tile => tile is :one_way_door(_))
  var placed = List<Symbol>(), waiting = Deque<Symbol>()
  for symbol in wanted {
    box = symbol.box
    if board.has_place_at(box)
        and not details.any(area => area.overlaps(box))
        and dots.count(dot => dot.overlaps(box)) == 1 {
      board.taken.push(box)
      signs.push(box)
      placed.push(symbol)
    } else {
      waiting.push_back(symbol)
    }
  }

  // Once there's no other place, a symbol may cover lines and doors. They're all one size, so if
  // one has no place, nor do the rest.
  for is_crowded in [false, true] {
    var avoided = copy dots
    avoided.extend(if is_crowded { exits[..] } else { details[..] })
    while waiting.first() is some(symbol) {
      gap = symbol.box.width() / 2
      box = board.place(symbol.box, gap, avoided, area => {
        (if crosses(area, symbol.target, gap, signs) { 1 } else { 0 }, hidden_by(floor, area).1)
      }) else break

      moved = Symbol { ..symbol, box }
      if not is_crowded { avoided.append(moved.line_areas()) }
      signs.push(box)
      placed.push(moved)
      _ = waiting.pop_front()
    }
  }

  placed
}

const grid = 24

// The x and y of each corner in turn, from 0 to `grid`. They're an extinguisher, a bell and a
// cross.
fn outline(kind: Equipment) -> List<Int> {
  match kind {
    :extinguisher => [
      10, 22, 10, 10, 12, 8, 12, 6, 9, 6, 7, 8, 7, 16, 4, 16, 5, 7, 8, 4, 12, 4, 12, 3, 21, 2, 21,
      4, 15, 5, 15, 8, 17, 10, 17, 22,
    ]
    :fire_alarm => [
      11, 2, 13, 2, 13, 4, 16, 5, 17, 8, 18, 15, 21, 18, 14, 18, 14, 21, 12, 22, 10, 21, 10, 18, 3,
      18, 6, 15, 7, 8, 8, 5, 11, 4,
    ]
    :first_aid_kit => [
      9, 3, 15, 3, 15, 9, 21, 9, 21, 15, 15, 15, 15, 21, 9, 21, 9, 15, 3, 15, 3, 9, 9, 9,
    ]
  }
}

// It's upright, however the plan is turned.
pub fn picture(kind: Equipment, box: Area) -> Html {
  size = box.width()
  color = if kind is :first_aid_kit { green } else { red }
  corners = outline(kind)
    .chunks(2)
    .map(at => "{box.left + at[0] * size / grid},{box.top + at[1] * size / grid}")
  """
    <rect x='{box.left}' y='{box.top}' width='{size}' height='{size}' rx='{size / 8}'
      fill='{color}'/><polygon points='{corners.join(" ")}' fill='white'/>
    """
}
