// Finds a place for each symbol for equipment on a printed plan. Lengths are in the plan's own
// units.
import ../floor { Equipment, Floor }
import ../geometry { Area, Point }
import ./pointer
import ./signboard { Signboard }
import ./units { areas_of, center, fixtures_under }

// `target` is the middle of the equipment's square.
pub data Symbol { kind: Equipment, target: Point, box: Area }

// Each starts out centered on its square. Those nearest the reader come first, in case some don't
// fit.
pub fn on_floor(floor: Floor, size: Int) -> List<Symbol> {
  floor.equipment.keys().sorted_by(at => (at.x.abs() + at.y.abs(), at.y, at.x)).map(at => Symbol {
    kind: floor.equipment[at],
    target: center(at),
    box: Area.at(center(at)).grown(size / 2),
  })
}

pub fn Symbol.is_moved(self) -> Bool { @box.middle() != @target }

// What shows its square if it moves aside. No other symbol may cover that.
pub fn Symbol.dot(self) -> Area { Area.at(@target).grown(@box.width() / 6) }

pub fn Symbol.line_areas(self) -> List<Area> { pointer.areas(@box, @target, @box.width() / 2) }

// Returns those that find a place. `board` has the other `signs`, but not their `lines`. Symbols
// that can stay on their squares go first.
pub fn place(
  floor: Floor,
  wanted: [Symbol],
  edit board: Signboard,
  take signs: List<Area>,
  lines: [Area],
) -> List<Symbol> {
  if wanted.is_empty() { return [] }
  dots = wanted.map(symbol => symbol.dot())
  exits = areas_of(floor, tile => tile is :exit)
  details = exits + lines + areas_of(floor, tile => tile is :one_way_door(_))
  var placed = List<Symbol>(), waiting = Deque<Symbol>()
  for symbol in wanted {
    box = symbol.box
    if board.has_place_at(box)
        and not details.any(area => area.overlaps(box))
        and dots.count(dot => dot.overlaps(box)) == 1 {
      board.taken.push(box)
      signs.push(box)
      placed.push(symbol)
    } else {
      waiting.push_back(symbol)
    }
  }

  // Once there's no other place, a symbol may cover lines and doors. They're all one size, so if
  // one has no place, nor do the rest.
  for is_crowded in [false, true] {
    var avoided = copy dots
    avoided.extend(if is_crowded { exits[..] } else { details[..] })
    while waiting.first() is some(symbol) {
      gap = symbol.box.width() / 2
      box = board.place(symbol.box, gap, avoided, area => {
        (
          if pointer.crosses(area, symbol.target, gap, signs) { 1 } else { 0 },
          fixtures_under(floor, area),
        )
      }) else break

      moved = Symbol { ..symbol, box }
      if not is_crowded { avoided.append(moved.line_areas()) }
      signs.push(box)
      placed.push(moved)
      _ = waiting.pop_front()
    }
  }

  placed
}
