// Draws one turned floor as SVG, with its routes.
import markup
import unicode
import ./equipment_signs { Symbol }
import ../floor { Floor, Letter, Tile }
import ../geometry { Area, Point }
import ./pictures { arrow, green, ink, reader_mark, red, route_color, route_line, tile_color }
import ./pointer
import ./room_names { Name }
import ../sheet { Plan, Stretch }
import ./signboard { Signboard }
import ./units { center, covered_by, fixtures_under, names_under, reader, side, squares_under }

// A plan that has its place on the page. Its signs and names wait until every plan has, so that
// they can keep clear of the others' routes.
pub type FramedPlan {
  plan: read Plan,
  view: Area,  // what the frame shows, in the plan's units
  frame: Area,
  has_reader: Bool,
  mark: Int,  // the width of a route's line
  board: Signboard,
}

// Fits the plan into `frame`, and its signs into `bounds`. Both are in tenths of a millimetre.
pub fn FramedPlan.new(plan: Plan, frame: Area, bounds: Area, has_reader: Bool) -> FramedPlan {
  drawn = plan.area()

  // Marks keep their size on paper, whatever the scale. This is a millimetre in the plan's units.
  mm = max(drawn.width() * side * 10 / frame.width(), drawn.height() * side * 10 / frame.height())
  mark = if has_reader { mm } else { mm * 3 / 4 }

  // The page's top left corner, in the plan's units. The plan is in the middle of its frame.
  corner = Point {
    x: (2 * drawn.left + drawn.width()) * side / 2 - frame.middle().x * mm / 10,
    y: (2 * drawn.top + drawn.height()) * side / 2 - frame.middle().y * mm / 10,
  }

  board = Signboard {
    bounds: scaled(bounds, mm, 10).moved(corner.x, corner.y),
    taken: kept_in_sight(plan, mark, has_reader),
  }

  FramedPlan { plan, view: covered_by(drawn), frame, has_reader, mark, board }
}

// Where its routes and exits reach out of its own part of the page, as they may on a tiny plan.
pub fn FramedPlan.spills(self) -> List<Area> {
  ((units, printed), from, to) = (@scale(), @view.middle(), @frame.middle())
  outside = @board.taken.filter(area => not @board.bounds.holds(area))

  // They're grown to allow for rounding.
  outside.map(
    area => scaled(area.moved(-from.x, -from.y), printed, units).moved(to.x, to.y).grown(3)
  )
}

pub data Drawing { html: Html, lacks_sign: Bool }

// `spills` are those of all the plans on the page, and `used` are the staircases of its routes.
pub fn FramedPlan.draw(self, spills: [Area], used: [Letter]) -> Drawing {
  ((units, printed), from, to) = (@scale(), @frame.middle(), @view.middle())
  intruding = spills
    .map(area => scaled(area.moved(-from.x, -from.y), units, printed).moved(to.x, to.y))
    .filter(area => area.overlaps(@board.bounds))
  board = Signboard { bounds: @board.bounds, taken: @board.taken + intruding }
  plan = @plan
  wanted = signs(plan, @mark, @has_reader, used)
  equipment = if @has_reader { equipment_signs.on_floor(plan.floor, @mark * 6) } else { [] }
  var layout = @lay_out(board, wanted, equipment)
  if layout.boxes().size < wanted.size + equipment.size {
    needed = wanted.filter(sign => sign.need is not :unused_staircase)
    layout = @lay_out(board, needed.sorted_by(sign => Int(sign.need)), equipment)
  }

  names = room_names.place(plan.floor, @mark * 3, layout.board, layout.boxes())

  var parts = [plain_squares(plan.floor, :floor), plain_squares(plan.floor, :wall)]
    + other_squares(plan.floor)
  parts.append(layout.signs.map(sign => thin_line(sign.box, sign.target, sign.size)))
  parts.append(layout.equipment.map(line_to_equipment))
  parts.append(names.filter_map(line_into_room))
  parts.append(names.map(room_name))
  for stretch in plan.stretches { parts.push(draw_stretch(plan.floor, stretch, @mark)) }
  parts.append(door_arrows(plan.floor))
  parts.append(layout.signs.map(badge))
  parts.append(layout.equipment.map(symbol => pictures.of_equipment(symbol.kind, symbol.box)))
  if @has_reader { parts.push(reader_mark(reader, @mark * 3)) }

  view = "{@view.left} {@view.top} {@view.width()} {@view.height()}"
  html: Html = """
    <svg x='{@frame.left}' y='{@frame.top}' width='{@frame.width()}' height='{@frame.height()}'
      viewBox='{view}' overflow='visible'>{parts}</svg>
    """
  Drawing { html, lacks_sign: layout.boxes().size < wanted.size + equipment.size }
}

// The signs that found a place. `board` has them and their lines.
data Layout { signs: List<Sign>, equipment: List<Symbol>, board: Signboard }

fn Layout.boxes(self) -> List<Area> {
  @signs.map(sign => sign.box) + @equipment.map(symbol => symbol.box)
}

// Places the signs in turn, and then the equipment, all clear of each other and of the routes.
fn FramedPlan.lay_out(self, take board: Signboard, wanted: [Sign], equipment: [Symbol]) -> Layout {
  floor = @plan.floor
  dots = equipment.map(symbol => symbol.dot())
  var placed = List<Sign>(), too_large = List<(Int, Int)>()
  for sign in wanted {
    // A search that fails is slow, and would fail again.
    size = (sign.box.width(), sign.box.height())
    if too_large.has(size) { continue }

    // If it has to move anyway, it tries not to hide where equipment is.
    avoided = if board.has_place_at(sign.box) { dots[..0] } else { dots[..] }
    box = board.place(sign.box, sign.size, avoided, area => clutter(floor, area))
      else board.place(sign.box, sign.size, [], area => clutter(floor, area)) else {
        too_large.push(size)
        continue
      }

    placed.push(Sign { ..sign, box })
  }

  lines = placed.flat_map(sign => pointer.areas(sign.box, sign.target, sign.size))
  shown = equipment_signs.place(floor, equipment, edit board, placed.map(sign => sign.box), lines)
  board.taken.append(lines + shown.flat_map(symbol => symbol.line_areas() + [symbol.dot()]))
  Layout { signs: placed, equipment: shown, board }
}

// A sign would rather hide walls and doors than the place where a room's name was typed.
fn clutter(floor: Floor, area: Area) -> (Int, Int) {
  (names_under(floor, area), fixtures_under(floor, area))
}

// The exact scale, as a length in the plan's units and the same in tenths of a millimetre.
fn FramedPlan.scale(self) -> (Int, Int) {
  is_wide = @view.width() * @frame.height() > @view.height() * @frame.width()
  if is_wide { (@view.width(), @frame.width()) } else { (@view.height(), @frame.height()) }
}

fn scaled(area: Area, times: Int, over: Int) -> Area {
  Area {
    left: area.left * times / over,
    top: area.top * times / over,
    right: area.right * times / over,
    bottom: area.bottom * times / over,
  }
}

// Each row of them is one rectangle, and they're all in one path, which leaves no seams.
fn plain_squares(floor: Floor, kind: Tile) -> Html {
  var path = ""
  for point, tile in floor.tiles {
    if tile != kind or floor.tile(point.step(:west)) == kind { continue }
    var end = point
    while floor.tile(end) == kind { end = end.step(:east) }
    width = (end.x - point.x) * side
    path.add("M{point.x * side} {point.y * side}h{width}v{side}h-{width}z")
  }

  "<path d='{path}' fill='{tile_color(kind)}'/>"
}

// All but the floor and the walls.
fn other_squares(floor: Floor) -> List<Html> {
  floor.tiles.filter_map((point, tile) => {
    if tile is :floor | :wall { return none }
    plain = if tile is :one_way_door(_) { Tile.door } else { tile }
    pictures.of_tile(plain, Point { x: point.x * side, y: point.y * side }, side)
  })
}

// These go over the routes, with a pale rim, since a route's line is nearly as wide as a small one.
fn door_arrows(floor: Floor) -> List<Html> {
  floor.tiles.filter_map((point, tile) => {
    :one_way_door(way) = tile else return none
    rimmed: Html = """
      <g stroke='{tile_color(tile)}' stroke-width='{side / 5}' stroke-linejoin='round'
        paint-order='stroke'>{arrow(center(point), way, side * 2 / 5, ink)}</g>
      """
    rimmed
  })
}

// Even in its room a name has a background, so that on a crowded plan a thin line passes behind it.
fn room_name(name: Name) -> Html {
  (box, at, size) = (name.box, name.box.middle(), name.size)
  (fill, border): (Str, Str) = if name.target is none {
    (tile_color(:floor), "none")
  } else {
    ("#ffffff", ink)
  }

  lines = List.filled_by(name.lines.size, index => {
    y = at.y + (2 * index + 1 - name.lines.size) * size / 2
    words(Point { ..at, y }, name.lines[index], size, ink)
  })

  """
    <rect x='{box.left}' y='{box.top}' width='{box.width()}' height='{box.height()}'
      fill='{fill}' stroke='{border}' stroke-width='{size / 16}'/>{lines}
    """
}

// The dot shows which of the rooms along the line is meant.
fn line_into_room(name: Name) -> Html? {
  to = try name.target
  dot: Html = "<circle cx='{to.x}' cy='{to.y}' r='{name.size / 6}' fill='{ink}'/>"
  "{thin_line(name.box, to, name.size * 2 / 3)}{dot}"
}

// The dot is wider than a route's line, so that it shows from under one.
fn line_to_equipment(symbol: Symbol) -> Html {
  (to, radius) = (symbol.target, symbol.dot().width() / 2)
  line = thin_line(symbol.box, to, symbol.box.width() / 2)
  if symbol.is_moved() {
    "{line}<circle cx='{to.x}' cy='{to.y}' r='{radius}' fill='{ink}'/>"
  } else {
    line
  }
}

// An arrowhead that would be on a one-way door moves back to where the line is clear of them.
fn draw_stretch(floor: Floor, stretch: Stretch, mark: Int) -> Html {
  points = stretch.points
  var drawing = route_line(stretch.rank, points.map(center), mark)
  squares_apart = (mark * 20).ceil_div(side)
  doors =
    floor.tiles.filter_map((point, tile) => if tile is :one_way_door(_) { point } else { none })
  var clear: Size? = none  // the last square since the last arrowhead that could have one
  for step in 1..points.size {
    covered = squares_under(Area.at(center(points[step])).grown(mark * 2))
    if not doors.any(door => covered.has(door)) { clear = step }
    if (points.size - 1 - step) % squares_apart != 0 { continue }
    index = clear.take() else continue
    heading = points[index - 1].direction_to(points[index]) else panic("a route has no gaps")
    drawing.add(arrow(center(points[index]), heading, mark * 2, route_color(stretch.rank)))
  }

  drawing
}

// On a plan with no space for all its signs, they're placed in this order, and the last kind isn't.
type Need = reader | on_route | off_route | unused_staircase

// Words in a colored box, which name the point `target`.
data Sign { text: Text, size: Int, color: Text, target: Point, box: Area, need: Need }

// It starts out centered on its target.
fn Sign.new(text: Str, size: Int, color: Str, target: Point, need: Need) -> Sign {
  (half_width, half_height) = ((unicode.display_width(text) + 1) * size * 7 / 20, size * 7 / 10)
  box = Area { left: -half_width, top: -half_height, right: half_width, bottom: half_height }
  Sign { text, size, color, target, box: box.moved(target.x, target.y), need }
}

// A sign for each staircase, each exit and the reader.
fn signs(plan: Plan, mark: Int, has_reader: Bool, used: [Letter]) -> List<Sign> {
  var all = List<Sign>(), signed = Set<Point>()
  for point, tile in plan.floor.tiles {
    if tile is not :stairs(_) | :exit or signed.has(point) { continue }
    patch = plan.floor.patch(point).keys()
    signed.extend(patch)
    middle = center(sign_square(plan, patch))
    is_on_route = plan.stretches.any(stretch => stretch.points.any(step => patch.has(step)))
    need: Need = if is_on_route { :on_route } else { :off_route }
    all.push(match tile {
      :stairs(letter) if used.has(letter) => Sign.new("{Char(letter)}", mark * 3, ink, middle, need)
      :stairs(letter) => Sign.new("{Char(letter)}", mark * 3, ink, middle, :unused_staircase)
      else => Sign.new("EXIT", mark * 3, green, middle, need)
    })
  }

  if has_reader {
    all.push(Sign.new("YOU ARE HERE", mark * 4, red, reader, :reader))
  }

  all
}

// The reader's mark, the door that the poster hangs on, the routes with their arrowheads, and the
// middle of each square of an exit.
fn kept_in_sight(plan: Plan, mark: Int, has_reader: Bool) -> List<Area> {
  var areas = plan.floor.tiles.filter_map((point, tile) => {
    if tile is :exit { Area.between(center(point), center(point)).grown(mark) } else { none }
  })

  for stretch in plan.stretches {
    points = stretch.points.map(center)
    for index in 1..points.size {
      areas.push(Area.between(points[index - 1], points[index]).grown(mark * 2))
    }
  }

  if has_reader { areas.push(Area.between(reader, reader).grown(mark * 7 / 2)) }
  ahead = Point { x: 0, y: -1 }
  if has_reader and plan.floor.tile(ahead) is :door | :one_way_door(_) {
    areas.push(covered_by(Area.at(ahead)))
  }

  areas
}

// The square nearest the middle of a patch, leaving out those under a route if it can.
fn sign_square(plan: Plan, patch: [Point]) -> Point {
  area = Area.around(patch) else panic("a patch holds its first square")
  patch.min_by(
    point => (
      plan.stretches.any(stretch => stretch.points.has(point)),
      (2 * point.x - area.left - area.right).abs() + (2 * point.y - area.top - area.bottom).abs(),
    )
  ) else panic("a patch holds its first square")
}

fn words(at: Point, text: Str, size: Int, color: Str) -> Html {
  """
    <text x='{at.x}' y='{at.y + size * 7 / 20}' font-size='{size}' text-anchor='middle'
      fill='{color}'>{text}</text>
    """
}

fn badge(sign: Sign) -> Html {
  box = sign.box
  """
    <rect x='{box.left}' y='{box.top}' width='{box.width()}' height='{box.height()}'
      rx='{sign.size / 4}' fill='{sign.color}'/>
    <g font-weight='bold'>{words(box.middle(), sign.text, sign.size, "white")}</g>
    """
}

// A thin line from the nearest point of a box to what it names.
fn thin_line(box: Area, to: Point, size: Int) -> Html {
  from = box.nearest_to(to)
  """
    <line x1='{from.x}' y1='{from.y}' x2='{to.x}' y2='{to.y}'
      stroke='{ink}' stroke-width='{size / 8}'/>
    """
}
