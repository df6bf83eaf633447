// Writes one plan as SVG, once it has been laid out.
import markup
import ./equipment_signs { Symbol }
import ../floor { Floor, Tile }
import ../geometry { Area, Point }
import ./pictures { arrow, ink, route_color, route_line, tile_color }
import ./plan_layout { FramedPlan, Layout }
import ./room_names { Name }
import ../sheet { Stretch }
import ./signs { Sign }
import ./units { center, side, squares_under }

// Each part is printed over those before it.
pub fn draw(framed: FramedPlan, layout: Layout) -> Html {
  floor = framed.plan.floor
  var parts = [plain_squares(floor, :floor), plain_squares(floor, :wall)] + other_squares(floor)
  parts.append(layout.signs.map(sign => thin_line(sign.box, sign.target, sign.size)))
  parts.append(layout.symbols.map(line_to_equipment))
  parts.append(layout.names.filter_map(line_into_room))
  parts.append(layout.names.map(room_name))
  parts.append(framed.plan.stretches.map(stretch => route(floor, stretch, framed.line_width)))
  parts.append(door_arrows(floor))
  parts.append(layout.signs.map(badge))
  parts.append(layout.symbols.map(symbol => pictures.of_equipment(symbol.kind, symbol.box)))
  if framed.mark_radius is some(radius) { parts.push(pictures.reader_mark(units.reader, radius)) }

  (frame, view) = (framed.frame, framed.view)
  view_box = "{view.left} {view.top} {view.width()} {view.height()}"
  """
    <svg x='{frame.left}' y='{frame.top}' width='{frame.width()}' height='{frame.height()}'
      viewBox='{view_box}' overflow='visible'>{parts}</svg>
    """
}

// Each row of them is one rectangle, and they're all in one path, which leaves no seams.
fn plain_squares(floor: Floor, kind: Tile) -> Html {
  var path = ""
  for point, tile in floor.tiles {
    if tile != kind or floor.tile(point.step(:west)) == kind { continue }
    var end = point
    while floor.tile(end) == kind { end = end.step(:east) }
    width = (end.x - point.x) * side
    path.add("M{point.x * side} {point.y * side}h{width}v{side}h-{width}z")
  }

  "<path d='{path}' fill='{tile_color(kind)}'/>"
}

// All but the floor and the walls.
fn other_squares(floor: Floor) -> List<Html> {
  floor.tiles.filter_map((point, tile) => {
    if tile is :floor | :wall { return none }
    plain = if tile is :one_way_door(_) { Tile.door } else { tile }
    pictures.of_tile(plain, Point { x: point.x * side, y: point.y * side }, side)
  })
}

// These go over the routes, with a pale rim, since a route's line is nearly as wide as a small one.
fn door_arrows(floor: Floor) -> List<Html> {
  floor.tiles.filter_map((point, tile) => {
    :one_way_door(way) = tile else return none
    rimmed: Html = """
      <g stroke='{tile_color(tile)}' stroke-width='{side / 5}' stroke-linejoin='round'
        paint-order='stroke'>{arrow(center(point), way, side * 2 / 5, ink)}</g>
      """
    rimmed
  })
}

// Even in its room a name has a background, so that on a crowded plan a thin line passes behind it.
fn room_name(name: Name) -> Html {
  (box, at, size) = (name.box, name.box.middle(), name.size)
  (fill, border): (Str, Str) = if name.target is none {
    (tile_color(:floor), "none")
  } else {
    ("#ffffff", ink)
  }

  lines = List.filled_by(name.lines.size, index => {
    y = at.y + (2 * index + 1 - name.lines.size) * size / 2
    words(Point { ..at, y }, name.lines[index], size, ink)
  })

  """
    <rect x='{box.left}' y='{box.top}' width='{box.width()}' height='{box.height()}'
      fill='{fill}' stroke='{border}' stroke-width='{size / 16}'/>{lines}
    """
}

// The dot shows which of the rooms along the line is meant.
fn line_into_room(name: Name) -> Html? {
  to = try name.target
  dot: Html = "<circle cx='{to.x}' cy='{to.y}' r='{name.size / 6}' fill='{ink}'/>"
  "{thin_line(name.box, to, name.size * 2 / 3)}{dot}"
}

// The dot is wider than a route's line, so that it shows from under one.
fn line_to_equipment(symbol: Symbol) -> Html {
  (to, radius) = (symbol.target, symbol.dot().width() / 2)
  line = thin_line(symbol.box, to, symbol.box.width() / 2)
  if symbol.is_moved() {
    "{line}<circle cx='{to.x}' cy='{to.y}' r='{radius}' fill='{ink}'/>"
  } else {
    line
  }
}

// An arrowhead that would be on a one-way door moves back to where the line is clear of them.
fn route(floor: Floor, stretch: Stretch, line_width: Int) -> Html {
  points = stretch.points
  var drawing = route_line(stretch.rank, points.map(center), line_width)
  squares_apart = (line_width * 20).ceil_div(side)
  doors =
    floor.tiles.filter_map((point, tile) => if tile is :one_way_door(_) { point } else { none })
  var clear: Size? = none  // the last square since the last arrowhead that could have one
  for step in 1..points.size {
    covered = squares_under(Area.at(center(points[step])).grown(line_width * 2))
    if not doors.any(door => covered.has(door)) { clear = step }
    if (points.size - 1 - step) % squares_apart != 0 { continue }
    index = clear.take() else continue
    heading = points[index - 1].direction_to(points[index]) else panic("a route has no gaps")
    drawing.add(arrow(center(points[index]), heading, line_width * 2, route_color(stretch.rank)))
  }

  drawing
}

fn words(at: Point, text: Str, size: Int, color: Str) -> Html {
  """
    <text x='{at.x}' y='{at.y + size * 7 / 20}' font-size='{size}' text-anchor='middle'
      fill='{color}'>{text}</text>
    """
}

fn badge(sign: Sign) -> Html {
  box = sign.box
  """
    <rect x='{box.left}' y='{box.top}' width='{box.width()}' height='{box.height()}'
      rx='{sign.size / 4}' fill='{sign.color}'/>
    <g font-weight='bold'>{words(box.middle(), sign.text, sign.size, "white")}</g>
    """
}

// A thin line from the nearest point of a box to what it names.
fn thin_line(box: Area, to: Point, size: Int) -> Html {
  from = box.nearest_to(to)
  """
    <line x1='{from.x}' y1='{from.y}' x2='{to.x}' y2='{to.y}'
      stroke='{ink}' stroke-width='{size / 8}'/>
    """
}
