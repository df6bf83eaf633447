// Fits one turned floor into its frame on the page, and lays out its signs, its symbols and its
// rooms' names, in that order. Lengths are in the plan's own units, unless they're on the page.
import ./equipment_signs { Symbol }
import ../floor { Letter }
import ../geometry { Area, Point }
import ./room_names { Name }
import ../sheet { Plan }
import ./signboard { Signboard }
import ./signs { Sign }
import ./units { center, covered_by, reader, side }

// A plan's place on the page, in tenths of a millimetre. Its squares fit into `frame`, and its
// signs and names into `bounds`.
pub data Slot { frame: Area, bounds: Area }

// A plan that has its place on the page. Its signs and names wait until every plan has, so that
// they can keep clear of the others' routes.
pub type FramedPlan {
  pub readonly plan: read Plan,
  pub readonly frame: Area,  // on the page
  pub readonly view: Area,   // what the frame shows
  // The width of a route's line. Signs and names are sized by it, so they ignore the plan's scale.
  pub readonly line_width: Int,
  pub readonly mark_radius: Int? = none,  // if the reader's mark is on this plan
  board: Signboard,
  wanted_signs: List<Sign>,
  wanted_symbols: List<Symbol> = [],
}

// The reader's floor, which alone has their mark, their sign and the equipment. `used` are the
// staircases of the poster's routes.
pub fn FramedPlan.here(plan: Plan, slot: Slot, used: [Letter]) -> FramedPlan {
  var framed = FramedPlan.new(plan, slot, used, line_percent: 100)
  line_width = framed.line_width
  framed.mark_radius = line_width * 3
  framed.wanted_signs.push(signs.for_reader(line_width * 4))
  framed.wanted_symbols = equipment_signs.on_floor(plan.floor, line_width * 6)

  // The mark with its rim stays in sight, and so does the door that the poster hangs on.
  framed.board.taken.push(Area.at(reader).grown(line_width * 7 / 2))
  ahead = Point { x: 0, y: -1 }
  if plan.floor.tile(ahead) is :door | :one_way_door(_) {
    framed.board.taken.push(covered_by(Area.at(ahead)))
  }

  framed
}

// Another floor that a route crosses.
pub fn FramedPlan.onward(plan: Plan, slot: Slot, used: [Letter]) -> FramedPlan {
  FramedPlan.new(plan, slot, used, line_percent: 75)
}

// A route's line is `line_percent` of a millimetre wide.
fn FramedPlan.new(plan: Plan, slot: Slot, used: [Letter], line_percent: Int) -> FramedPlan {
  (drawn, frame) = (plan.area(), slot.frame)

  // A millimetre, in the plan's units.
  mm = max(drawn.width() * side * 10 / frame.width(), drawn.height() * side * 10 / frame.height())
  line_width = mm * line_percent / 100

  // The page's top left corner. The plan is in the middle of its frame.
  corner = Point {
    x: (2 * drawn.left + drawn.width()) * side / 2 - frame.middle().x * mm / 10,
    y: (2 * drawn.top + drawn.height()) * side / 2 - frame.middle().y * mm / 10,
  }

  FramedPlan {
    plan,
    frame,
    view: covered_by(drawn),
    line_width,
    board: Signboard {
      bounds: scaled(slot.bounds, mm, 10).moved(corner.x, corner.y),
      taken: exits_and_routes(plan, line_width),
    },
    wanted_signs: signs.for_stairs_and_exits(plan, line_width * 3, used),
  }
}

// The middle of each square of an exit, and the routes with their arrowheads.
fn exits_and_routes(plan: Plan, line_width: Int) -> List<Area> {
  var areas = plan.floor.tiles.filter_map((point, tile) => {
    if tile is :exit { Area.at(center(point)).grown(line_width) } else { none }
  })

  for stretch in plan.stretches {
    points = stretch.points.map(center)
    for index in 1..points.size {
      areas.push(Area.between(points[index - 1], points[index]).grown(line_width * 2))
    }
  }

  areas
}

// Where on the page its routes and exits reach out of its own bounds, as they may on a tiny plan.
pub fn FramedPlan.spills(self) -> List<Area> {
  ((in_plan, printed), from, to) = (@scale(), @view.middle(), @frame.middle())
  outside = @board.taken.filter(area => not @board.bounds.holds(area))

  // They're grown to allow for rounding.
  outside.map(
    area => scaled(area.moved(-from.x, -from.y), printed, in_plan).moved(to.x, to.y).grown(3)
  )
}

// All that found a place on a plan.
pub data Layout { signs: List<Sign>, symbols: List<Symbol>, names: List<Name>, lacks_sign: Bool }

// `spills` are those of all the plans on the page.
pub fn FramedPlan.lay_out(self, spills: [Area]) -> Layout {
  ((in_plan, printed), from, to) = (@scale(), @frame.middle(), @view.middle())
  intruding = spills
    .map(area => scaled(area.moved(-from.x, -from.y), in_plan, printed).moved(to.x, to.y))
    .filter(area => area.overlaps(@board.bounds))
  board = Signboard { bounds: @board.bounds, taken: @board.taken + intruding }

  wanted_count = @wanted_signs.size + @wanted_symbols.size
  var placed = @place_signs(board, @wanted_signs)
  if placed.boxes().size < wanted_count {
    placed = @place_signs(board, signs.most_needed(@wanted_signs))
  }

  Layout {
    names: room_names.place(@plan.floor, @line_width * 3, placed.board, placed.boxes()),
    lacks_sign: placed.boxes().size < wanted_count,
    signs: placed.signs,
    symbols: placed.symbols,
  }
}

// `board` has these and their lines.
data PlacedSigns { signs: List<Sign>, symbols: List<Symbol>, board: Signboard }

fn PlacedSigns.boxes(self) -> List<Area> {
  @signs.map(sign => sign.box) + @symbols.map(symbol => symbol.box)
}

// Places these signs and then the symbols, all clear of each other and of what's on the board.
fn FramedPlan.place_signs(self, take board: Signboard, wanted: [Sign]) -> PlacedSigns {
  floor = @plan.floor
  placed = signs.place(floor, wanted, edit board, @wanted_symbols.map(symbol => symbol.dot()))
  (boxes, lines) = (placed.map(sign => sign.box), placed.flat_map(sign => sign.line_areas()))
  symbols = equipment_signs.place(floor, @wanted_symbols, edit board, boxes, lines)
  board.taken.append(lines + symbols.flat_map(symbol => symbol.line_areas() + [symbol.dot()]))
  PlacedSigns { signs: placed, symbols, board }
}

// The exact scale, as a length in the plan's units and the same in tenths of a millimetre.
fn FramedPlan.scale(self) -> (Int, Int) {
  is_wide = @view.width() * @frame.height() > @view.height() * @frame.width()
  if is_wide { (@view.width(), @frame.width()) } else { (@view.height(), @frame.height()) }
}

fn scaled(area: Area, times: Int, over: Int) -> Area {
  Area {
    left: area.left * times / over,
    top: area.top * times / over,
    right: area.right * times / over,
    bottom: area.bottom * times / over,
  }
}
