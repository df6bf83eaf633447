// Finds a place for each room's name on a printed plan, after its signs have had theirs. Lengths
// are in the plan's own units.
import unicode/wrapping
import ../floor { Floor }
import ../geometry { Area, Direction, Point }
import ./lettering { width_of }
import ./pointer
import ./signboard { Signboard, still }
import ./units { areas_of, center, covered_by, rows_of, squares_under }

// A name that's set aside has a `target` in its room, for a thin line to lead to.
pub data Name { lines: List<Text>, size: Int, box: Area, target: Point? = none }

// The names that have been placed so far, and what the rest have to keep clear of.
type Placer {
  floor: read Floor,
  size: Int,  // of the letters
  board: Signboard,
  signs: List<Area>,
  placed: List<Name> = [],
}

// `board` has what no name may cover, which includes the `signs`. Names that can stay where they
// were typed go first, and those that have to leave their rooms go last.
pub fn place(floor: Floor, size: Int, take board: Signboard, take signs: List<Area>) -> List<Name> {
  board.taken.append(areas_of(floor, tile => tile is :exit))
  var placer = Placer { floor, size, board, signs }
  var waiting =
    floor.room_names.filter_map((point, name) => if name.is_blank() { none } else { point })
  waiting.retain(point => not placer.add(placer.where_typed(point)))
  waiting.retain(point => not placer.add(placer.moved_in_room(point)))
  if waiting.is_empty() { return placer.placed }

  drawing = areas_of(floor, _ => true).map(area => area.grown(size / 2))
  details = areas_of(floor, tile => tile is not :floor | :wall)
    + waiting.map(point => Area.at(center(point)).grown(size / 2))
  for point in waiting { _ = placer.add(placer.set_aside(point, drawing, details)) }
  placer.placed
}

// Returns whether there was a name to add.
fn Placer.add(edit self, found: Name?) -> Bool {
  name = found else return false
  @board.taken.push(name.box)
  if name.target is some(target) { @board.taken.push(Area.at(target).grown(@size / 4)) }
  @placed.push(name)
  true
}

fn Placer.where_typed(self, point: Point) -> Name? {
  @wrappings(point, center(point)).first_where(name => {
    is_on_floor(@floor, name.box) and @board.taken.all(area => not area.overlaps(name.box))
  })
}

fn Placer.moved_in_room(self, point: Point) -> Name? {
  board = board_for_room(@floor, point, @board.taken)
  for name in @wrappings(point, center(point)) {
    if board.nearest_free(name.box) is some(box) { return Name { ..name, box } }
  }

  none
}

// Best is a place beside the drawing, then one close to the room, and then any other from which the
// line crosses no words or lines. Failing those, the line may cross other lines, and then pass
// behind words, and at last the name may hide `details` too.
fn Placer.set_aside(self, point: Point, drawing: [Area], details: [Area]) -> Name? {
  words = @signs + @placed.map(name => name.box)
  lines = @placed.flat_map(name => name.line_areas())
  (in_the_way, off_drawing, off_details) = (words + lines, drawing + lines, details + lines)

  // A route may fill a narrow room, and then the line has to end beside it or under it.
  targets = @targets(point, @board.taken) else @targets(point, words) else [center(point)]
  for (avoided, reach) in [(off_drawing[..], 12 * @size), (off_details[..], 2 * @size)] {
    for target in targets {
      if @place_aside(point, target, avoided, in_the_way, reach) is some(name) { return name }
    }
  }

  anywhere = @board.bounds.width() + @board.bounds.height()
  last_resort = try @place_aside(point, targets[0], [], [], anywhere)
  @place_aside(point, targets[0], off_details, in_the_way, anywhere)
    else @place_aside(point, targets[0], off_details, words, anywhere)
    else @place_aside(point, targets[0], details, [], anywhere)
    else last_resort
}

// Where a line into the room could end, clear of what's `taken`: near where the name was typed,
// near the room's middle, or halfway from there to each side. It's none if there's no such place.
fn Placer.targets(self, point: Point, taken: [Area]) -> List<Point>? {
  board = board_for_room(@floor, point, taken)
  (middle, dx, dy) = (board.bounds.middle(), board.bounds.width() / 4, board.bounds.height() / 4)
  around = Direction.all.map(way => Point { x: middle.x + way.dx * dx, y: middle.y + way.dy * dy })
  var targets = List<Point>()
  for wanted in [center(point), middle] + around {
    dot = try board.nearest_free(Area.at(wanted).grown(@size / 4))
    targets.push_unique(dot.middle())
  }

  targets
}

// The nearest free place within `reach` of the target that's also clear of what's `avoided`, and
// whose line misses what's `in_the_way`.
fn Placer.place_aside(
  self,
  point: Point,
  target: Point,
  avoided: [Area],
  in_the_way: [Area],
  reach: Int,
) -> Name? {
  gap = Area.at(target).grown(@size / 2)
  var board = Signboard { bounds: @board.bounds, taken: @board.taken + avoided + [gap] }

  // From a place that isn't the nearest, the line may get past what's in its way.
  detours = Area.at(still)
    .grown(8)
    .points()
    .map(step => Point { x: step.x * 2 * @size, y: step.y * 2 * @size })
  for name in @wrappings(point, target) {
    padded = name.box.grown(@size / 5)
    board.bounds =
      @board.bounds.shared_with(padded.grown(reach + max(padded.width(), padded.height()) / 2))

    free = board.free_moves(padded)
    moves = free.map(area => area.nearest_to(still))
      + detours.filter(move => free.any(area => area.has(move)))
    places = moves
      .map(move => padded.moved(move.x, move.y))
      .filter(box => distance(box.nearest_to(target), target) <= reach)
      .sorted_by(box => (distance(box.nearest_to(target), target), distance(box.middle(), target)))
    if places.first_where(box => not pointer.crosses(box, target, @size, in_the_way)) is some(box) {
      return Name { ..name, box, target }
    }
  }

  none
}

fn Name.line_areas(self) -> List<Area> {
  @target.map(target => pointer.areas(@box, target, @size)) else []
}

fn distance(a: Point, b: Point) -> Int { (a.x - b.x).abs() + (a.y - b.y).abs() }

// The name that was typed at `point`, centered on `at`, on one line and then on more and more.
fn Placer.wrappings(self, point: Point, at: Point) -> List<Name> {
  var names = List<Name>(), limit = F64.infinity()
  loop {
    lines = wrapping.at_spaces(@floor.room_names[point], limit, text => F64(width_of(text)))
    width = lines.map(width_of).max() else return names
    if F64(width) > limit { return names }

    (half_width, half_height) = ((width + 20) * @size / 200, (lines.size * 10 + 3) * @size / 20)
    box = Area { left: -half_width, top: -half_height, right: half_width, bottom: half_height }
    names.push(Name { lines, size: @size, box: box.moved(at.x, at.y) })
    limit = F64(width * 9 / 10 - 1)
  }
}

// A board on which every free place is inside the room that has this square.
fn board_for_room(floor: Floor, point: Point, taken: [Area]) -> Signboard {
  room = floor.patch(point)
  bounds = Area.around(room.keys()) else panic("a room holds the square that it was found from")
  others = rows_of(bounds.points().filter(square => not room.has(square)))
  Signboard { bounds: covered_by(bounds), taken: others + taken }
}

fn is_on_floor(floor: Floor, box: Area) -> Bool {
  squares = squares_under(box)
  for y in squares.top..=squares.bottom {
    for x in squares.left..=squares.right {
      if floor.tile(Point { x, y }) is not :floor { return false }
    }
  }

  true
}
