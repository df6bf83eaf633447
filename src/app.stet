// The editor's state, and what the user can do to it. It knows nothing of the screen or the disk.
import ./building { Building, End, Spot }
import ./escape { Escape }
import ./floor { Equipment, Floor, Letter, Poster, Tile }
import ./geometry { Area, Direction, Point, opposite, right_of }
import ./poster_rules
import ./settings { Field }
import ./sheet { Sheet }
import ./survey { Survey }
import ./walking { Router }

pub type Mode =
  | drawing
  | choosing_letter
  | choosing_equipment
  | listing_findings(selected: Size)
  | choosing_field
  | choosing_facing
  | reading_help
  | previewing(sheets: Frozen<List<Sheet>>, shown: Size)
  | typing(Field, Text)

pub type App {
  pub readonly building: Building,
  pub readonly revision: Int = 0,  // It goes up whenever the building changes.
  pub readonly cursor: Spot,
  pub readonly home: Point,  // The screen is centered here, so it stays still as the drawing grows.
  pub readonly corner: Point? = none,  // The selection reaches from here to the cursor.
  pub readonly survey: Frozen<Survey>,
  pub readonly escape: Escape,  // from the cursor
  pub mode: Mode = :drawing,
  pub message: Text = "",  // It's shown until the next key.
  router: Router,
  past: List<Frozen<Version>> = [],
  undone: List<Frozen<Version>> = [],
}
  // The flags, the shading and the routes are those of the drawing as it is now.
  claim identical(@router.building, @building)
  claim @survey.is_true_of(@building) and @escape.is_sound(@building, @cursor)

  // The drawing never changes unless its revision does, which is how main knows to save it.
  claim every method {
    @revision > old @revision
      or (@revision == old @revision and identical(@building, old @building))
  }

// `cursor` is where the change was made, so that undoing it can be seen.
data Version { building: Building, cursor: Spot }

pub fn App.new(take building: Building) -> App {
  drawn = Area.around(building.floors.flat_map(floor => floor.tiles.keys()))

  // On an empty plan the cursor starts toward the top left, with space to draw.
  home = drawn?.middle() else Point { x: 15, y: 6 }
  ground = building.floors.find_where(floor => floor.tiles.any((_, tile) => tile is :exit))
  cursor = Spot { level: ground else 0, point: drawn?.middle() else Point { x: 0, y: 0 } }
  var router = Router.new(building)
  App {
    building,
    cursor,
    home,
    survey: Frozen.of(Survey.new(edit router)),
    escape: escape.find(edit router, cursor),
    router,
  }
}

pub fn App.floor(self) -> read Floor { @building.floors[@cursor.level].value }

pub fn App.selection(self) -> Area { Area.between(@corner else @cursor.point, @cursor.point) }

pub fn App.toggle_selection(edit self) {
  @corner = if @corner is none { @cursor.point } else { none }
}

pub fn App.cancel(edit self) { (@corner, @mode) = (none, :drawing) }

pub fn App.go_to(edit self, spot: Spot) {
  require 0 <= spot.level < @building.floors.size

  @cursor = spot
  @escape = escape.find(edit @router, spot)
}

pub fn App.move_cursor(edit self, direction: Direction, squares: Int) {
  var point = @cursor.point
  for _ in 0..squares { point = point.step(direction) }
  @go_to(Spot { ..@cursor, point })
}

// Every change to the building goes through here, so that it can be undone.
fn App.change(edit self, take building: Building) {
  @cancel()
  if building == @building { return }
  @past.push(Frozen.of(Version { building: @building, cursor: @cursor }))
  @undone.clear()
  @show(Version { building, cursor: @cursor })
}

fn App.show(edit self, version: Version) {
  @building = version.building
  @revision += 1
  @router = Router.new(@building)
  @survey = Frozen.of(Survey.new(edit @router))

  // The floor that the cursor was on may be the one that has just gone.
  @cursor = Spot { ..version.cursor, level: min(version.cursor.level, @building.floors.size - 1) }
  @escape = escape.find(edit @router, @cursor)
}

fn App.change_floor(edit self, change: fn(edit Floor)) {
  var building = @building
  building.floors[@cursor.level].edit_value(floor => change(edit floor))
  @change(building)
}

fn App.repaint(edit self, paint: fn(edit Floor)) {
  posters = @floor().posters.size
  @change_floor(paint)
  lost = posters - @floor().posters.size
  if lost > 0 {
    @message.add("That took down {lost.with_noun("poster", "posters")}. Press u to undo.")
  }
}

pub fn App.undo(edit self) {
  version = @past.pop() else return @message.add("There's nothing to undo.")
  @undone.push(Frozen.of(Version { building: @building, cursor: version.cursor }))
  @cancel()
  @show(version.value)
}

pub fn App.redo(edit self) {
  version = @undone.pop() else return @message.add("There's nothing to redo.")
  @past.push(Frozen.of(Version { building: @building, cursor: version.cursor }))
  @cancel()
  @show(version.value)
}

pub fn App.draw(edit self, tile: Tile) {
  area = @selection()
  @repaint((edit floor) => floor.fill(area, tile))
}

// The first press sets one corner, and the second draws the room.
pub fn App.draw_room(edit self) {
  if @corner is none { return @toggle_selection() }
  area = @selection()
  if min(area.width(), area.height()) < 3 {
    return @message.add("A room needs 3 by 3 squares, counting its walls.")
  }

  @repaint((edit floor) => floor.draw_room(area))
}

// A new door opens across its wall. Drawing it again turns it to the next way that makes sense.
pub fn App.draw_one_way_door(edit self) {
  first = if @building.tile(@cursor) is :one_way_door(way) {
    right_of(way)
  } else {
    Direction.north
  }

  in_turn = [first, right_of(first), opposite(first), opposite(right_of(first))]
  passable = in_turn.first_where(way => {
    [way, opposite(way)].all(side => @floor().tile(@cursor.point.step(side)) is not :wall)
  })

  @draw(:one_way_door(passable else first))
}

// The letter of stairs that the selection touches, even on another floor, or else an unused one.
pub fn App.suggested_letter(self) -> Letter? {
  level = @cursor.level
  for point in @selection().points() {
    nearby = point.neighbors().map(next => Spot { level, point: next })
      + [level, level - 1, level + 1].map(other => Spot { level: other, point })
    for spot in nearby {
      if @building.tile(spot) is :stairs(letter) { return letter }
    }
  }

  for byte in u8('A')..='Z' {
    if not @building.floors.any(floor => floor.tiles.any((_, tile) => tile == :stairs(byte))) {
      return byte
    }
  }

  none
}

pub fn App.visit_floor(edit self, toward: End) {
  level = @cursor.level + if toward is :top { 1 } else { -1 }
  if level < 0 {
    return @message.add("This is the lowest floor. Press b to add one below.")
  }

  if level == @building.floors.size {
    return @message.add("This is the top floor. Press a to add one above.")
  }

  @go_to(Spot { ..@cursor, level })
}

pub fn App.add_floor(edit self, end: End) {
  var building = @building
  level = building.add_floor(end, @cursor.level)
  @message.add(
    "{building.floors[level].name} is a copy of {@floor().name}, with its exits walled up."
  )
  @change(building)
  @go_to(Spot { ..@cursor, level })
}

pub fn App.remove_floor(edit self) {
  if @building.floors.size == 1 { return @message.add("A building needs at least one floor.") }
  var building = @building
  removed = building.floors.remove(@cursor.level)
  @change(building)
  @message.add("{removed.name} was removed. Press u to bring it back.")
}

pub fn App.value_of(self, field: Field) -> Text { settings.value(@building, @cursor, field) }

// A name is there to be edited, but a length is typed afresh.
pub fn App.start_typing(edit self, field: Field) {
  if field is :room_name and @building.tile(@cursor) is not :floor {
    return @message.add("Move into a room to name it.")
  }

  @mode = :typing(field, if field.kind.is_length { "" } else { @value_of(field) })
}

// A value that's refused leaves its field open, with a message.
pub fn App.set(edit self, field: Field, typed: Str) {
  @message.clear()
  changed = settings.with_value(@building, @cursor, field, typed) catch refusal {
    return @message.add(refusal.message)
  }

  @change(changed)
}

// The same kind again removes it, and another kind replaces it.
pub fn App.toggle_equipment(edit self, kind: Equipment) {
  point = @cursor.point
  if not @floor().can_equip(point) {
    @cancel()
    return @message.add("Equipment needs floor or stairs. Move there, and press i again.")
  }

  if @floor().equipment.get(point) == kind {
    @change_floor((edit floor) => floor.unequip(point))
  } else {
    @change_floor((edit floor) => floor.equip(point, kind))
  }
}

// Even beside just an exit, stairs or an elevator this waits for the arrow, which would otherwise
// move the cursor and clear the reason why nothing was hung.
pub fn App.start_poster(edit self) {
  faces_something =
    @cursor.point.neighbors().any(next => @floor().tile(next) is not :floor | :outside)
  if @building.tile(@cursor) is not :floor or not faces_something {
    return @message.add(where_to_stand)
  }

  @mode = :choosing_facing
}

pub fn App.toggle_poster(edit self, facing: Direction) {
  claim every spot: Spot { @building.tile(spot) == (old @building).tile(spot) }

  poster = Poster { reader: @cursor.point, facing }
  if not @floor().can_hang(poster) { return @refuse_poster(poster) }

  if @floor().posters.has(poster) {
    @change_floor((edit floor) => floor.take_down(poster))
    @message.add("The poster was taken down.")
  } else {
    @change_floor((edit floor) => floor.hang(poster))
    @message.add("The poster is up. Press Enter to see it.")
  }
}

fn App.refuse_poster(edit self, poster: Poster) {
  if @floor().tile(poster.ahead()) is :floor | :outside {
    @message.add("There's no wall or door there. ")
  } else {
    @message.add("Exits, stairs and elevators can't hold a poster. ")
  }

  if Direction.all.any(facing => @floor().can_hang(Poster { ..poster, facing })) {
    @message.add("Try another arrow, or Esc.")
  } else {
    @message.add(where_to_stand)
    @mode = :drawing
  }
}

const where_to_stand = "Move to where the reader stands: on floor, next to a wall or a door."

// Opens the posters at the one that's nearest the cursor.
pub fn App.preview(edit self) {
  sheets = @sheets()
  nearest = sheets.find_min_by(page => {
    between = Area.between(page.reader.point, @cursor.point)
    ((page.reader.level - @cursor.level).abs(), between.width() + between.height())
  }) else return @message.add(no_posters)

  @mode = :previewing(Frozen.of(sheets), nearest)
}

pub fn App.sheets(edit self) -> List<Sheet> {
  claim poster_rules.are_sheets_of(result, @building)

  sheet.all(edit @router)
}

pub const no_posters = "There are no posters yet. Move next to a wall or a door, and press p."
