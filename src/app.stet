// The editor's state, and what the user can do to it. It knows nothing of the screen or the disk.
import ./building { Building, Spot }
import ./escape { Escape }
import ./floor { Floor, Letter, Tile }
import ./geometry { Area, Direction, Point, opposite, right_of }
import ./survey { Survey }
import ./walking { Router }

pub type Mode = drawing | choosing_letter | listing_findings(selected: Size)

pub type App {
  pub readonly building: Building,
  pub readonly revision: Int = 0,  // It goes up whenever the building changes.
  pub readonly cursor: Spot,
  pub readonly home: Point,  // The screen is centered here, so it stays still as the drawing grows.
  pub readonly corner: Point? = none,  // The selection reaches from here to the cursor.
  pub readonly survey: Frozen<Survey>,
  pub readonly escape: Escape,  // from the cursor
  pub mode: Mode = :drawing,
  pub notice: Text = "",  // It's shown until the next key.
  pub save_problem: Text? = none,
  router: Router,
  past: List<Frozen<Version>> = [],
  undone: List<Frozen<Version>> = [],
}

// `cursor` is where the change was made, so that undoing it can be seen.
data Version { building: Building, cursor: Spot }

pub fn App.new(take building: Building) -> App {
  drawn = Area.around(building.floors.flat_map(floor => floor.tiles.keys()))
  home = drawn?.middle() else Point { x: 0, y: 0 }
  ground = building.floors.find_where(floor => floor.tiles.any((_, tile) => tile is :exit))
  cursor = Spot { level: ground else 0, point: home }
  var router = Router.new(building)
  App {
    building,
    cursor,
    home,
    survey: Frozen.of(Survey.new(edit router)),
    escape: escape.find(edit router, cursor),
    router,
  }
}

pub fn App.floor(self) -> read Floor { @building.floors[@cursor.level].value }

pub fn App.selection(self) -> Area { Area.between(@corner else @cursor.point, @cursor.point) }

pub fn App.toggle_selection(edit self) {
  @corner = if @corner is none { @cursor.point } else { none }
}

pub fn App.cancel(edit self) { (@corner, @mode) = (none, :drawing) }

pub fn App.go_to(edit self, spot: Spot) {
  require 0 <= spot.level < @building.floors.size

  @cursor = spot
  @escape = escape.find(edit @router, spot)
}

pub fn App.move_cursor(edit self, direction: Direction, squares: Int) {
  var point = @cursor.point
  for _ in 0..squares { point = point.step(direction) }
  @go_to(Spot { ..@cursor, point })
}

// Every change to the building goes through here, so that it can be undone.
fn App.change(edit self, take building: Building) {
  @cancel()
  if building == @building { return }
  @past.push(Frozen.of(Version { building: @building, cursor: @cursor }))
  @undone.clear()
  @show(Version { building, cursor: @cursor })
}

fn App.show(edit self, version: Version) {
  @building = version.building
  @revision += 1
  @router = Router.new(@building)
  @survey = Frozen.of(Survey.new(edit @router))

  // The floor that the cursor was on may be the one that has just gone.
  @go_to(Spot { ..version.cursor, level: min(version.cursor.level, @building.floors.size - 1) })
}

fn App.change_floor(edit self, change: fn(edit Floor)) {
  var building = @building
  building.floors[@cursor.level].edit_value(floor => change(edit floor))
  @change(building)
}

pub fn App.undo(edit self) {
  version = @past.pop() else return @notice.add("There's nothing to undo.")
  @undone.push(Frozen.of(Version { building: @building, cursor: version.cursor }))
  @cancel()
  @show(version.value)
}

pub fn App.redo(edit self) {
  version = @undone.pop() else return @notice.add("There's nothing to redo.")
  @past.push(Frozen.of(Version { building: @building, cursor: version.cursor }))
  @cancel()
  @show(version.value)
}

pub fn App.draw(edit self, tile: Tile) {
  area = @selection()
  @change_floor((edit floor) => floor.fill(area, tile))
}

// The first press marks one corner, and the second draws the room.
pub fn App.draw_room(edit self) {
  if @corner is none { return @toggle_selection() }
  area = @selection()
  if min(area.width(), area.height()) < 3 {
    return @notice.add("A room needs 3 by 3 squares, counting its walls.")
  }

  @change_floor((edit floor) => floor.draw_room(area))
}

// A new door opens across its wall. Drawing it again turns it to the next way that makes sense.
pub fn App.draw_one_way_door(edit self) {
  first = if @building.tile(@cursor) is :one_way_door(way) {
    right_of(way)
  } else {
    Direction.north
  }

  in_turn = [first, right_of(first), opposite(first), opposite(right_of(first))]
  passable = in_turn.first_where(way => {
    [way, opposite(way)].all(side => @floor().tile(@cursor.point.step(side)) is not :wall)
  })

  @draw(:one_way_door(passable else first))
}

// The letter of stairs that the selection touches, even on another floor, or else an unused one.
pub fn App.suggested_letter(self) -> Letter? {
  level = @cursor.level
  for point in @selection().points() {
    nearby = point.neighbors().map(next => Spot { level, point: next })
      + [level, level - 1, level + 1].map(other => Spot { level: other, point })
    for spot in nearby {
      if @building.tile(spot) is :stairs(letter) { return letter }
    }
  }

  for byte in u8('A')..='Z' {
    if not @building.floors.any(floor => floor.tiles.any((_, tile) => tile == :stairs(byte))) {
      return byte
    }
  }

  none
}
