import random
import unicode
import ./building { Building, Length }
import ./samples { random_building, with_random_equipment }

// None has a flag in it. A plan that's edited by hand may have tabs and control characters.
const names: List<Text> = [
  "W", "WC", "Den", "Hall", "Closet", "Boiler room", "物置部屋", "a\tb", "\x01\x01\x01x",
]

// The character in each column and row, apart from spaces. A wide one is in both of its columns.
fn cells(frame: Frame) -> Map<(Int, Int), Char> {
  var found = Map<(Int, Int), Char>()
  for row, line in frame.text().lines() {
    chars = line.char_list().flat_map(char => List.filled(unicode.display_width("{char}"), char))
    for column, char in chars {
      if char != ' ' { found[(column, row)] = char }
    }
  }

  found
}

// The editor with a selection from one spot to another, or with none if they're the same.
fn editor_at(building: Building, corner: Spot, cursor: Spot) -> App {
  var app = App.new(building)
  app.go_to(corner)
  if corner != cursor { app.toggle_selection() }
  app.go_to(cursor)
  app
}

fn screen(app: App, take frame: Frame) -> Map<(Int, Int), Char> {
  draw(edit frame, app)
  cells(frame)
}

// Each square of floor, with each kind of flag that shows somewhere in its room.
fn flags_by_room(app: App, window: Window, shown: Map<(Int, Int), Char>) -> Set<(Point, Char)> {
  var flags = Set<(Point, Char)>()
  for point, tile in app.floor().tiles {
    (column, row) = window.cell(point)
    for char in [column, column + 1].filter_map(half => shown.get((half, row))) {
      if tile is :floor and char is '!' | '1' | '░' {
        flags.extend(app.floor().patch(point).map(part => (part, char)))
      }
    }
  }

  flags
}

test "names hide no kind of flag from any room, and give way only if they would" (seed: u64) {
  var rng = random.new(seed)
  limit = Length(1) * (1 + rng.below(12))
  unnamed = Building { ..with_random_equipment(random_building(seed), seed, 8), limit }
  level = rng.below(unnamed.floors.size)
  spacing = 1 + rng.below(8)
  var named = copy unnamed
  named.floors[level].edit_value(
    floor => for point in floor.tiles.keys() {
      if floor.tile(point) is :floor and rng.below(spacing) == 0 {
        floor.add_room_name(point, names[rng.below(names.size)])
      }
    }
  )

  for _ in 0..5 {
    // A small frame shows only part of a room.
    blank = Frame.new((2 + rng.below(20), 1 + rng.below(6)))
    spots =
      List.filled_by(2, _ => Spot { level, point: Point { x: rng.below(5), y: rng.below(4) } })
    corner = spots[rng.below(2)]
    app = editor_at(named, corner, spots[0])
    window = Window.new(blank, app.home, app.cursor.point)
    bare = screen(editor_at(unnamed, corner, spots[0]), blank)
    shown = screen(app, blank)
    expect flags_by_room(app, window, shown) == flags_by_room(app, window, bare)

    whole = with_whole_names(bare, app, window, blank)
    if flags_by_room(app, window, whole) == flags_by_room(app, window, bare) {
      expect shown == whole
    }
  }
}

// The screen as it would be if no name gave way to a flag.
fn with_whole_names(
  take shown: Map<(Int, Int), Char>,
  app: App,
  window: Window,
  take frame: Frame,
) -> Map<(Int, Int), Char> {
  for row in 0..frame.rows { frame.put(0, row, "_".repeat(frame.columns), Style {}) }
  stretches = sheet.stretches_on(app.cursor.level, app.escape.routes())
  for caption in captions.all(app.floor(), stretches) { caption.put(edit frame, window) }
  glyphs.put_cells(edit frame, window.route_glyphs(app.floor(), stretches))
  window.put_equipment(edit frame, app.floor())
  for point in app.selection().points().filter(point => window.area(frame).has(point)) {
    window.put(edit frame, point, Run { text: "__" })
  }

  over = cells(frame)
  shown.retain((cell, _) => over.get(cell) == '_')
  for cell, char in over {
    if char != '_' { shown[cell] = char }
  }

  shown
}
