// Reads posters.html back as a person would read the paper: by its shapes, its words and its
// legend. It calls none of the code that turns or draws a poster.
import html
import ../floor { Tile }
import ../geometry { Area, Direction, Point }

// An SVG element, with the words in it.
pub data Shape { tag: html.Tag, words: Text = "" }

pub fn Shape.value(self, name: Str) -> Text { @tag.get(name) else panic("it has no {name}") }
pub fn Shape.number(self, name: Str) -> Int { numbers(@value(name))[0] }
pub fn Shape.corner(self) -> Point { Point { x: @number("x"), y: @number("y") } }

pub fn Shape.area(self) -> Area {
  rectangle(@number("x"), @number("y"), @number("width"), @number("height"))
}

pub fn Shape.points(self) -> List<Point> {
  numbers(@value("points")).chunks(2).map(pair => Point { x: pair[0], y: pair[1] })
}

fn numbers(text: Str) -> List<Int> {
  text.split_in(ascii_set(" ,Mhvz"))
    .filter(word => not word.is_empty())
    .map(word => word.to_int() else panic("{word} isn't a number"))
}

// The middle of a triangle's base is behind its tip.
pub fn Shape.heading(self) -> Direction {
  [tip, a, b] = @points() else panic("an arrow has three corners")
  way = ((2 * tip.x - a.x - b.x).sign(), (2 * tip.y - a.y - b.y).sign())
  Direction.all.first_where(heading => (heading.dx, heading.dy) == way) else panic("it's askew")
}

// `frame` is its place on the page, and `view` is the part of its own units that's in the frame.
pub data PrintedPlan { title: Text, frame: Area, view: Area, shapes: List<Shape> = [] }

// `shapes` are those that aren't in a plan.
pub data Page { shapes: List<Shape> = [], plans: List<PrintedPlan> = [] }

fn rectangle(left: Int, top: Int, width: Int, height: Int) -> Area {
  Area { left, top, right: left + width - 1, bottom: top + height - 1 }
}

pub fn read_pages(document: Str) -> List<Page> {
  var pages = List<Page>(), depth = 0, is_in_text = false
  for token in html.tokens(document) {
    match token {
      :start(tag) => {
        // These would move a shape from where its coordinates say, or hide it.
        for name in ["transform", "style", "display", "opacity", "preserveaspectratio"] {
          expect tag.get(name) is none
        }

        is_in_text = tag.name == "text"
        if tag.name == "svg" { depth += 1 }
        if depth > 0 { add_shape(edit pages, depth, Shape { tag }) }
      }
      :text(words) => if is_in_text {
        edit shapes = pages[pages.size - 1].open_shapes(depth)
        shapes[shapes.size - 1].words.add(words)
      }
      :end(name) => {
        is_in_text = false
        if name == "svg" { depth -= 1 }
      }
      :comment(_) => {}
    }
  }

  pages
}

fn Page.open_shapes(self, depth: Int) -> edit List<Shape> {
  if depth == 1 { @shapes } else { @plans[@plans.size - 1].shapes }
}

// An outer svg is a page, and an inner one is a plan, whose title comes just before it.
fn add_shape(edit pages: List<Page>, depth: Int, shape: Shape) {
  if shape.tag.name != "svg" { return pages[pages.size - 1].open_shapes(depth).push(shape) }
  if depth == 1 { return pages.push(Page {}) }

  edit page = pages[pages.size - 1]
  [left, top, width, height] = numbers(shape.value("viewbox")) else panic("a view has four sides")
  at = shape.corner()
  page.plans.push(PrintedPlan {
    title: page.shapes[page.shapes.size - 1].words,
    frame: rectangle(at.x, at.y, shape.number("width"), shape.number("height")),
    view: rectangle(left, top, width, height),
  })
}

pub fn PrintedPlan.all(self, name: Str) -> List<Shape> {
  @shapes.filter(shape => shape.tag.name == name)
}

const side = 1000
const ink = "#22272b"

// The square of a plan that a point is in.
pub fn square_at(point: Point) -> Point {
  Point { x: point.x.floor_div(side), y: point.y.floor_div(side) }
}

pub fn middle_of(square: Point) -> Point {
  Point { x: square.x * side + side / 2, y: square.y * side + side / 2 }
}

// The square that a triangle's middle is in.
pub fn Shape.square(self) -> Point {
  square_at((Area.around(@points()) else panic("it has corners")).middle())
}

// The nearest shape of this kind before the one with these words, such as a sample in the legend.
pub fn Page.sample_for(self, words: Str, name: Str) -> Shape {
  at = @shapes.find_where(shape => shape.words == words) else panic("it doesn't say {words}")
  @shapes[..at].last_where(shape => shape.tag.name == name) else panic("{words} has no sample")
}

// The plan's squares, going by the legend's colors. Walls are dark, and floor is pale.
pub fn Page.squares(self, plan: PrintedPlan) -> Map<Point, Tile> {
  var squares = Map<Point, Tile>()
  for path in plan.all("path").filter(path => path.tag.get("fill") is not none) {
    tile: Tile = if path.value("fill") < "#8" { :wall } else { :floor }
    for row in numbers(path.value("d")).chunks(5) {
      expect row[4] == -row[2]
      for x in row[0]..row[0] + row[2] by side {
        for y in row[1]..row[1] + row[3] by side { squares[square_at(Point { x, y })] = tile }
      }
    }
  }

  // Stairs have this letter until the signs have been read.
  legend = Map.of(
    [("Exit", Tile.exit), ("Stairs", :stairs('Z')), ("Door", :door), ("Elevator", :elevator)],
    ((meaning, tile)) => (@sample_for(meaning, "rect").value("fill"), tile),
  )
  expect legend.size == 4
  for tile in plan.all("rect").filter(rect => rect.tag.get("shape-rendering") is not none) {
    expect tile.number("width") == side and tile.number("height") == side
    squares[square_at(tile.corner())] = legend[tile.value("fill")]
  }

  for arrow in plan.all("polygon").filter(arrow => arrow.value("fill") == ink) {
    expect squares[arrow.square()] == :door
    squares[arrow.square()] = :one_way_door(arrow.heading())
  }

  for (at, words) in plan.signs() {
    if words.size == 1 { letter_stairs(edit squares, at, words[0]) }
  }

  squares
}

// A letter names all the stairs that join the square that it points to.
fn letter_stairs(edit squares: Map<Point, Tile>, at: Point, letter: u8) {
  expect squares[at] == :stairs('Z')
  squares[at] = :stairs(letter)
  for next in at.neighbors() {
    if squares.get(next) == :stairs('Z') { letter_stairs(edit squares, next, letter) }
  }
}

// Each sign's words, with the square that its pointer leads to.
pub fn PrintedPlan.signs(self) -> List<(Point, Text)> {
  @boxes().map(((box, words)) => {
    [pointer] = @all("line").filter(line => box.has(line.end("1"))) else panic("it has no pointer")
    (square_at(pointer.end("2")), words)
  })
}

pub fn Shape.end(self, which: Str) -> Point {
  Point { x: @number("x{which}"), y: @number("y{which}") }
}

// The widths of the characters from space to ~ in DejaVu Sans, in hundredths of the font's size.
// It's among the widest fonts that a browser may use in place of Helvetica.
const character_widths: List<Int> = [
  32, 41, 46, 84, 64, 96, 78, 28, 40, 40, 50, 84, 32, 37, 32, 34, 64, 64, 64, 64, 64, 64, 64, 64,
  64, 64, 34, 34, 84, 84, 84, 54, 100, 69, 69, 70, 78, 64, 58, 78, 76, 30, 30, 66, 56, 87, 75, 79,
  61, 79, 70, 64, 62, 74, 69, 99, 69, 62, 69, 40, 34, 40, 84, 50, 50, 62, 64, 55, 64, 62, 36, 64,
  64, 28, 28, 58, 28, 98, 64, 62, 64, 64, 42, 53, 40, 64, 60, 82, 60, 60, 53, 64, 34, 64, 84,
]

// The width of some words, in hundredths of the font's size.
pub fn width_of(words: Str) -> Int {
  words.char_list().sum(char => character_widths.get(Int(char) - 32) else 100)
}

// The area that a room's name takes up, on however many lines, or none if it isn't there whole.
pub fn PrintedPlan.room_name(self, name: Str) -> Area? {
  lines = @all("text").filter(text => text.value("fill") == ink)
  for start in 0..lines.size {
    var said = List<Text>(), corners = List<Point>()
    for line in lines[start..] {
      expect line.value("text-anchor") == "middle"
      (at, size) = (line.corner(), line.number("font-size"))
      reach = width_of(line.words) * size / 200
      corners.push(Point { x: at.x - reach, y: at.y - size * 4 / 5 })
      corners.push(Point { x: at.x + reach, y: at.y + size / 4 })
      said.push(line.words)
      if said.join(" ") == name { return Area.around(corners) }
      if not name.starts_with(said.join(" ")) { break }
    }
  }

  none
}

// What's printed behind a name to set it off, if anything is. It's light, and hides every thin
// line.
pub fn PrintedPlan.background(self, name: Area) -> Area? {
  at = try @shapes.find_where(shape => {
    shape.tag.name == "rect"
      and shape.tag.get("stroke") is not none
      and shape.area().has(name.middle())
  })

  expect @shapes[at].value("fill") > "#e" and @shapes[at..].all(shape => shape.tag.name != "line")
  @shapes[at].area()
}

// Whether a thin line runs through an area.
pub fn Shape.crosses(self, area: Area) -> Bool {
  (from, to) = (@end("1"), @end("2"))
  sides = [
    (area.left, area.top),
    (area.right, area.top),
    (area.left, area.bottom),
    (area.right, area.bottom),
  ].map(((x, y)) => ((to.x - from.x) * (y - from.y) - (to.y - from.y) * (x - from.x)).sign())
  not are_apart(Area.between(from, to), area) and sides.sum().abs() < 4
}

// The reader's mark, if it's on this plan.
pub fn PrintedPlan.reader_marks(self) -> List<Shape> {
  @all("circle").filter(circle => circle.value("fill") != ink)
}

// All that the routes' lines and arrowheads cover.
pub fn PrintedPlan.route_areas(self) -> List<Area> {
  var areas = List<Area>()
  for line in @all("polyline") {
    points = line.points()
    for index in 1..points.size {
      areas.push(
        Area.between(points[index - 1], points[index]).grown(line.number("stroke-width") / 2)
      )
    }

    arrowheads = @all("polygon").filter(arrow => arrow.value("fill") == line.value("stroke"))
    areas.append(arrowheads.filter_map(arrow => Area.around(arrow.points())))
  }

  areas
}

// The rounded box behind each sign, with its words, or the outline of its picture.
pub fn PrintedPlan.boxes(self) -> List<(Area, Text)> {
  var boxes = List<(Area, Text)>()
  for index, box in @shapes {
    if box.tag.get("rx") is none { continue }
    if @shapes[index + 1].tag.name == "polygon" {
      boxes.push((box.area(), outline(box, @shapes[index + 1])))
      continue
    }

    text = @shapes[index..].first_where(shape => shape.tag.name == "text") else panic("it's blank")
    area = box.area()
    expect area.has(text.corner()) and text.value("fill") == "white"
    boxes.push((area, text.words))
  }

  boxes
}

// A picture's corners within its box, which are the same at any size, but not if it's turned.
fn outline(box: Shape, picture: Shape) -> Text {
  area = box.area()
  expect picture.value("fill") == "white" and picture.points().all(corner => area.has(corner))
  corners = picture.points().map(
    corner => (
      (48 * (corner.x - area.left) / area.width() + 1) / 2,
      (48 * (corner.y - area.top) / area.height() + 1) / 2,
    )
  )

  "picture {corners}"
}

// The outline of each picture in the key, with its meaning.
pub fn Page.equipment_key(self) -> List<(Text, Text)> {
  List.filled_by(@shapes.size - 2, index => index + 1).filter_map(index => {
    (box, picture) = (@shapes[index - 1], @shapes[index])
    if box.tag.get("rx") is none or picture.tag.name != "polygon" { return none }
    if picture.value("fill") != "white" { return none }
    (outline(box, picture), @shapes[index + 1].words)
  })
}

// `points_to` is the end of its thin line, or its own middle if that doesn't leave it.
pub data PrintedSymbol { meaning: Text, box: Area, points_to: Point }

pub fn Page.symbols(self, plan: PrintedPlan) -> List<PrintedSymbol> {
  (key, lines) = (Map.of_pairs(@equipment_key()), plan.all("line"))
  plan.boxes().filter(((_, words)) => words.starts_with("picture")).map(((box, picture)) => {
    [pointer] = lines.filter(line => box.has(line.end("1"))) else panic("it has no pointer")
    end = pointer.end("2")
    PrintedSymbol {
      meaning: key[picture],
      box,
      points_to: if box.has(end) { box.middle() } else { end },
    }
  })
}

// Where an area of the plan is on the page. The view is as large as fits, in the frame's middle.
pub fn PrintedPlan.on_page(self, area: Area) -> Area {
  is_wide = @view.width() * @frame.height() > @view.height() * @frame.width()
  (printed, units) = if is_wide {
    (@frame.width(), @view.width())
  } else {
    (@frame.height(), @view.height())
  }

  (from, to) = (@view.middle(), @frame.middle())
  Area {
    left: to.x + (area.left - from.x) * printed / units,
    top: to.y + (area.top - from.y) * printed / units,
    right: to.x + (area.right - from.x) * printed / units,
    bottom: to.y + (area.bottom - from.y) * printed / units,
  }
}

pub fn are_apart(a: Area, b: Area) -> Bool {
  a.right < b.left or b.right < a.left or a.bottom < b.top or b.bottom < a.top
}

pub fn is_within(inner: Area, outer: Area) -> Bool {
  outer.left <= inner.left
    and inner.right <= outer.right
    and outer.top <= inner.top
    and inner.bottom <= outer.bottom
}

// A line's color, and whether it's dashed.
pub fn Shape.stroke(self) -> (Text, Bool) {
  (@value("stroke"), @value("stroke-dasharray") != "none")
}

// The words under the plans, in the left or the right half of the page, from the top down.
pub fn Page.column(self, index: Int) -> List<Text> {
  @shapes
    .filter(shape => shape.tag.name == "text" and 2150 < shape.number("y") < 2650)
    .filter(text => text.number("x") / 1050 == index)
    .sorted_by(text => text.number("y"))
    .map(text => text.words)
}

pub fn Page.directions(self) -> List<Text> { @column(0) + @column(1) }

// The sentences about equipment, from the top down.
pub fn Page.equipment_sentences(self) -> List<Text> {
  @shapes
    .filter(
      text => text.words.cut(':') is ("Extinguisher" | "Fire alarm" | "First aid kit", some(_))
    )
    .sorted_by(text => text.number("y"))
    .map(text => text.words)
}

// All that some words outside the plans cover, if they're in a wide font, and bold.
pub fn Shape.letters(self) -> Area {
  (at, size) = (@corner(), @number("font-size"))
  Area {
    left: at.x,
    top: at.y - size * 4 / 5,
    right: at.x + width_of(@words) * size * 115 / 10_000,
    bottom: at.y + size / 4,
  }
}
