// Checks a page's lines and directions against the squares of its routes.
import ../../building { Building, Spot }
import ../../floor { Poster }
import ../../geometry { Area, Point }
import ../../walking { Route }
import ../paper { Page, PrintedPlan, Shape, are_apart, middle_of, square_at }
import ./plans { meant, meant_way }

pub fn expect_routes(
  page: Page,
  building: Building,
  levels: [Int],
  poster: Poster,
  routes: [Route],
) {
  var samples = List<Shape>()
  for index, route in routes {
    var words = words_for(building, ["First route", "Second route"][index], route.spots)
    words.insert(1, turn_for(building, poster, route.spots))
    expect page.column(index) == words

    samples.push(page.sample_for(words[0], "polyline"))
    for at, plan in page.plans {
      expect_lines(plan, samples[index], poster, levels[at], route)
    }
  }

  for plan in page.plans {
    expect plan.all("polyline").all(line => samples.any(sample => sample.stroke() == line.stroke()))
  }

  match samples {
    [] => expect page.column(0).first() == "No way out from here" and page.column(1).is_empty()
    [_] => expect page.column(1).first() == "No second route"
    // They can be told apart in color, and in black and white.
    [first, second, ..] =>
      expect first.stroke().0 != second.stroke().0 and first.stroke().1 != second.stroke().1
  }
}

// A route's lines are those that are drawn like the sample beside its heading.
fn expect_lines(plan: PrintedPlan, sample: Shape, poster: Poster, level: Int, route: Route) {
  var runs = List<List<Point>>()
  for index, spot in route.spots {
    if spot.level != level { continue }
    if index == 0 or route.spots[index - 1].level != level { runs.push([]) }
    runs[runs.size - 1].push(spot.point)
  }

  lines = plan.all("polyline").filter(line => line.stroke() == sample.stroke())
  expect lines.map(line => line.points().map(point => meant(poster, square_at(point)))) == runs

  // Each arrowhead is on a step of the route and points along it.
  arrowheads = plan.all("polygon")
    .filter(arrow => arrow.value("fill") == sample.value("stroke"))
    .map(arrow => (meant(poster, arrow.square()), meant_way(poster, arrow.heading())))
  for (point, way) in arrowheads {
    expect runs.any(run => any i in 1..run.size {
      run[i] == point and run[i - 1].step(way) == point
    })
  }

  // None is on a one-way door. Each line ends with one, unless it would be on such a door there.
  doors = plan.all("polygon")
    .filter(arrow => arrow.value("fill") == "#22272b")
    .map(arrow => Area.at(middle_of(arrow.square())).grown(500))
  for arrow in plan.all("polygon").filter(arrow => arrow.value("fill") == sample.value("stroke")) {
    area = Area.around(arrow.points()) else panic("it has corners")
    expect doors.all(door => are_apart(area, door.grown(-1)))
  }

  for line in lines.filter(line => line.points().size > 1) {
    end = line.points()[line.points().size - 1]
    width = line.number("stroke-width")
    reach = 2 * if line.stroke().1 { width } else { (2 * width).ceil_div(3) }
    expect arrowheads.any(((point, _)) => point == meant(poster, square_at(end)))
      or doors.any(door => not are_apart(Area.at(end).grown(reach), door))
  }
}

// What a route's column has to say, going by its squares alone.
fn words_for(building: Building, title: Str, spots: [Spot]) -> List<Text> {
  var legs = List<Text>(), steps = 0, centimetres = 0
  for index in 1..spots.size {
    here = spots[index]
    climb = here.level - spots[index - 1].level
    steps += 1
    centimetres += if climb == 0 { building.square.units } else { building.flight.units }
    if spots.get(index + 1) is some(next) and next.level - here.level == climb { continue }

    metres = (steps * building.square.units + 99) / 100
    floors =
      "{steps} floor{if steps > 1 { "s" } else { "" }}, to {building.floors[here.level].name}"
    leg: Text = match (climb, building.tile(here)) {
      (0, :stairs(letter)) => "Follow the line {metres} m to stair {Char(letter)}."
      (0, :exit) => "Follow the line {metres} m to the exit."
      (-1, _) => "Go down {floors}."
      (1, _) => "Go up {floors}."
      else => panic("a walk ends at stairs or an exit")
    }

    legs.push("{legs.size + 2}. {leg}")
    steps = 0
  }

  ["{title}, {(centimetres + 99) / 100} m"] + legs
}

// The rule in NOTES.md for the first sentence.
fn turn_for(building: Building, poster: Poster, spots: [Spot]) -> Text {
  if spots[1].point == meant(poster, Point { x: 0, y: -1 }) {
    return "1. Go through the door ahead."
  }

  for back in 0..=2 {
    if spots[back].point != meant(poster, Point { x: 0, y: back }) { break }
    if building.tile(spots[back]) is not :floor { break }
    if spots[back + 1].point == meant(poster, Point { x: -1, y: back }) { return "1. Turn left." }
    if spots[back + 1].point == meant(poster, Point { x: 1, y: back }) { return "1. Turn right." }
  }

  "1. Turn around."
}
