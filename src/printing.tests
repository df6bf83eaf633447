// These tests print a building's posters, read them back from the page, and compare them with the
// drawing. They call none of the code that turns a poster or puts it into words.
import ./building { Building, Spot }
import ./escape
import ./floor { Floor, Poster, Tile }
import ./geometry { Area, Direction, Point }
import ./paper { Page, PrintedPlan, read_pages, square_at }
import ./poster_page
import ./samples { linden_court, random_building, sketch }
import ./sheet
import ./walking { Route, Router }

// The square of the drawing that a reader takes a square of the page to mean, if their mark is at
// (0, 0), up is straight ahead and right is their right.
fn meant(poster: Poster, square: Point) -> Point {
  (ahead, right) = (-square.y, square.x)
  Point {
    x: poster.reader.x + ahead * poster.facing.dx - right * poster.facing.dy,
    y: poster.reader.y + ahead * poster.facing.dy + right * poster.facing.dx,
  }
}

fn meant_way(poster: Poster, way: Direction) -> Direction {
  poster.reader.direction_to(meant(poster, Point { x: way.dx, y: way.dy }))
    else panic("it's a step")
}

fn expect_floor(page: Page, plan: PrintedPlan, poster: Poster, floor: Floor) {
  squares = page.squares(plan)
  expect floor.tiles == Map.of_pairs(
    squares.map(
      (square, tile) => (
        meant(poster, square),
        if tile is :one_way_door(way) { Tile.one_way_door(meant_way(poster, way)) } else { tile },
      )
    )
  )

  // The frame shows the whole floor.
  in_view = Area.between(
    square_at(Point { x: plan.view.left, y: plan.view.top }),
    square_at(Point { x: plan.view.right, y: plan.view.bottom }),
  )
  expect Area.around(squares.keys()) == in_view

  exits = floor.tiles.keys().filter(point => floor.tile(point) is :exit)
  doorways =
    Set.of(exits.map(point => floor.patch(point).keys().map(part => (part.x, part.y)).min()))
  expect plan.signs().count(((_, words)) => words == "EXIT") == doorways.size

  // A name may be wrapped onto the squares above and below its own.
  names = plan.room_names()
  expect names.map(((_, words)) => words).join(" ") == floor.labels.values().join(" ")
  for point, name in floor.labels {
    expect names.any(((square, words)) => {
      name.contains(words)
        and [-1, 0, 1].any(dy => meant(poster, Point { ..square, y: square.y + dy }) == point)
    })
  }
}

// The reader's mark is on their own floor alone, and points up the page.
fn expect_mark(page: Page) {
  [mark] = page.plans[0].all("circle") else panic("there isn't just one mark")
  expect square_at(Point { x: mark.number("cx"), y: mark.number("cy") }) == Point { x: 0, y: 0 }
  expect mark.value("fill") == page.symbol_for("You", "circle").value("fill")
  expect page.plans[0].shapes.last()?.heading() == :north
  expect page.symbol_for("Up on this plan is straight ahead of you.", "polygon").heading() == :north
  expect page.plans[1..].all(plan => plan.all("circle").is_empty())
}

// The plans are between the heading and the directions, and none covers another.
fn expect_room_for_plans(page: Page) {
  for index, plan in page.plans {
    frame = plan.frame
    expect 0 < frame.left < frame.right < 2100 and 450 < frame.top < frame.bottom < 2150
    for other in page.plans[..index].map(earlier => earlier.frame) {
      expect other.right < frame.left or other.bottom < frame.top or frame.right < other.left
    }
  }
}

fn expect_page(page: Page, building: Building, level: Size, poster: Poster, routes: [Route]) {
  var levels: List<Int> = [level]
  for route in routes {
    for spot in route.spots {
      if building.tile(spot) is not :stairs(_) { levels.push_unique(spot.level) }
    }
  }

  expect page.plans.map(plan => plan.title) == levels.map(shown => {
    "{if shown == level { "This floor" } else { "Then" }}: {building.floors[shown].name}"
  })

  for index, plan in page.plans {
    expect_floor(page, plan, poster, building.floors[levels[index]].value)
  }

  expect_mark(page)
  expect_room_for_plans(page)
}

fn expect_true_posters(building: Building) {
  var router = Router.new(building), done = 0
  pages = read_pages(poster_page.document(sheet.all(edit router)))
  for level, floor in building.floors {
    for poster in floor.posters {
      routes = escape.find(edit router, Spot { level, point: poster.reader }).routes()
      expect_page(pages[done], building, level, poster, routes)
      done += 1
    }
  }

  expect pages.size == done
}

fn with_every_poster(take building: Building) -> Building {
  for edit frozen in building.floors {
    frozen.edit_value(
      floor => for reader in floor.tiles.keys() {
        for facing in Direction.all {
          if floor.can_hang(Poster { reader, facing }) { floor.hang(Poster { reader, facing }) }
        }
      }
    )
  }

  building
}

test "the example's posters show the drawing as their readers see it" {
  expect_true_posters(linden_court())
}

test "so does a poster on any wall of any building" (seed: u64) {
  expect_true_posters(with_every_poster(random_building(seed)))
}

test "so do the posters of a route that changes staircases on every floor" {
  expect_true_posters(with_every_poster(sketch([
    "A.*|##", "A.B|##", "C.B|##", "C.D|##", "E.D|##", "E.F|##", "G.F|##", "G.#|##",
  ])))
}

test "so do those of a route that comes back to its floor, or crosses a wide staircase" {
  expect_true_posters(
    with_every_poster(sketch(each(["#.A#B.*"[..], "  A.B"], ["*.A#", "  AAA", "   #A.#"])))
  )
}
