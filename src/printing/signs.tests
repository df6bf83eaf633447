// Where the signs go on the printed page, and which are left out of a full plan.
import ../geometry { Direction, Point }
import ../samples {
  crowded_tower, linden_court, sketch, with_equipment_at, with_poster, with_posters_where,
}
import ./checks/names { expect_readable_names }
import ./checks/signs { expect_no_spills, expect_signs_hide_nothing }
import ./paper { PrintedPlan, are_apart }
import ./printout { page_at, pages_of }

// The reader's own plan, on a poster that's added to the example.
fn example_plan_from(level: Size, x: Int, y: Int, facing: Direction) -> PrintedPlan {
  page_at(with_poster(linden_court(), level, x, y, facing), level, x, y).plans[0]
}

test "the words YOU ARE HERE don't hide the exit or the staircase that a route leads to" {
  (plan, goal) = each(
    (example_plan_from(1, 32, 10, :east), "EXIT"[..]),
    (example_plan_from(0, 5, 4, :south), "A"),
  )
  [(here, _)] = plan.boxes().filter(((_, words)) => words == "YOU ARE HERE") else panic("it's once")
  expect plan.boxes().any(((_, words)) => words == goal)
  expect plan.boxes().all(((box, words)) => words != goal or are_apart(box, here))
}

test "the words YOU ARE HERE don't hide where equipment is" {
  x = each(21..28)
  page = page_at(with_equipment_at(linden_court(), 1, :fire_alarm, [(x, 6)]), 1, 28, 6)
  [symbol] = page.symbols(page.plans[0]) else panic("there's one")
  expect page.plans[0].boxes().all(((box, _)) => box == symbol.box or not box.has(symbol.points_to))
}

test "no sign hides the door that a poster hangs on" {
  building =
    with_posters_where(linden_court(), (floor, poster) => floor.tile(poster.ahead()) is not :wall)
  for page in pages_of(building) { expect_signs_hide_nothing(page) }
}

test "no sign spills onto another plan, and a full plan leaves out unused staircases first" {
  building = crowded_tower(30)
  poster = building.floors[30].posters[0]
  page = pages_of(building)[0]
  expect page.plans.size == 31
  expect_no_spills(page)
  for index, plan in page.plans {
    expect_readable_names(page, plan, poster, building.floors[30 - index].value)
    expect plan.signs().map(((_, words)) => words).sorted() == match index {
      0 => ["A", "A", "YOU ARE HERE"]
      30 => ["A", "EXIT"]
      else => ["A", "A"]
    }
  }
}

test "no sign spills however small the plans get" {
  expect_no_spills(pages_of(crowded_tower(each(2, 9, 20, 64, 130)))[0])
}

test "a plan with too many exits keeps the signs that its reader needs most" {
  building = sketch([List.filled(40, "*#".repeat(40)).join("|#|") + "|A#.#|..*#"])
  page = page_at(with_poster(building, 0, 1, 80, :north), 0, 1, 80)
  expect_signs_hide_nothing(page)
  signs = page.plans[0].signs()
  expect signs.has((Point { x: 0, y: 0 }, "YOU ARE HERE"))
    and signs.has((Point { x: 1, y: 0 }, "EXIT"))
  expect 100 < signs.size < 1600
}
