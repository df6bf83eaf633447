// Prints a building's posters, and compares all that's on each page with the drawing. The checks
// call none of the code that turns a poster or puts it into words.
import ../../building { Building, Spot }
import ../../escape
import ../../floor { Poster }
import ../../walking { Route, Router }
import ../paper { Page, read_pages }
import ../printout { page_at, printed }
import ./equipment { expect_true_symbols, sentences_for }
import ./names { expect_readable_names }
import ./plans { expect_floor, expect_mark, expect_plans_apart }
import ./routes { expect_routes }
import ./signs { expect_no_spills, expect_signs_hide_nothing }

pub fn expect_true_posters(building: Building) {
  var router = Router.new(building), done = 0
  document = printed(building)
  expect document.crowded == 0
  pages = read_pages(document.html)
  for level, floor in building.floors {
    for poster in floor.posters {
      routes = escape.find(edit router, Spot { level, point: poster.reader }).routes()
      expect_page(pages[done], building, level, poster, routes)
      done += 1
    }
  }

  expect pages.size == done
}

// The page of the poster whose reader stands here, once every page has been checked.
pub fn checked_page(building: Building, level: Size, x: Int, y: Int) -> Page {
  expect_true_posters(building)
  page_at(building, level, x, y)
}

fn expect_page(page: Page, building: Building, level: Size, poster: Poster, routes: [Route]) {
  var levels: List<Int> = [level]
  for route in routes {
    // Every step that isn't a flight has to be on some plan.
    for index in 1..route.spots.size {
      (from, to) = (route.spots[index - 1], route.spots[index])
      if from.point != to.point { levels.push_unique(to.level) }
    }
  }

  expect page.plans.map(plan => plan.title) == levels.map(shown => {
    "{if shown == level { "This floor" } else { "Then" }}: {building.floors[shown].name}"
  })

  for index, plan in page.plans {
    expect_floor(page, plan, poster, building.floors[levels[index]].value)
    expect_readable_names(page, plan, poster, building.floors[levels[index]].value)
  }

  place = building.floors[level].name
  expect page.shapes.any(text => text.words.split_text(" · ").last()?.cut(',').0 == place)
  expect_routes(page, building, levels, poster, routes)
  expect page.equipment_sentences() == sentences_for(building, building.floors[level].value, poster)
  floor = building.floors[level].value
  expect expect_true_symbols(page, poster, floor) == floor.equipment.size
  expect_mark(page)
  expect_plans_apart(page)
  expect_signs_hide_nothing(page)
  expect_no_spills(page)
}
