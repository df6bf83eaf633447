// Checks that a page's signs hide nothing that its reader needs.
import ../../geometry { Area, Point }
import ../paper { Page, PrintedPlan, are_apart, middle_of }

// What a reader needs to see on a plan, apart from its signs: their mark, the routes, the exits and
// the door that the poster hangs on.
pub fn vital_areas(page: Page, plan: PrintedPlan) -> List<Area> {
  var areas = plan.route_areas() + plan.reader_marks().map(mark => {
    Area.at(Point { x: mark.number("cx"), y: mark.number("cy") }).grown(mark.number("r"))
  })

  for square, tile in page.squares(plan) {
    if tile is :exit { areas.push(Area.at(middle_of(square)).grown(1)) }
    if tile is :door | :one_way_door(_)
        and square == Point { x: 0, y: -1 }
        and not plan.reader_marks().is_empty() {
      areas.push(Area.at(middle_of(square)).grown(499))
    }
  }

  areas
}

// Each sign is on the paper, and hides no other sign, no other plan and nothing vital on its own.
pub fn expect_signs_hide_nothing(page: Page) {
  for plan in page.plans {
    var needed = vital_areas(page, plan)
    for (box, _) in plan.boxes() {
      expect needed.all(area => are_apart(box, area))
      needed.push(box)

      on_page = plan.on_page(box)
      expect 50 < on_page.left and on_page.right < 2050
      expect 450 < on_page.top and on_page.bottom < 2150
      expect page.plans.all(other => other.frame == plan.frame or are_apart(on_page, other.frame))
    }
  }
}

// No sign is on anything of another plan: its frame, its routes, its exits, its mark or its signs.
pub fn expect_no_spills(page: Page) {
  signs = page.plans.map(plan => plan.boxes().map(((box, _)) => plan.on_page(box)))
  for index, plan in page.plans {
    needed = vital_areas(page, plan).map(area => plan.on_page(area)) + signs[index] + [plan.frame]
    for other, boxes in signs {
      expect other == index or boxes.all(box => needed.all(area => are_apart(box, area)))
    }
  }
}
