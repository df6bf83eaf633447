// Whom to call and where to meet, on the printed page.
import ../building { Building, Notice }
import ../geometry { Area, Point }
import ../samples { equipped_court, linden_court }
import ./checks/posters { expect_true_posters }
import ./paper { Page, Shape, are_apart, is_within }
import ./printout { pages_of }

// The words between the header and the line that says which way is up.
fn notices_on(page: Page) -> List<Shape> {
  up = page.sample_for("Up on this plan is straight ahead of you.", "polygon").points()[0].y
  page.shapes.filter(shape => shape.tag.name == "text" and 370 < shape.number("y") < up)
}

fn direction_shapes(page: Page) -> List<Shape> {
  page.shapes.filter(shape => shape.tag.name == "text" and 2150 < shape.number("y") < 2650)
}

test "every poster says whom to call and where to meet, in large letters, if they're set" {
  (emergency_number, call): (Notice, List<Text>) = each(("112", ["Call 112"]), ("", []))
  var building = Building {
    ..linden_court(),
    emergency_number,
    assembly_point: "the linden tree <by the gate>",
  }

  // The cellar's poster has no route.
  building.floors[0].edit_value(floor => floor.paint([(Point { x: 2, y: 5 }, :wall)]))
  expect_true_posters(building)
  for page in pages_of(building) {
    notices = notices_on(page)
    expect notices.map(text => text.words) == call + ["Meet at: the linden tree <by the gate>"]
    expect notices.all(text => text.number("font-size") >= 60)
  }
}

test "with the longest notices, no words overlap and the directions are as they were" {
  text: Text = each(
    "the old linden tree, across the yard and behind the bicycles",
    "W".repeat(60),
    "MOW THE WHOLE WIDE MEADOW".pad_end(60, 'W'),
    "WWWW ".repeat(12).trim_end() + "W",
    "木".repeat(60),
  )
  building = Building { ..equipped_court(), emergency_number: text, assembly_point: text }
  expect_true_posters(building)
  plain = pages_of(linden_court())
  for index, page in pages_of(building) {
    notices = notices_on(page)
    expect notices.map(line => line.words).join("").replace(" ", "")
      == "Call{text}Meetat:{text}".replace(" ", "")
    expect notices.all(line => line.number("font-size") >= 30)
    expect direction_shapes(page) == direction_shapes(plain[index])

    words = page.shapes.filter(shape => shape.tag.name == "text")
    drawn = page.plans.flat_map(plan => {
      plan.boxes().map(((box, _)) => plan.on_page(box)) + [plan.frame]
    })

    for line in words.filter(
      line => notices.has(line) or page.equipment_sentences().has(line.words)
    ) {
      expect is_within(line.letters(), Area { left: 100, top: 380, right: 2000, bottom: 2150 })
      expect words.all(other => other == line or are_apart(line.letters(), other.letters()))
      expect drawn.all(area => are_apart(line.letters(), area))
    }
  }
}
