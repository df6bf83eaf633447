import ../building { Building }
import ../geometry { Direction }
import ../printing/printout { printed }
import ../samples { linden_court, random_building, sketch, with_poster, with_posters_where }

test "each poster is a page with its own mark and routes" {
  html = printed(linden_court()).html
  expect html.count(each("ESCAPE PLAN", "YOU ARE HERE", "First route")) == 7
  expect html.count("Second route") == 5 and html.count("No second route") == 2
  expect html.contains("Linden Court · Floor 2, by stair A") and html.contains("Second route, 54 m")
}

test "for a reader who faces south, the wall is above the mark and an exit in the east is left" {
  html = printed(with_poster(sketch([".>*|#"]), 0, 0, 0, :south)).html
  expect html.contains("<circle cx='500' cy='500'")
  expect html.contains("<path d='M0 -1000h1000v1000h-1000z' fill='#4a5158'/>")
  expect html.contains("<polyline points='500,500 -500,500 -1500,500'")
  expect html.contains("<polygon points='-900,500 -100,100 -100,900'")  // the door's arrow
  expect html.contains("Turn left.")
}

test "a poster beside a door is printed with the turn toward it" {
  expect printed(with_poster(sketch(["###..|####+|*...."]), 0, 3, 0, :south)).html
    .contains("1. Turn left.")
}

test "a poster with no way out says so" {
  html = printed(with_poster(sketch([".<*|#"]), 0, 0, 0, :south)).html
  expect html.contains("No way out from here") and not html.contains("<polyline")
}

test "a name can't add markup" {
  html = printed(Building { ..linden_court(), name: "<script>&" }).html
  expect html.contains("&lt;script&gt;&amp;") and not html.contains("<script>")
}

test "a name with nothing to see, as a plan edited by hand may have, doesn't stop the printing" {
  var building = with_poster(sketch(["..*|#"]), 0, 0, 0, :south)
  building.floors[0].edit_value(
    floor => floor.add_room_name(Point { x: 1, y: 0 }, each("", " ", "\n"))
  )
  expect printed(building).html.contains("First route")
}

test "any poster in any building can be printed" (seed: u64, facing: Direction, name: Text) {
  named = Building { ..random_building(seed), name }
  var building = with_posters_where(named, (_, poster) => poster.facing == facing)
  for edit frozen in building.floors {
    frozen.edit_value(
      floor => for poster in copy floor.posters { floor.add_room_name(poster.reader, name) }
    )
  }

  expect printed(building).html.count("<svg viewBox")
    == building.floors.sum(floor => floor.posters.size)
}
