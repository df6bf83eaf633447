// Lays the posters out as A4 pages, in one HTML file for a browser to print. Lengths are in tenths
// of a millimetre.
import markup
import unicode
import unicode/wrapping
import ../floor { Equipment, Tile }
import ../geometry { Area, Point }
import ./lettering { width_of }
import ./pictures { green, ink, red }
import ./plan_layout { FramedPlan, Slot }
import ./plan_svg
import ../sheet { Instructions, Plan, Sheet }

const page_width = 2100
const page_height = 2970
const margin = 100

// Across the page.
const banner_width = page_width - 2 * margin
const banner_text_left = margin + 50
const full_width = banner_width - 100  // of a line of words
const words_left = margin + 10
const column_width = 900
const second_column_left = words_left + column_width + 70

// Down from the top: the header, any notices, and the line that says which way is up.
const header_height = 270
const header_bottom = margin + header_height
const way_up_height = 110

// Up from the bottom: the warning about the elevator, the key, the directions, and any sentences
// about equipment. The plans get what's left in between.
const elevator_warning_height = 110
const elevator_warning_top = page_height - margin - elevator_warning_height
const key_row_height = 62
const key_top = elevator_warning_top - 2 * key_row_height
const directions_height = 400
const directions_top = key_top - 26 - directions_height
const route_heading_baseline = directions_top - 10
const equipment_bottom = route_heading_baseline - 100
const equipment_line_height = 58

// `crowded` is the number of posters that lack a sign.
pub data Document { html: Text, crowded: Size }

pub fn document(sheets: [Sheet]) -> Document {
  pages = sheets.map(page)
  html: Html = """
    <!doctype html>
    <html lang="en"><head><meta charset="utf-8"><title>Escape posters</title><style>
    @page \{ size: A4; margin: 0 }
    body \{ margin: 0 }
    body > svg \{ display: block; width: 210mm; height: 296mm; margin: auto; break-inside: avoid }
    body > svg + svg \{ break-before: page }
    </style></head><body>
    {pages.map(one => one.html)}</body></html>

    """
  Document { html: html.into_text(), crowded: pages.count(one => one.lacks_sign) }
}

data Drawing { html: Html, lacks_sign: Bool }

// The plans give up space for the notices and the words about equipment, so that the directions
// keep theirs.
fn page(sheet: Sheet) -> Drawing {
  sentences = sheet.equipment_sentences()
  equipment_top = equipment_bottom - sentences.size * equipment_line_height
  (notice_box, notices_bottom) = notices(sheet.notices)
  drawn = plans(sheet, Area {
    left: margin,
    top: notices_bottom + way_up_height,
    right: page_width - margin,
    bottom: equipment_top,
  })

  html: Html = """
    <svg viewBox="0 0 {page_width} {page_height}" font-family="Helvetica, Arial, sans-serif">
    <rect width="{page_width}" height="{page_height}" fill="white"/>
    {header(sheet)}{notice_box}{which_way_is_up(notices_bottom)}
    {drawn.map(plan => plan.html)}{equipment(sentences, equipment_top)}
    {routes(sheet)}
    {legend(sheet.equipment_kinds())}
    </svg>

    """
  Drawing { html, lacks_sign: drawn.any(plan => plan.lacks_sign) }
}

// One line of text, which is made smaller if it would otherwise be wider than `width`.
fn line(x: Int, y: Int, text: Str, size: Int, width: Int, color: Str = ink) -> Html {
  fitted = min(size, width * 5 / (3 * max(unicode.display_width(text), 1)))
  "<text x='{x}' y='{y}' font-size='{fitted}' fill='{color}'>{text}</text>"
}

// The largest size at which the text fits across the page, even in wide, bold letters.
fn largest_size(text: Str) -> Int { full_width * 100 / (width_of(text) * 6 / 5) }

fn bold(text: Html) -> Html { "<g font-weight='bold'>{text}</g>" }

fn banner(top: Int, height: Int, color: Str) -> Html {
  "<rect x='{margin}' y='{top}' width='{banner_width}' height='{height}' rx='20' fill='{color}'/>"
}

fn header(sheet: Sheet) -> List<Html> {
  place = [sheet.building_name, sheet.place()].filter(part => not part.is_empty()).join(" · ")
  [
    banner(margin, header_height, green),
    bold(line(banner_text_left, margin + 140, "ESCAPE PLAN", 130, full_width, "white")),
    line(banner_text_left, header_bottom - 40, place, 62, full_width, "white"),
  ]
}

// Whom to call and where to meet, in a box below the header. Also returns where that ends.
fn notices(texts: [Text]) -> (List<Html>, Int) {
  if texts.is_empty() { return ([], header_bottom) }
  top = header_bottom + 20
  var parts = List<Html>(), y = top + 6
  for text in texts {
    lines = notice_lines(text)
    size = lines.map(part => min(64, largest_size(part))).min() else panic("it has a line")
    for part in lines {
      y += size * 5 / 4
      parts.push(bold(line(banner_text_left, y, part, size, full_width, red)))
    }
  }

  // With its border, the box is as wide as a banner.
  (bottom, border) = (y + 34, 8)
  (x, width, height) = (margin + border / 2, banner_width - border, bottom - top)
  box: Html = """
    <rect x='{x}' y='{top}' width='{width}' height='{height}' rx='20' fill='none' stroke='{red}'
      stroke-width='{border}'/>
    """
  parts.push(box)
  (parts, bottom)
}

// A notice that would be small goes on two lines. It's broken inside a word only if no space
// divides it well, and it would otherwise be smaller than 3 mm.
fn notice_lines(text: Str) -> List<Text> {
  if largest_size(text) >= 36 { return [text] }
  most = width_of(text) * 2 / 3
  lines = wrapping.at_spaces(text, F64(most), part => F64(width_of(part)))
  if lines.size == 2 and lines.all(part => width_of(part) <= most) { return lines }
  if largest_size(text) >= 30 { return [text] }
  characters = unicode.graphemes(text).list()
  half = characters.size / 2
  [characters[..half].join(""), characters[half..].join("")]
}

fn which_way_is_up(top: Int) -> List<Html> {
  [
    pictures.arrow(Point { x: margin + 30, y: top + 55 }, :north, 20, ink),
    line(margin + 75, top + 72, "Up on this plan is straight ahead of you.", 46, full_width),
  ]
}

fn plans(sheet: Sheet, area: Area) -> List<Drawing> {
  (own, others) = panels(sheet, area)
  var titled: List<(Html, FramedPlan)> = [
    (
      own.heading("This floor: {sheet.here.floor.name}"),
      FramedPlan.here(sheet.here, own.slot(), sheet.staircases),
    ),
  ]

  for index, plan in sheet.onward {
    heading = others[index].heading("Then: {plan.floor.name}")
    titled.push((heading, FramedPlan.onward(plan, others[index].slot(), sheet.staircases)))
  }

  spills = titled.flat_map(((_, framed)) => framed.spills())
  titled.map(((heading, framed)) => {
    layout = framed.lay_out(spills)
    Drawing { html: "{heading}{plan_svg.draw(framed, layout)}", lacks_sign: layout.lacks_sign }
  })
}

// One plan's share of the page, with its heading.
data Panel { area: Area }

// The reader's floor gets most of the space. The others go below a wide plan, or beside a tall one.
fn panels(sheet: Sheet, area: Area) -> (Panel, List<Panel>) {
  if sheet.onward.is_empty() { return (Panel { area }, []) }

  drawn = sheet.here.area()
  is_wide = drawn.width() > drawn.height()
  (own, rest) = (band(area, is_wide, 0, 3, 5), band(area, is_wide, 3, 5, 5))

  // They're in as many rows as keeps them from getting thin.
  rows = (sheet.onward.size / 4).isqrt() + 1
  per_row = sheet.onward.size.ceil_div(rows)
  others = List.filled_by(sheet.onward.size, index => {
    (row, column) = (index / per_row, index % per_row)
    strip = band(rest, is_wide, row, row + 1, rows)
    Panel { area: band(strip, not is_wide, column, column + 1, per_row) }
  })

  (Panel { area: own }, others)
}

// Cuts an area into `count` equal rows or columns, and returns those in `from..to`.
fn band(area: Area, is_row: Bool, from: Int, to: Int, count: Int) -> Area {
  if is_row {
    Area {
      ..area,
      top: area.top + area.height() * from / count,
      bottom: area.top + area.height() * to / count,
    }
  } else {
    Area {
      ..area,
      left: area.left + area.width() * from / count,
      right: area.left + area.width() * to / count,
    }
  }
}

fn Panel.padding(self) -> Int { min(min(@area.width(), @area.height()) / 5, 120) }

fn Panel.heading(self, title: Str) -> Html {
  bold(line(@area.left + 10, @area.top + @padding() / 2, title, @padding() / 3, @area.width()))
}

fn Panel.slot(self) -> Slot {
  padding = @padding()
  Slot {
    frame: Area {
      left: @area.left + padding,
      top: @area.top + padding * 3 / 2,
      right: @area.right - padding,
      bottom: @area.bottom - padding * 3 / 4,
    },
    // Panels share their edges, so this stops just short of them, and of the heading.
    bounds: Area { ..@area.grown(-1), top: @area.top + padding * 2 / 3 },
  }
}

fn equipment(sentences: [Text], top: Int) -> List<Html> {
  List.filled_by(sentences.size, index => {
    text = sentences[index]
    y = top + (index + 1) * equipment_line_height
    line(words_left, y, text, min(42, largest_size(text)), full_width)
  })
}

fn routes(sheet: Sheet) -> List<Html> {
  match sheet.instructions {
    [] => warning(words_left, "No way out from here", "Do not put this poster up. Check the plan.")
    [only] => route_column(words_left, only)
      + warning(second_column_left, "No second route", "There is only one way out from here.")
    [first, second, ..] =>
      route_column(words_left, first) + route_column(second_column_left, second)
  }
}

fn warning(x: Int, title: Str, detail: Str) -> List<Html> {
  y = route_heading_baseline
  [bold(line(x, y, title, 58, column_width, red)), line(x, y + 80, detail, 46, column_width)]
}

// A sample of the route's line, its heading, and its sentences, which shrink if there are many.
fn route_column(x: Int, route: Instructions) -> List<Html> {
  (y, color) = (route_heading_baseline, pictures.route_color(route.rank))
  sample = [Point { x, y: y - 20 }, Point { x: x + 110, y: y - 20 }]
  var parts: List<Html> = [
    pictures.route_line(route.rank, sample, 10),
    bold(line(x + 140, y, route.heading(), 58, column_width - 140, color)),
  ]

  for index, sentence in route.sentences {
    spacing = min(68, directions_height / route.sentences.size)
    baseline = directions_top + (index + 1) * spacing
    parts.push(line(x, baseline, "{index + 1}. {sentence}", spacing * 5 / 8, column_width))
  }

  parts
}

// The key, and the warning below it. The key's second row is for equipment, and if there's none the
// first moves down a little.
fn legend(kinds: [Equipment]) -> List<Html> {
  y = if kinds.is_empty() { key_top + 24 } else { key_top }
  never_use = "In a fire, never use the elevator."
  var parts: List<Html> = [
    pictures.reader_mark(Point { x: margin + 35, y: y + 25 }, 28),
    line(margin + 80, y + 37, "You", 34, column_width),
    banner(elevator_warning_top, elevator_warning_height, red),
    bold(line(banner_text_left, elevator_warning_top + 75, never_use, 58, full_width, "white")),
  ]

  // Each starts just clear of the words before it.
  for (x, tile, meaning) in [
    (300, Tile.exit, "Exit"),
    (490, :stairs('A'), "Stairs"),
    (720, :door, "Door"),
    (930, :one_way_door(:east), "Door that opens only this way"),
    (1580, :elevator, "Elevator"),
  ] {
    parts.push(pictures.of_tile(tile, Point { x, y }, 50))
    parts.push(line(x + 68, y + 37, meaning, 34, column_width))
  }

  for index, kind in kinds {
    (left, top) = (words_left + index * 380, key_top + key_row_height)
    parts.push(pictures.of_equipment(kind, Area { left, top, right: left + 51, bottom: top + 51 }))
    parts.push(line(left + 70, top + 38, kind.title, 34, column_width))
  }

  parts
}
