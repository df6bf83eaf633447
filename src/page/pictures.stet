// The colors and small pictures that the plans and the key share, as SVG in any units.
import markup
import ../floor { Equipment, Tile }
import ../geometry { Area, Direction, Point, right_of }
import ../sheet { Rank }

pub const green = "#007a3d"
const blue = "#0b57c2"
pub const red = "#d1111c"
pub const ink = "#22272b"

// The dashes tell the routes apart in black and white too.
pub fn route_color(rank: Rank) -> Str {
  if rank is :first { green } else { blue }
}

pub fn route_line(rank: Rank, points: [Point], width: Int) -> Html {
  path = points.map(point => "{point.x},{point.y}").join(" ")
  (thickness, dashes) = match rank {
    :first => (width * 3 / 2, "none")
    :second => (width, "{width * 2} {width}")
  }

  """
    <polyline points='{path}' fill='none' stroke='{route_color(rank)}' stroke-width='{thickness}'
      stroke-dasharray='{dashes}' stroke-linejoin='round'/>
    """
}

pub fn arrow(at: Point, heading: Direction, size: Int, color: Str) -> Html {
  right = right_of(heading)
  corners = [(size, 0), (-size, size), (-size, -size)].map(((ahead, across)) => {
    x = at.x + ahead * heading.dx + across * right.dx
    y = at.y + ahead * heading.dy + across * right.dy
    "{x},{y}"
  })

  "<polygon points='{corners.join(" ")}' fill='{color}'/>"
}

pub fn reader_mark(at: Point, radius: Int) -> Html {
  ahead = arrow(Point { ..at, y: at.y - radius / 8 }, :north, radius * 2 / 5, "white")
  """
    <circle cx='{at.x}' cy='{at.y}' r='{radius}' fill='{red}'
      stroke='white' stroke-width='{radius / 4}'/>{ahead}
    """
}

pub table tile_color(tile: Tile) -> Str {
  :outside                  => "none"
  :floor                    => "#f7f5ee"
  :wall                     => "#4a5158"
  :door or :one_way_door(_) => "#f0d9a8"
  :stairs(_)                => "#bfe5cc"
  :elevator                 => "#dcdcdc"
  :exit                     => "#35c06f"
}

// A square with its top left corner here.
pub fn of_tile(tile: Tile, at: Point, size: Int) -> Html {
  detail: Html = match tile {
    :one_way_door(way) =>
      arrow(Point { x: at.x + size / 2, y: at.y + size / 2 }, way, size * 2 / 5, ink)
    :stairs(_) =>
      stroke("M{at.x} {at.y + size / 4}h{size}m0 {size / 2}h-{size}", "#6aa982", size / 14)
    :elevator => stroke("M{at.x} {at.y}l{size} {size}m0 -{size}l-{size} {size}", red, size / 16)
    :outside | :floor | :wall | :door | :exit => ""
  }

  """
    <rect x='{at.x}' y='{at.y}' width='{size}' height='{size}' fill='{tile_color(tile)}'
      shape-rendering='crispEdges'/>{detail}
    """
}

fn stroke(path: Str, color: Str, width: Int) -> Html {
  "<path d='{path}' stroke='{color}' stroke-width='{width}'/>"
}

const grid = 24

// The x and y of each corner in turn, from 0 to `grid`. They're an extinguisher, a bell and a
// cross.
fn outline(kind: Equipment) -> List<Int> {
  match kind {
    :extinguisher => [
      10, 22, 10, 10, 12, 8, 12, 6, 9, 6, 7, 8, 7, 16, 4, 16, 5, 7, 8, 4, 12, 4, 12, 3, 21, 2, 21,
      4, 15, 5, 15, 8, 17, 10, 17, 22,
    ]
    :fire_alarm => [
      11, 2, 13, 2, 13, 4, 16, 5, 17, 8, 18, 15, 21, 18, 14, 18, 14, 21, 12, 22, 10, 21, 10, 18, 3,
      18, 6, 15, 7, 8, 8, 5, 11, 4,
    ]
    :first_aid_kit => [
      9, 3, 15, 3, 15, 9, 21, 9, 21, 15, 15, 15, 15, 21, 9, 21, 9, 15, 3, 15, 3, 9, 9, 9,
    ]
  }
}

// It's upright, however the plan is turned.
pub fn of_equipment(kind: Equipment, box: Area) -> Html {
  size = box.width()
  color = if kind is :first_aid_kit { green } else { red }
  corners = outline(kind)
    .chunks(2)
    .map(at => "{box.left + at[0] * size / grid},{box.top + at[1] * size / grid}")
  """
    <rect x='{box.left}' y='{box.top}' width='{size}' height='{size}' rx='{size / 8}'
      fill='{color}'/><polygon points='{corners.join(" ")}' fill='white'/>
    """
}
