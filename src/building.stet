// The whole drawing: floors from the lowest up, and the measures that turn squares into metres.
import unicode
import ./floor { Floor, Tile }
import ./geometry { Point }

pub type Metres = Decimal(2)

// The top of the range lets one step's centimetres fit in a u32, as the search for routes needs.
pub type Length = Metres where 0.01 <= it <= 1_000_000

pub fn show_metres(metres: Metres) -> Text { "{metres.text().without_trailing_zeros()} m" }

pub fn parse_length(text: Str) -> Length? {
  Length.of(try Metres.read(text.trim().trim_suffix("m").trim()))
}

pub const max_notice_characters = 60

// Words for every poster, or empty for none. Characters are counted as a person sees them.
pub type Notice = Text where unicode.grapheme_count(it) <= max_notice_characters

// A square on one floor. `level` is the floor's position in the building, from 0 for the lowest.
pub data Spot { level: Int, point: Point }

pub data Building {
  name: Text = "",
  limit: Length = 30,                  // the longest walk to an exit that the cooperative accepts
  square: Length = 1,                  // the side of one square
  flight: Length = 8,                  // the walk on the stairs from one floor to the next
  extinguisher_limit: Length? = none,  // the longest walk to one, if that's checked
  emergency_number: Notice = "",
  assembly_point: Notice = "",
  floors: List<Frozen<Floor>>,
} where floors.size >= 1

pub fn Building.new() -> Building { Building { floors: [Frozen.of(Floor.new("Ground floor"))] } }

pub fn Building.tile(self, spot: Spot) -> Tile {
  if 0 <= spot.level < @floors.size { @floors[spot.level].tile(spot.point) } else { :outside }
}

pub type End = top | bottom

// Adds a floor that starts as a copy of the one at `model`, and returns its level.
pub fn Building.add_floor(edit self, end: End, model: Size) -> Size {
  (level, kind) = match end {
    :top => (@floors.size, "Floor")
    :bottom => (0, "Basement")
  }

  numbers = @floors.filter_map(floor => (try floor.name.strip_prefix("{kind} ")).parse_digits(10))
  name = "{kind} {i128(numbers.max() else 0) + 1}"
  @floors.insert(level, Frozen.of(@floors[model].next_storey(name)))
  level
}
