// Buildings for the other tests.
import ./building { Building, Spot }
import ./geometry { Point }
import ./plan_file

pub fn spot(level: Int, x: Int, y: Int) -> Spot { Spot { level, point: Point { x, y } } }

// Each picture is a floor in the saved plan's symbols, from the lowest up, with | between its rows.
pub fn sketch(pictures: [Str]) -> Building {
  floors = List.filled_by(pictures.size, level => {
    Frozen.of(
      plan_file.parse_floor("Floor {level}", pictures[level].split('|').map(row => "{row}"))
    )
  })

  Building { floors }
}

pub const example_plan: [u8] = embed "../examples/linden-court/plan.json"

pub fn linden_court() -> Building { plan_file.decode(example_plan) }
