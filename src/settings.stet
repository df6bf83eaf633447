// The names, notices and lengths that are typed into a field.
import unicode
import ./building {
  Building, Length, Notice, Spot, max_notice_characters, parse_length, show_metres,
}

// A kind that can be cleared is optional, and its field says that entering nothing clears it.
pub table Kind    | is_length: Bool | can_be_cleared: Bool {
  name            | false           | false
  notice          | false           | true
  length          | true            | false
  optional_length | true            | true
}

pub table Field      | kind: Kind       | title: Str {
  room_name          | :name            | "Room name"
  floor_name         | :name            | "Floor name"
  building_name      | :name            | "Building name"
  limit              | :length          | "Longest walk to an exit"
  extinguisher_limit | :optional_length | "Longest walk to an extinguisher"
  square             | :length          | "Side of one square"
  flight             | :length          | "Walk on the stairs, for each floor"
  emergency_number   | :notice          | "Emergency number"
  assembly_point     | :notice          | "Assembly point"
}

// A room's or a floor's name is that of the one at the cursor.
pub fn value(building: Building, cursor: Spot, field: Field) -> Text {
  floor = building.floors[cursor.level].value
  match field {
    :room_name => floor.room_name(floor.patch(cursor.point)) else ""
    :floor_name => floor.name
    :building_name => building.name
    :limit => show_metres(building.limit)
    :extinguisher_limit => building.extinguisher_limit.map(limit => show_metres(limit)) else ""
    :square => show_metres(building.square)
    :flight => show_metres(building.flight)
    :emergency_number => building.emergency_number
    :assembly_point => building.assembly_point
  }
}

pub data Refusal { message: Text }

// Fails with a Refusal if the field doesn't take what was typed.
pub fn with_value(take building: Building, cursor: Spot, field: Field, typed: Str) -> Building {
  text = unicode.trim(typed)
  match field {
    :room_name => building.floors[cursor.level].edit_value(floor => {
      floor.clear_room_name(cursor.point)
      if not text.is_empty() { floor.add_room_name(cursor.point, text) }
    })
    :floor_name => {
      if text.is_empty() {
        fail Refusal { message: "The posters need a name for each floor." }
      }

      building.floors[cursor.level].edit_value(floor => floor.name = text)
    }
    :building_name => building.name = text
    :limit => building.limit = read_length(text)
    :extinguisher_limit => building.extinguisher_limit = read_optional_length(text)
    :square => building.square = read_length(text)
    :flight => building.flight = read_length(text)
    :emergency_number => building.emergency_number = read_notice(text)
    :assembly_point => building.assembly_point = read_notice(text)
  }

  building
}

fn read_length(text: Str) -> Length {
  parse_length(text) else fail Refusal { message: "Type metres, from 0.01 to 1000000, as in 12.5." }
}

fn read_optional_length(text: Str) -> Length? {
  if text.is_empty() { none } else { read_length(text) }
}

fn read_notice(text: Str) -> Notice {
  Notice.of(text)
    else fail Refusal { message: "That's too long. Type up to {max_notice_characters} characters." }
}
