import ./samples { sketch, spot }

// What the field holds once 12 and then this have been entered, or none if this is refused.
fn after_entering(field: Field, typed: Str) -> Text? {
  cursor = spot(0, 0, 0)
  before = with_value(sketch(["."]), cursor, field, "12")
  value(with_value(before, cursor, field, typed) catch _ { return none }, cursor, field)
}

test "a field reads a number as metres, and refuses words, just if its kind is a length" {
  field = each(Field.all)
  expect after_entering(field, " 7.5 ") == if field.kind.is_length { "7.5 m" } else { "7.5" }
  expect (after_entering(field, "the gate") is none) == field.kind.is_length
}

test "entering nothing empties a field that can be cleared, or any name but a floor's" {
  field = each(Field.all)
  is_emptied = field.kind.can_be_cleared or field is :room_name | :building_name
  expect after_entering(field, each("", " ")) == if is_emptied { some("") } else { none }
}
