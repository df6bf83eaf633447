// What the user has to know about how saving has gone. main does the saving.

pub data SaveStatus {
  problem: Text? = none,         // why the last save failed
  kept_copies: List<Text> = [],  // the files that hold what other programs wrote to plan.json
}

pub fn describe_copy(name: Str) -> Text {
  "plan.json was changed by another program. Its version is in {name}."
}
