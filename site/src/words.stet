// Wording that several screens share.
import ../../share/money { yuan }
import ../../src/desk { Tally }

// Lists names as a sentence does. A long list is cut short.
pub fn names(all: [Text]) -> Text {
  if all.size > 5 { return "{all[..4].join(", ")} and {all.size - 4} more" }
  if all.size < 2 { return all.join("") }
  "{all[..all.size - 1].join(", ")} and {all[all.size - 1]}"
}

expect names(["Fox"]) == "Fox" and names(["Fox", "Owl", "Toad"]) == "Fox, Owl and Toad"
expect names(["A", "B", "C", "D", "E", "F"]) == "A, B, C, D and 2 more"

// Lists names to choose from. A long list is cut short.
pub fn choices(all: [Text]) -> Text {
  if all.size > 5 { return "{all[..4].join(", ")} or one of {all.size - 4} more" }
  if all.size < 2 { return all.join("") }
  "{all[..all.size - 1].join(", ")} or {all[all.size - 1]}"
}

expect choices(["Owl"]) == "Owl" and choices(["Owl", "Toad"]) == "Owl or Toad"
expect choices(["A", "B", "C", "D", "E", "F"]) == "A, B, C, D or one of 2 more"

pub fn worth(tally: Tally) -> Text {
  "{tally.figures.with_noun("figure", "figures")}, worth {yuan(tally.value)}"
}
