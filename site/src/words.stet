// Wording that several screens share.
import ../../share/money { yuan }
import ../../src/desk { Tally }

// Lists names as a sentence does.
pub fn names(all: [Text]) -> Text { listed(all, "and", "and") }

expect names(["Fox"]) == "Fox" and names(["Fox", "Owl", "Toad"]) == "Fox, Owl and Toad"
expect names(["A", "B", "C", "D", "E", "F"]) == "A, B, C, D and 2 more"

// Lists names to choose from.
pub fn choices(all: [Text]) -> Text { listed(all, "or", "or one of") }

expect choices(["Owl"]) == "Owl" and choices(["Owl", "Toad"]) == "Owl or Toad"
expect choices(["A", "B", "C", "D", "E", "F"]) == "A, B, C, D or one of 2 more"

// A long list is cut short, and ends by counting the rest.
fn listed(all: [Text], before_last: Str, before_rest: Str) -> Text {
  if all.size > 5 {
    return "{all[..4].join(", ")} {before_rest} {all.size - 4} more"
  }

  if all.size < 2 { return all.join("") }
  "{all[..all.size - 1].join(", ")} {before_last} {all[all.size - 1]}"
}

pub fn worth(tally: Tally) -> Text {
  "{tally.figures.with_noun("figure", "figures")}, worth {yuan(tally.value)}"
}
