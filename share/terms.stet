// What a question asks, and how its answers are charged.
import ./figures { Figure, Multiple }

pub type Title = Text
  where not it.is_blank() and it.char_count() <= 120, "Ask a question of up to 120 characters."

pub type Unit = Text
  where not it.is_blank() and it.char_count() <= 12, "Enter a unit of up to 12 characters."

pub type Remark = Text where it.char_count() <= 500, "Keep this to 500 characters."

// `lowest` and `highest` limit the ranges. Without them, one slip of a finger could ruin the season
// of everyone who skipped the question.
pub data Terms {
  title: Title,
  detail: Remark = "",
  unit: Unit,
  lowest: Figure,
  highest: Figure,
  multiple: Multiple = 10,
} where lowest < highest, "The lowest figure has to be below the highest."
