// What the screens need to know about a question's sheet.
import ../../share/figures { Figure }
import ../../src/questions { Entry, Sheet }

pub fn reading(sheet: Sheet) -> Figure? {
  if sheet.stage is :scored(value) { value } else { none }
}

// This is none for someone who isn't playing.
pub fn your_entry(sheet: Sheet) -> Entry? {
  sheet.entries.first_where(entry => entry.player.is_you)
}
