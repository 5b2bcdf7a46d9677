// What the screens need to know about a question's sheet.
import ../../share/figures { Figure }
import ../../share/scoring
import ../../share/terms { Terms }
import ../../src/questions { Entry, Sheet }

pub fn reading(sheet: Sheet) -> Figure? {
  if sheet.card.stage is :scored(value) { value } else { none }
}

// This is none for someone who isn't playing.
pub fn your_entry(sheet: Sheet) -> Entry? {
  sheet.entries.first_where(entry => entry.player.is_you)
}

// The entries as they'd be if this were the reading.
pub fn charged(entries: [Entry], terms: Terms, reading: Figure) -> List<Entry> {
  costs = scoring.charges(entries.map(entry => entry.answer?.range), reading, terms.multiple)
  List.filled_by(entries.size, i => Entry { ..entries[i], cost: costs[i] })
}
