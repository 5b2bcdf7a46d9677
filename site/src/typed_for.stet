// After Back, a reload or a closed tab, the page puts unsaved figures back in a form that has
// started over from the question as it now stands. This remembers which terms they were typed for.
import editing { Draft }
import json { Json }
import page { StorageArea }
import ../../share/figures { Range }
import ../../share/terms { Terms }
import ./figure_fields { is_unsaved }

data Note { low: Text, high: Text, terms: Terms }

Note is Json

// Each tab has its own typing, and what a closed tab had is put back in another.
const areas: List<StorageArea> = [:session, :local]

// `place` tells these fields from all others, and `terms` are the ones that a press would send.
// `on.put_back` is given the earlier terms, once the fields have the figures that were left there.
pub helper memory(
  place: Text,
  typed: Draft<Range>,
  saved: Range?,
  terms: Terms,
  on.put_back: Terms,
) {
  live key = "typed for {place}"
  live note = Note { low: typed.low.text(), high: typed.high.text(), terms }
  live needs_note = is_unsaved(typed, saved)
  var left = read_notes(@key)
  var has_written = false

  task keep {
    restart on @note, @needs_note

    if not @needs_note {
      // A form begins with nothing unsaved, and the note that it finds may be another tab's.
      if @has_written { write_note(@key, none) }
      @has_written = false
      return
    }

    write_note(@key, @note)
    @has_written = true
    (low, high) = (@note.low, @note.high)
    if @left.first_where(it => it.low == low and it.high == high) is some(earlier) {
      on.put_back(earlier.terms)
      @left = []
    }
  }
}

fn read_notes(key: Str) -> List<Note> {
  areas.filter_map(area => json.try_decode<Note>(try Storage.get(area, key)))
}

fn write_note(key: Str, note: Note?) {
  for area in areas { _ = Storage.set(area, key, note.map(it => json.encode(it))) }
}

// The page doesn't put typing back once a press has changed a var round its form. So an action that
// follows a refused press awaits this first.
pub fn end_of_press() { await sleep(0s) }
