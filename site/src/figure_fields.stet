// Filling in and reading the fields that hold a figure or a range.
import editing { Draft }
import ../../share/figures { Amount, Figure, Range, written }

// A draft's own `set` would show 24 as "24.00". That's still the text to enter, since the form
// takes any other spelling of a saved figure for a change to it.
pub fn enter_figure(edit field: Draft<Figure>, figure: Amount) {
  editing.enter(edit field, figure.text(), shown: written(figure))
}

pub fn enter_range(edit fields: Draft<Range>, range: Range) {
  enter_figure(edit fields.low, range.low)
  enter_figure(edit fields.high, range.high)
}

pub fn is_blank(fields: Draft<Range>) -> Bool {
  fields.low.text().is_blank() and fields.high.text().is_blank()
}

// Whether the fields have anything but the saved range. Blank ones have nothing to save.
pub fn is_unsaved(fields: Draft<Range>, saved: Range?) -> Bool {
  not is_blank(fields) and (saved is none or fields.value() != saved)
}
