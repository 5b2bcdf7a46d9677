// Steps on the two answer forms: a question's own, and the rows for answering ahead.
import test_tabs { BrowserTab, css }

// The ranges for drawn steps. There are so few that what's typed is often what was, or is, saved.
pub table Pair | low: Str | high: Str | listed: Str {
  calm         | "30"     | "40"      | "30 to 40"
  gale         | "50"     | "60"      | "50 to 60"
  blank        | ""       | ""        | "none"
}

pub fn type_range(tab: BrowserTab, low: Str, high: Str) {
  tab.type("Low (kt)", low)
  tab.type("High (kt)", high)
}

pub fn type_row(tab: BrowserTab, number: Int, low: Str, high: Str) {
  tab.type("Low (kt), question {number}", low)
  tab.type("High (kt), question {number}", high)
}

// What each row's fields have, as in "30-40".
pub fn typed(tab: BrowserTab, numbers: [Int]) -> List<Text> {
  numbers.map(n => "{tab.value("Low (kt), question {n}")}-{tab.value("High (kt), question {n}")}")
}

pub fn reasons(tab: BrowserTab, number: Int) -> List<Text> {
  tab.texts(css("[name=question_{number}] .field-error"))
}
