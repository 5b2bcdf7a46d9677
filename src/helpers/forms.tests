// Steps on the two answer forms: a question's own, and the rows for answering ahead.
import test_tabs { BrowserTab, css }
import server/scenarios { TestClient, wait }

pub fn type_range(tab: BrowserTab, low: Str, high: Str) {
  tab.type("Low (kt)", low)
  tab.type("High (kt)", high)
}

pub fn type_row(tab: BrowserTab, number: Int, low: Str, high: Str) {
  tab.type("Low (kt), question {number}", low)
  tab.type("High (kt), question {number}", high)
}

// What each row's fields have, as in "30-40".
pub fn typed(tab: BrowserTab, numbers: [Int]) -> List<Text> {
  numbers.map(n => "{tab.value("Low (kt), question {n}")}-{tab.value("High (kt), question {n}")}")
}

pub fn reasons(tab: BrowserTab, number: Int) -> List<Text> {
  tab.texts(css("[name=question_{number}] .field-error"))
}

pub type WayBack = back | reload | two_reloads | link | new_tab

// Leaves the screen while `meanwhile` happens, and returns the tab in which she comes back to it.
pub fn come_back(ann: TestClient, tab: BrowserTab, way: WayBack, meanwhile: fn()) -> BrowserTab {
  address = tab.address()
  if way is :back | :link { tab.click("Standings") }
  if way is :new_tab {
    // Chromium's tab is closed at once, so it needs a moment to put its typing on the device.
    wait(3s)
    tab.close()
  }

  meanwhile()
  match way {
    :back => tab.back()
    :reload => tab.reload()
    :two_reloads => for _ in 0..2 { tab.reload() }
    :link => {
      tab.click("Questions")
      tab.click(css("header a[href='{address}'], li li a[href='{address}']"))
    }
    :new_tab => return ann.open_tab(address)
  }

  tab
}
