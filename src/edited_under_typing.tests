// A lead edits a question while a forecaster has unsaved figures for it. Her next press has to be
// stopped, even if she has been away and the page has put the figures back.
import test_tabs { BrowserTab, css }
import server/scenarios { TestClient, wait }
import ./helpers/answering { answer, withdrawing }
import ./helpers/contests { gust_series }
import ./helpers/forms { Pair, reasons, type_range, type_row, typed }
import ./helpers/leading { call_off, revise }
import ./helpers/looking { anns_ranges, ranges_seen }
import ./main { play }

type WayBack = back | reload | two_reloads | link | new_tab

// Leaves the screen while `meanwhile` happens, and returns the tab in which she comes back to it.
fn come_back(ann: TestClient, tab: BrowserTab, way: WayBack, meanwhile: fn()) -> BrowserTab {
  address = tab.address()
  if way is :back | :link { tab.click("Standings") }
  if way is :new_tab {
    // Chromium's tab is closed at once, so it needs a moment to put its typing on the device.
    wait(3s)
    tab.close()
  }

  meanwhile()
  match way {
    :back => tab.back()
    :reload => tab.reload()
    :two_reloads => for _ in 0..2 { tab.reload() }
    :link => {
      tab.click("Questions")
      tab.click(css("header a[href='{address}'], li li a[href='{address}']"))
    }
    :new_tab => return ann.open_tab(address)
  }

  tab
}

// ## Answering ahead

test "an edit, a range from another device and a call-off each stop one press"
    with scenarios, test_tabs {
  play(() => {
    (admin, ann, _, _) = gust_series()
    tab = ann.open_tab("/answer")
    for number in 1..=3 { type_row(tab, number, "20", "44") }
    revise(admin, 1, posted => posted.terms.multiple = 5)
    answer(ann, 2, 30, 40)
    call_off(admin, 3)
    wait(each(0s, 5s))
    tab.click("Save my ranges")
    expect [1, 2, 3].flat_map(number => reasons(tab, number)) == [
      "The lead has edited this question. Read it again first.",
      "You've changed this range somewhere else. Save again to replace it.",
      "This question has been called off.",
    ]
    expect tab.is_visible("Sealed: 30 to 40 kt")
      and anns_ranges(ann) == ["none", "30 to 40", "none"]
    tab.click("Save my ranges")
    expect anns_ranges(ann) == ["20 to 44", "20 to 44", "none"]
  })
}

test "an edit stops one press, even if it was made while she was away" with scenarios, test_tabs {
  play(() => {
    (admin, ann, _, _) = gust_series()
    first = ann.open_tab("/answer")
    type_row(first, 1, "30", "40")
    type_row(first, 2, "28", "36")
    change = each("title", "multiple", "deadline")
    tab = come_back(ann, first, each(WayBack.all), () => {
      revise(admin, 1, posted => match change {
        "title" => posted.terms.title = "Mean wind"
        "multiple" => posted.terms.multiple = 50
        else => posted.deadline += 1h
      })
    })

    expect typed(tab, [1, 2]) == ["30-40", "28-36"]
    tab.click("Save my ranges")
    if change != "deadline" {
      expect anns_ranges(ann) == ["none", "none", "none"]
      expect reasons(tab, 1) == ["The lead has edited this question. Read it again first."]
      expect reasons(tab, 2).is_empty()
      tab.click("Save my ranges")
    }

    expect anns_ranges(ann) == ["30 to 40", "28 to 36", "none"]
  })
}

// ## A question's own form

test "an edit stops one press on a question's own form, even if it was made while she was away"
    with scenarios, test_tabs {
  play(() => {
    (admin, ann, _, _) = gust_series()
    first = ann.open_tab("/questions/1")
    type_range(first, "30", "40")
    is_edited = each(true, false)
    tab = come_back(ann, first, each(WayBack.all), () => {
      if is_edited { revise(admin, 1, posted => posted.terms.title = "Mean wind") }
    })

    tab.click("Seal my range")
    if is_edited {
      expect ranges_seen(ann, 1)[0] == "none"
      expect tab.has_text(css("form"), "The lead has edited this question.")
      tab.click("Seal my range")
    }

    expect ranges_seen(ann, 1)[0] == "30 to 40"
  })
}

// ## Both forms

table Form | address: Str   | button: Str      | high: Str {
  ahead    | "/answer"      | "Save my ranges" | "High (kt), question 1"
  own      | "/questions/1" | "Seal my range"  | "High (kt)"
}

type Revision = title | detail | limits | multiple | postponement

type EditStep = types(Pair) | lead_makes(Revision) | goes_away(WayBack, Revision?) | presses

type EditSteps = List<EditStep> where it.size <= 8

fn make(lead: TestClient, revision: Revision) {
  revise(lead, 1, posted => match revision {
    :title => posted.terms.title = "{posted.terms.title}!"
    :detail => posted.terms.detail = "{posted.terms.detail}!"
    :limits => posted.terms.highest += 1
    :multiple => posted.terms.multiple += 1
    :postponement => posted.deadline += 1h
  })
}

fn type_pair(tab: BrowserTab, form: Form, pair: Pair) {
  match form {
    :ahead => type_row(tab, 1, pair.low, pair.high)
    :own => type_range(tab, pair.low, pair.high)
  }
}

test "figures are never sealed on a question that was edited under them, until she has been told" (
  form: Form,
  steps: EditSteps,
) with scenarios, test_tabs {
  play(() => {
    (admin, ann, _, _) = gust_series()
    var tab = ann.open_tab(form.address), pair = Pair.calm
    type_pair(tab, form, pair)

    // An edit that came while her fields were blank needn't stop her, though it may.
    var must_stop = false, may_stop = false
    for step in steps + [:types(:gale), :presses, :presses] {
      var revision: Revision? = none
      match step {
        :types(next) => {
          pair = next
          type_pair(tab, form, pair)
          if pair is :blank { must_stop = false }
        }
        :lead_makes(made) => {
          revision = made
          make(admin, made)
          wait(3s)
        }
        :goes_away(way, made) => {
          revision = made
          tab = come_back(ann, tab, way, () => if made is some(it) { make(admin, it) })
          if pair is :blank { may_stop = false }
        }
        :presses => if pair is not :blank {
          tab.click(form.button)
          is_stopped = tab.has_text(css("form"), "The lead has edited this question.")
          expect if is_stopped { may_stop } else { not must_stop }
          expect anns_ranges(ann)[0] == if is_stopped { "none" } else { pair.listed }
          if not is_stopped { return }
          (must_stop, may_stop) = (false, false)
          wait(1s)
        }
      }

      if revision is some(made) and made is not :postponement {
        must_stop = pair is not :blank
        may_stop = must_stop or step is :lead_makes(_)
      }

      expect tab.value(form.high) == pair.high
    }

    panic("two presses in a row were stopped")
  })
}

fn is_stopped_once(tab: BrowserTab, form: Form, ann: TestClient, pair: Pair) -> Bool {
  tab.click(form.button)
  is_stopped = tab.has_text(css("form"), "The lead has edited this question.")
  if is_stopped { tab.click(form.button) }
  expect anns_ranges(ann)[0] == pair.listed
  is_stopped
}

test "figures are put back after each press that's stopped, even by an edit that's not yet shown"
    with scenarios, test_tabs {
  play(() => {
    (admin, ann, _, _) = gust_series()
    form = each(Form.all)
    tab = ann.open_tab(form.address)
    type_pair(tab, form, :calm)
    for _ in 0..2 {
      tab.set_network(:offline)
      make(admin, :title)
      tab.set_network(:ok)
      tab.click(form.button)
      expect anns_ranges(ann)[0] == "none"
    }

    if each(true, false) { tab.reload() }
    expect not is_stopped_once(tab, form, ann, :calm)
  })
}

test "each tab remembers what its own figures were typed for" with scenarios, test_tabs {
  play(() => {
    (admin, ann, _, _) = gust_series()
    form = each(Form.all)
    before = ann.open_tab(form.address)
    type_pair(before, form, :calm)
    make(admin, :title)
    after = ann.open_tab(form.address)
    type_pair(after, form, :gale)
    for tab in [before, after] { tab.reload() }
    if each(true, false) {
      expect is_stopped_once(before, form, ann, :calm)
    } else {
      expect not is_stopped_once(after, form, ann, :gale)
    }
  })
}

test "figures in knots are left out once the unit has changed, and new ones aren't stopped"
    with scenarios, test_tabs {
  play(() => {
    (admin, ann, _, _) = gust_series()
    form = each(Form.all)
    first = ann.open_tab(form.address)
    type_pair(first, form, :calm)
    tab = come_back(ann, first, each(WayBack.all), () => {
      revise(admin, 1, posted => posted.terms.unit = "m/s")
    })

    high = form.high.replace("kt", "m/s")
    expect tab.value(high) == ""
    tab.type(high.replace("High", "Low"), "50")
    tab.type(high, "60")
    expect not is_stopped_once(tab, form, ann, :gale)
  })
}

test "what figures were typed for is forgotten once they're saved" with scenarios, test_tabs {
  play(() => {
    (admin, ann, _, _) = gust_series()
    form = each(Form.all)
    tab = ann.open_tab(form.address)
    type_pair(tab, form, :calm)
    tab.click(form.button)
    ann.send(withdrawing(1, 30, 40))
    make(admin, :title)
    tab.reload()
    type_pair(tab, form, :calm)
    expect not is_stopped_once(tab, form, ann, :calm)
  })
}
