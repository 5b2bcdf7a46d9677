// Drawn sequences of typing, presses and saves on another device. Whatever the order, a press saves
// just the figures that were typed and can be seen, or says why it didn't.
import test_tabs { BrowserTab, css }
import server/scenarios { TestClient, wait }
import ../share/figures { Amount, Figure, written }
import ./forecasts { Answer }
import ./helpers/answering { answer, own_answer, withdrawing }
import ./helpers/contests { gust_series }
import ./helpers/forms { Pair, reasons, type_range, type_row, typed }
import ./helpers/looking { anns_ranges }
import ./main { play }

fn figure(text: Str) -> Figure { Amount.read(text) else panic("that's a figure") }

// Changes her range on another device, and waits for her screen to hear of it.
fn save_elsewhere(ann: TestClient, number: Int, was: Pair, now: Pair) {
  if now is not :blank {
    answer(ann, number, figure(now.low), figure(now.high))
  } else if was is not :blank {
    ann.send(withdrawing(number, figure(was.low), figure(was.high)))
  }

  wait(3s)
}

// ## Answering ahead, beside another device

type RowIndex = Int where 0 <= it <= 1
type RowStep = types(RowIndex, Pair) | other_device(RowIndex, Pair) | presses
type RowSteps = List<RowStep> where it.size <= 12

// `typed_over` is what was saved when she began typing in the row. `has_agreed` says that what she
// typed has been the saved range since then, after which she needn't be warned about replacing it.
data ModelRow {
  saved: Pair,
  typed: Pair? = none,
  typed_over: Pair = :blank,
  has_agreed: Bool = false,
}

fn ModelRow.wanted(self) -> Pair {
  if @typed is some(:calm | :gale) { @typed else never } else { @saved }
}

fn ModelRow.is_changed(self) -> Bool { @wanted() != @saved }
fn ModelRow.is_contested(self) -> Bool { @is_changed() and @saved != @typed_over }

test "a row keeps what was typed in it, and is saved whenever that isn't the saved range" (
  steps: RowSteps,
) with scenarios, test_tabs {
  play(() => {
    (_, ann, _, _) = gust_series()
    answer(ann, 1, 30, 40)
    tab = ann.open_tab("/answer")
    var rows: List<ModelRow> = [ModelRow { saved: :calm }, ModelRow { saved: :blank }]
    for step in steps + [:presses] {
      match step {
        :types(i, pair) => {
          if pair is :blank and (rows[i].typed else rows[i].saved) is :blank { continue }
          type_row(tab, i + 1, pair.low, pair.high)
          if rows[i].typed is none { rows[i].typed_over = rows[i].saved }
          rows[i].typed = pair

          // A row that's blank again, as it began, is as if she had never touched it.
          if pair is :blank and rows[i].typed_over is :blank and rows[i].saved is :blank {
            rows[i] = ModelRow { saved: :blank }
          }
        }
        :other_device(i, pair) => {
          save_elsewhere(ann, i + 1, rows[i].saved, pair)
          rows[i].saved = pair
        }
        :presses => if rows.any(row => row.is_changed()) {
          tab.click("Save my ranges")
          for i, row in rows {
            is_blamed = not reasons(tab, i + 1).is_empty()
            expect row.has_agreed or is_blamed == row.is_contested()
          }

          if tab.count(css(".field-error")) > 0 {
            expect anns_ranges(ann)[..2] == rows.map(row => Text(row.saved.listed))
            tab.click("Save my ranges")
          }

          rows = rows.map(row => ModelRow { saved: row.wanted() })
          wait(1s)
        }
      }

      for edit row in rows {
        if row.typed == row.saved and row.saved != row.typed_over { row.has_agreed = true }
      }

      shown = rows.map(row => row.typed else row.saved)
      expect typed(tab, [1, 2]) == shown.map(pair => "{pair.low}-{pair.high}")
      expect tab.has_text(css("form footer"), "{rows.count(row => row.is_changed())} changed")
      expect anns_ranges(ann)[..2] == rows.map(row => Text(row.saved.listed))
    }
  })
}

// ## A question's own form, beside another tab

table Part | label: Str       | choices: [Str]               | buttons: Str {
  low      | "Low (kt)"       | ["30", "32", "32.5"]         | ".field:first-child button"
  high     | "High (kt)"      | ["40", "42", "45.25"]        | ".field:last-child button"
  words    | "Your reasoning" | ["Surge", "Swell", "Squall"] | "form > .field-error button"
}

type Choice = Int where 0 <= it <= 2
type Meanwhile = nothing | withdraws_here | other_tab_saves(Choice, Choice, Choice)

// She types in some of the parts, something else may happen, and then she saves.
data Visit { entries: (Choice?, Choice?, Choice?), meanwhile: Meanwhile }

type Visits = List<Visit> where it.size <= 3

fn fields_of(tab: BrowserTab) -> List<Text> { Part.all.map(part => tab.value(part.label)) }

fn withdraw_here(tab: BrowserTab) {
  tab.click("Withdraw")
  tab.click("Withdraw it")
  wait(1s)
}

fn as_fields(saved: Answer?) -> List<Text> {
  Answer { range, reasoning } = saved else return ["", "", ""]
  [written(range.low), written(range.high), reasoning]
}

test "she has to choose just where both tabs have changed a part, and to different things" (
  visits: Visits,
) with scenarios, test_tabs {
  play(() => {
    (_, ann, _, _) = gust_series()
    answer(ann, 1, 30, 40, reasoning: "Surge")
    tab = ann.open_tab("/questions/1")
    var has_other_saved = false
    for visit in visits {
      before = as_fields(own_answer(ann, 1))
      var wanted = copy before, clashes = List<Int>()
      for i, entry in [visit.entries.0, visit.entries.1, visit.entries.2] {
        wanted[i] = Part.all[i].choices[entry else continue]
        tab.type(Part.all[i].label, wanted[i])
      }

      match visit.meanwhile {
        :nothing => {}
        :withdraws_here => {
          withdraw_here(tab)

          // Withdrawing can't be undone, so another tab's change may stop the first try.
          if has_other_saved and tab.is_visible("Withdraw") { withdraw_here(tab) }

          // What was withdrawn goes, and what she has typed since it was saved stays.
          if wanted[2] == before[2] { wanted[2] = "" }
          if wanted[..2] == before[..2] {
            expect fields_of(tab) == ["", "", wanted[2]]
            type_range(tab, wanted[0], wanted[1])
          }
        }
        :other_tab_saves(low, high, words) => {
          theirs = [Part.low.choices[low], Part.high.choices[high], Part.words.choices[words]]
          answer(ann, 1, figure(theirs[0]), figure(theirs[1]), reasoning: theirs[2])
          has_other_saved = true
          wait(3s)
          for i, part in theirs {
            if wanted[i] == before[i] { wanted[i] = part }
            if part != before[i] and part != wanted[i] { clashes.push(i) }
          }

          tab.click("Save changes")
          wait(1s)
          expect tab.count("Keep mine") == clashes.size
          if not clashes.is_empty() {
            expect as_fields(own_answer(ann, 1)) == theirs.map(part => Text(part))
          }

          for i in clashes { tab.click(css(Part.all[i].buttons, text: "Keep mine")) }
        }
      }

      expect fields_of(tab) == wanted
      tab.click(css("form button.primary"))
      expect as_fields(own_answer(ann, 1)) == wanted
        and tab.count(css(".field-error, .form-error")) == 0
      wait(1s)
    }
  })
}
