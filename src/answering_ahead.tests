// The screen where a forecaster answers every open question in one press.
import test_tabs { css, open_blank_tab }
import server/scenarios { becomes_true, wait }
import ./helpers/accounts { sign_in_by_form }
import ./helpers/answering { answer, own_answer, withdrawing }
import ./helpers/contests { gust_series }
import ./helpers/days { march, wait_until }
import ./helpers/forms { reasons, type_row, typed }
import ./helpers/leading { call_off, plan_for, post_gust, revise, score }
import ./helpers/looking { anns_ranges, places, ranges_seen }
import ./main { play }
import ./series

test "three players answer three days in a press each" with scenarios, test_tabs {
  play(() => {
    (admin, ann, bo, cy) = gust_series()
    for (player, ranges) in [
      (copy ann, [("30", "40"), ("28", "36"), ("20", "44")]),
      (copy bo, [("35", "55"), ("30", "34"), ("", "")]),
      (copy cy, [("36", "41"), ("", ""), ("25", "30")]),
    ] {
      tab = player.open_tab("/")
      tab.click("Answer ahead")
      for i, (low, high) in ranges { type_row(tab, i + 1, low, high) }
      tab.click("Save my ranges")
      expect typed(tab, [1, 2, 3]) == ranges.map(((low, high)) => "{low}-{high}")
      expect tab.is_visible("0 changed")
      tab.close()
    }

    wait_until(march(4) - 1s)
    expect ranges_seen(bo, 2) == ["28 to 36", "30 to 34", "none"]
    for other in [copy admin, copy bo] {
      expect ranges_seen(other, 3) == ["hidden", "none", "hidden"]
    }

    wait(2s)
    expect ranges_seen(bo, 3) == ["20 to 44", "none", "25 to 30"]
    score(admin, 1, 40)
    score(admin, 2, 37)
    score(admin, 3, 30)
    expect places(bo) == ["1 Cy 44", "2 Ann 52", "3 Bo 78"]
  })
}

test "every open question has a row, by deadline, with its terms and the saved range"
    with scenarios, test_tabs {
  play(() => {
    (admin, ann, bo, _) = gust_series()
    revise(admin, 1, posted => posted.deadline += 30h)
    revise(admin, 3, posted => posted.terms.multiple = 5)
    _ = post_gust(admin)
    answer(ann, 1, 30, 40.5)
    answer(bo, 2, 1, 2)
    tab = ann.open_tab("/answer")
    expect tab.texts(css(".answer-row h2")) == [
      "Strongest gust",
      "Strongest gust (for Mar 3, 2027)",
      "Strongest gust (for Mar 2, 2027)",
      "Strongest gust (for Mar 4, 2027)",
    ]
    expect tab.texts(css("[name=question_3] small")) == [
      "Question 3 · Closes Mar 4, 12:00 AM (00:00 UTC)",
      "Limits 0 to 120 kt · Width + 5 × miss",
    ]
    expect typed(tab, [1, 2]) == ["30-40.5", "-"]
    expect admin.open_tab("/answer").count(css("form")) == 0

    // Clearing a row doesn't withdraw its range.
    type_row(tab, 1, "", "")
    type_row(tab, 2, "28", "36")
    tab.click("Save my ranges")
    expect anns_ranges(ann) == ["30 to 40.5", "28 to 36", "none"]
    expect typed(tab, [1, 2]) == ["30-40.5", "28-36"]
  })
}

test "one bad row saves nothing and says why, and reasoning is kept" with scenarios, test_tabs {
  play(() => {
    (_, ann, _, _) = gust_series()
    answer(ann, 1, 30, 40, reasoning: "A squall line")
    tab = ann.open_tab("/answer")
    type_row(tab, 1, "31", "39")
    for (low, high, reason) in [
      ("28", "", "Enter a low and a high figure."),
      ("28", "20", "The low can't be above the high."),
      ("28", "36.001", "Enter figures within the limits, with up to two decimals."),
      ("28", "130", "Go no higher than 120."),
    ] {
      type_row(tab, 2, low, high)
      tab.click("Save my ranges")
      expect reasons(tab, 2) == [reason] and reasons(tab, 1).is_empty()
      expect tab.is_visible("Nothing was saved.")
        and typed(tab, [1, 2]) == ["31-39", "{low}-{high}"]
      expect anns_ranges(ann) == ["30 to 40", "none", "none"]
    }

    tab.type("High (kt), question 2", "36")
    tab.click("Save my ranges")
    expect anns_ranges(ann) == ["31 to 39", "28 to 36", "none"]
    expect own_answer(ann, 1)?.reasoning == "A squall line"
    expect tab.count(css(".field-error")) == 0 and not tab.is_visible("Nothing was saved.")
  })
}

test "a row that closes stops one press, and the others needn't be typed again"
    with scenarios, test_tabs {
  play(() => {
    (_, ann, _, _) = gust_series()
    answer(ann, 1, 31, 39)
    answer(ann, 2, 28, 36)
    wait_until(march(2) - 10s)
    tab = ann.open_tab("/answer")
    type_row(tab, 1, "32", "38")
    type_row(tab, 2, "29", "35")

    // Question 1 closes and question 4 opens, which the screen may not have heard.
    has_heard = each(true, false)
    if not has_heard { tab.set_network(:offline) }
    wait(15s)
    expect tab.is_visible("No longer open") == has_heard
    tab.set_network(:ok)
    tab.click("Save my ranges")
    expect reasons(tab, 1) == ["The deadline has passed, so ranges can no longer change."]
    expect anns_ranges(ann) == ["31 to 39", "28 to 36", "none"]
    expect typed(tab, [1, 2, 4]) == ["32-38", "29-35", "-"]

    tab.click("Save my ranges")
    expect anns_ranges(ann) == ["31 to 39", "29 to 35", "none"]
    expect tab.count(css(".answer-row")) == 3
  })
}

test "questions that come and go around the changed rows don't stop the press"
    with scenarios, test_tabs {
  play(() => {
    (admin, ann, _, _) = gust_series()
    tab = ann.open_tab("/answer")
    type_row(tab, 3, "20", "44")
    _ = post_gust(admin)
    call_off(admin, 2)
    answer(ann, 1, 30, 40)
    expect becomes_true(5s, () => tab.is_visible("Sealed: 30 to 40 kt"))
    expect typed(tab, [4, 1, 3]) == ["-", "30-40", "20-44"] and tab.count(css(".answer-row")) == 3
    expect tab.is_focused("High (kt), question 3")
    tab.click("Save my ranges")
    expect anns_ranges(ann) == ["30 to 40", "none", "20 to 44"]
  })
}

test "a range that's typed again after a change on another device stops one press, and is saved"
    with scenarios, test_tabs {
  play(() => {
    (_, ann, _, _) = gust_series()
    answer(ann, 1, 30, 40)
    tab = ann.open_tab("/answer")
    if each(true, false) { type_row(tab, 1, "31", "39") } else { type_row(tab, 1, "", "") }
    is_withdrawn = each(false, true)
    if is_withdrawn { ann.send(withdrawing(1, 30, 40)) } else { answer(ann, 1, 50, 60) }
    expect becomes_true(5s, () => not tab.is_visible("Sealed: 30 to 40 kt"))
    type_row(tab, 1, "30", "40")
    has_second = each(true, false)
    if has_second { type_row(tab, 2, "28", "36") }
    expect tab.is_visible(if has_second { "2 changed" } else { "1 changed" })

    tab.click("Save my ranges")
    expect anns_ranges(ann) == [if is_withdrawn { "none" } else { "50 to 60" }, "none", "none"]
    expect reasons(tab, 1)
      == ["You've changed this range somewhere else. Save again to replace it."]
    expect typed(tab, [1, 2]) == ["30-40", if has_second { "28-36" } else { "-" }]
    tab.click("Save my ranges")
    expect anns_ranges(ann) == ["30 to 40", if has_second { "28 to 36" } else { "none" }, "none"]
  })
}

test "a range that's typed again isn't dropped by a screen that has yet to hear of the change"
    with scenarios, test_tabs {
  play(() => {
    (_, ann, _, _) = gust_series()
    answer(ann, 1, 30, 40)
    tab = ann.open_tab("/answer")
    type_row(tab, 1, "30", "40")
    type_row(tab, 2, "28", "36")
    tab.set_network(:offline)
    answer(ann, 1, 50, 60)
    wait(3s)
    expect tab.is_visible("1 changed")
    tab.set_network(:ok)
    tab.click("Save my ranges")
    expect reasons(tab, 1).size == 1 and anns_ranges(ann) == ["50 to 60", "none", "none"]
    tab.click("Save my ranges")
    expect anns_ranges(ann) == ["30 to 40", "28 to 36", "none"]
  })
}

test "a row that's typed back to the saved range is unchanged, and still keeps her figures"
    with scenarios, test_tabs {
  play(() => {
    (_, ann, _, _) = gust_series()
    answer(ann, 1, 30, 40)
    tab = ann.open_tab("/answer")
    for high in ["44", "40"] { tab.type("High (kt), question 1", high) }
    expect tab.is_visible("0 changed") and tab.is_disabled("Save my ranges")
    answer(ann, 1, 50, 60)
    expect becomes_true(5s, () => tab.is_visible("1 changed"))
    expect typed(tab, [1]) == ["30-40"]
  })
}

test "a row that she hasn't touched follows another device" with scenarios, test_tabs {
  play(() => {
    (_, ann, _, _) = gust_series()
    answer(ann, 1, 30, 40)
    tab = ann.open_tab("/answer")
    answer(ann, 1, 50, 60)
    expect becomes_true(5s, () => typed(tab, [1]) == ["50-60"])
    type_row(tab, 2, "28", "36")
    tab.click("Save my ranges")
    expect anns_ranges(ann) == ["50 to 60", "28 to 36", "none"]
  })
}

test "the rows are saved once, whatever the network does" with scenarios, test_tabs {
  play(() => {
    (_, ann, _, _) = gust_series()
    tab = ann.open_tab("/answer")
    for number in 1..=2 { type_row(tab, number, "20", "44") }
    tab.set_network(each(:lost_request(1), :lost_reply(1), :repeat(5s)))
    tab.click("Save my ranges")
    wait(45s)
    expect anns_ranges(ann) == ["20 to 44", "20 to 44", "none"]
    expect typed(tab, [1, 2, 3]) == ["20-44", "20-44", "-"]
    expect tab.is_visible("0 changed") and tab.count(css(".field-error, .form-error")) == 0
  })
}

test "figures can be typed as the device's language writes them" with scenarios, test_tabs {
  play(() => {
    (_, ann, _, _) = gust_series()
    answer(ann, 1, 30.5, 40.25)
    answer(ann, 2, 30.5, 40.25)
    tab = open_blank_tab()
    tab.set_language("de-DE")
    tab.visit("/answer")
    sign_in_by_form(tab, "ann", "a-password")
    tab.type("High (kt), question 2", "41,5")
    expect tab.is_visible("1 changed")
    tab.click("Save my ranges")
    expect anns_ranges(ann) == ["30.5 to 40.25", "30.5 to 41.5", "none"]
  })
}

test "what was typed is back after a reload, or a look at another screen"
    with scenarios, test_tabs {
  play(() => {
    (_, ann, _, _) = gust_series()
    tab = ann.open_tab("/answer")
    type_row(tab, 2, "20", "44")
    if each(true, false) {
      tab.reload()
    } else {
      tab.click("Standings")
      tab.back()
    }

    expect typed(tab, [1, 2]) == ["-", "20-44"]
    tab.click("Save my ranges")
    expect anns_ranges(ann) == ["none", "20 to 44", "none"]
  })
}

test "on a phone, five series have a card each, and one press answers all 31 questions"
    with scenarios, test_tabs {
  play(() => {
    (admin, ann, _, _) = gust_series()
    for title in ["Rainfall", "Lowest pressure", "Highest temperature", "Wave height"] {
      _ = admin.send(Server.series.start(plan_for(title, march(2), 30, 7)))
    }

    tab = ann.open_tab("/")
    tab.resize(360, 740)
    expect tab.count(css(".question-cards > li")) == 5 and tab.count(css(".series-card li")) == 31
    expect tab.texts(css(".next-step"))
      == [Text("3 to answer")] + List.filled(4, Text("7 to answer"))
    expect not tab.overflows_horizontally(css("html"))

    tab.click("Answer ahead")
    for number in 1..=31 { type_row(tab, number, "{number}", "50") }
    expect not tab.overflows_horizontally(css("html"))

    // The button stays in reach from the first row, clear of the bar along the bottom.
    tab.focus("Low (kt), question 1")
    button = tab.bounding_box("Save my ranges")
    expect 0.0 < button.y and button.y + button.height <= tab.bounding_box(css("nav")).y
    tab.click("Save my ranges")
    expect tab.is_visible("Sealed 31 ranges.")
    for number in 1..=31 { expect ranges_seen(ann, number)[0] == "{number} to 50" }
    tab.click("Questions")
    expect tab.texts(css(".series-card > .row > .badge")) == List.filled(5, Text("All answered"))
  })
}
