import tasks
import test_tabs { css }
import server/scenarios { anonymous, becomes_true, kill, move_clock, start, wait }
import ./helpers/accounts { joined, signed_in }
import ./helpers/answering { an_answer, answer, first_range, first_row, own_answer, withdrawing }
import ./helpers/contests { gust_series }
import ./helpers/forms { type_range }
import ./helpers/leading { call_off, gust_terms, post_gust }
import ./helpers/looking { ranges_seen }
import ./main { play }
import ./questions

test "a range is hidden from everyone else until the deadline" with scenarios {
  play(() => {
    (lead, ann, bo) = (signed_in("admin"), joined("ann"), joined("bo"))
    number = post_gust(lead)
    answer(ann, number, 30, 40)
    wait(1h - 5s)
    expect ranges_seen(ann, number) == ["30 to 40", "none"]
    for other in [copy lead, copy bo] { expect ranges_seen(other, number) == ["hidden", "none"] }
    wait(6s)
    for other in [lead, bo] { expect ranges_seen(other, number) == ["30 to 40", "none"] }
  })
}

test "a range can be changed and withdrawn until the deadline, and not after" with scenarios {
  play(() => {
    (lead, ann, bo) = (signed_in("admin"), joined("ann"), joined("bo"))
    number = post_gust(lead)
    answer(ann, number, 20, 25)
    answer(ann, number, 30, 40)
    answer(bo, number, 35, 35)
    bo.send(withdrawing(number, 35, 35))
    wait(1h)

    too_late = "The deadline has passed, so ranges can no longer change."
    expect answer(ann, number, 33, 36) fails e and e.message == too_late
    expect answer(bo, number, 33, 36) fails e and e.message == too_late
    expect ann.send(withdrawing(number, 30, 40)) fails e and e.message == too_late
    expect ranges_seen(lead, number) == ["30 to 40", "none"]
  })
}

test "neither a restart nor setting the clock back lets a shown range change" with scenarios {
  play(() => {
    (lead, ann) = (signed_in("admin"), joined("ann"))
    number = post_gust(lead)
    answer(ann, number, 30, 40)
    wait(61m)
    kill()
    move_clock(-30m)
    start([])
    expect answer(ann, number, 33, 36) fails e and e.message.contains("The deadline has passed")
    expect ranges_seen(lead, number) == ["30 to 40"]
  })
}

test "a lead, a visitor and a range outside the limits are refused" with scenarios {
  play(() => {
    (lead, ann) = (signed_in("admin"), joined("ann"))
    number = post_gust(lead)
    expect answer(lead, number, 30, 40) fails e and e.kind is :forbidden
    expect anonymous().send(first_range(number, 30, 40)) fails e and e.kind is :signed_out
    expect ann.send(first_range(number + 1, 30, 40)) fails e and e.kind is :not_found
    expect answer(ann, number, -0.01, 40) fails e and e.message == "Go no lower than 0."
    expect answer(ann, number, 30, 120.01) fails e and e.message == "Go no higher than 120."
    answer(ann, number, 0, 120)
  })
}

test "a call that the page would never make is refused" with scenarios {
  play(() => {
    (number, ann) = (post_gust(signed_in("admin")), joined("ann"))
    honest = first_range(number, 30, 40)
    for low in ["41", "30.001", "1e30", "null"] {
      expect ann.post(honest.path, honest.body.replace("30.00", low)).status() == 400
    }

    expect ranges_seen(ann, number) == ["none"]
    expect ann.post(honest.path, honest.body).status() == 200
  })
}

test "a screen that's out of date can't replace or withdraw a newer range" with scenarios {
  play(() => {
    (number, ann) = (post_gust(signed_in("admin")), joined("ann"))
    answer(ann, number, 30, 40)
    expect ann.send(first_range(number, 1, 2)) fails e and e.code == "changed_elsewhere"
    expect ann.send(withdrawing(number, 1, 2)) fails e and e.code == "changed_elsewhere"
    expect ranges_seen(ann, number) == ["30 to 40"]
  })
}

test "of ranges that race the deadline, just those that were accepted are shown" with scenarios {
  play(() => {
    players = ["ann", "bo", "cy", "di", "ed"].map(name => joined(name))
    number = post_gust(signed_in("admin"))
    wait(players[0].send(Server.questions.one(number)).card.deadline - Clock.now() - 200ms)
    replies = tasks.map_index(players.size, i => {
      _ = tasks.sleep(100ms * i)
      players[i].post_call(first_range(number, 30, 40))
    })

    accepted = replies.map(reply => reply.status() == 200)
    expect accepted[0] and not accepted[4]
    expect ranges_seen(players[0], number).map(seen => seen == "30 to 40") == accepted
  })
}

test "a range is saved once, even if the server crashes or its disk fails" with scenarios {
  play(() => {
    (number, ann) = (post_gust(signed_in("admin")), joined("ann"))
    same_call = ann.with_header("idempotency-key", "k1")
    _ = simulate(() => same_call.post_call(first_range(number, 30, 40)))
    _ = same_call.send(first_range(number, 30, 40))
    expect ranges_seen(ann, number) == ["30 to 40"]
  })
}

// ## Several at once

test "one row that a single answer would refuse stops them all, and says why" with scenarios {
  play(() => {
    (lead, ann) = (signed_in("admin"), joined("ann"))
    _ = post_gust(lead)
    wait(61m)
    for _ in 2..=5 { _ = post_gust(lead) }
    call_off(lead, 2)
    answer(ann, 3, 30, 40)
    in_other_units = RangeChange {
      ..first_row(4, 1, 2),
      terms: Terms { ..gust_terms, unit: "m/s" },
    }

    for (row, reason) in [
      (first_row(1, 1, 2), "The deadline has passed, so ranges can no longer change."),
      (first_row(2, 1, 2), "This question has been called off."),
      (first_row(3, 1, 2), "You've changed this range somewhere else. Save again to replace it."),
      (in_other_units, "The lead has edited this question. Read it again first."),
      (first_row(4, -0.01, 2), "Go no lower than 0."),
      (first_row(4, 1, 120.01), "Go no higher than 120."),
      (first_row(6, 1, 2), "There's no such question."),
    ] {
      expect ann.send(Server.forecasts.enter_several([first_row(5, 0, 120), row])) fails e
        and e.field == "question_{row.number}"
        and e.message == reason
    }

    twice = Server.forecasts.enter_several([first_row(5, 1, 2), first_row(5, 3, 4)])
    expect ann.send(twice) fails e and e.message == "Give each question just one range."
    valid = Server.forecasts.enter_several([first_row(5, 0, 120)])
    expect lead.send(valid) fails e and e.kind is :forbidden
    expect anonymous().send(valid) fails e and e.kind is :signed_out
    expect [3, 4, 5].flat_map(number => ranges_seen(ann, number)) == ["30 to 40", "none", "none"]
    ann.send(valid)
    expect ranges_seen(ann, 5) == ["0 to 120"] and ranges_seen(lead, 5) == ["hidden"]
  })
}

test "of two devices that save the same rows at once, one saves them all" with scenarios {
  play(() => {
    (lead, ann) = (signed_in("admin"), joined("ann"))
    for _ in 1..=3 { _ = post_gust(lead) }
    presses: List<List<RangeChange>> = [
      [first_row(1, 1, 2), first_row(2, 1, 2)],
      [first_row(3, 3, 4), first_row(2, 3, 4)],
    ]
    replies = tasks.map_index(2, i => ann.post_call(Server.forecasts.enter_several(presses[i])))
    expect replies.map(reply => reply.status()).sorted() == [200, 400]
    saved = [1, 2, 3].flat_map(number => ranges_seen(ann, number)).join(", ")
    expect saved
      == if replies[0].status() == 200 { "1 to 2, 1 to 2, none" } else { "none, 3 to 4, 3 to 4" }
  })
}

test "several ranges are all saved or none, even if the server crashes" with scenarios {
  play(() => {
    (lead, ann) = (signed_in("admin"), joined("ann"))
    rows = List.filled_by(2, _ => first_row(post_gust(lead), 30, 40))
    reply = simulate(() => ann.post_call(Server.forecasts.enter_several(rows)))
    expect ranges_seen(ann, 1) == ranges_seen(ann, 2)
    expect reply.end is not :status(200) or ranges_seen(ann, 1) == ["30 to 40"]
  })
}

// ## Through the page

test "a forecaster seals a range, changes it and withdraws it" with scenarios, test_tabs {
  play(() => {
    (number, ann) = (post_gust(signed_in("admin")), joined("ann"))
    tab = ann.open_tab("/questions/{number}")
    type_range(tab, "30", "40.5")
    tab.click("Seal my range")
    expect tab.is_visible("Sealed: 30 to 40.5 kt")

    expect tab.value("Low (kt)") == "30" and tab.value("High (kt)") == "40.5"
    tab.type("Low (kt)", "32")
    tab.click("Save changes")
    expect ranges_seen(ann, number) == ["32 to 40.5"]

    tab.click("Withdraw")
    tab.click("Withdraw it")
    expect ranges_seen(ann, number) == ["none"]
    expect tab.value("Low (kt)") == "" and tab.is_visible("Seal my range")
  })
}

test "the slider and the fields follow each other, and the cost is quoted and drawn"
    with scenarios, test_tabs {
  play(() => {
    (number, ann) = (post_gust(signed_in("admin")), joined("ann"))
    tab = ann.open_tab("/questions/{number}")
    type_range(tab, "30", "42.5")
    expect tab.value("Low handle") == "30" and tab.value("High handle") == "42"
    expect tab.texts(css(".quote"))
      == ["You pay 12.5 if the reading is 30 to 42.5 kt, and 10 more for every 1 kt outside."]

    tab.type("Low handle", "24")
    expect tab.value("Low (kt)") == "24" and tab.value("High (kt)") == "42.5"
    tab.type("High handle", "36")

    // Readings of 0, 24, 36 and 120 would cost 252, 12, 12 and 852, on a scale where 120 is 100.
    expect tab.attribute(css(".cost-curve polyline"), "points")
      == "0.00,-90.00 20.00,110.00 30.00,110.00 100.00,-590.00"
    expect tab.has_text(css("form"), "a range that you're 80% sure of")
    tab.click("Seal my range")
    expect ranges_seen(ann, number) == ["24 to 36"]
  })
}

test "the drawing marks what its flat part costs, and higher costs, on a phone too"
    with scenarios, test_tabs {
  play(() => {
    (number, ann) = (post_gust(signed_in("admin")), joined("ann"))
    tab = ann.open_tab("/questions/{number}")
    tab.resize(each(1280, 320), 800)
    type_range(tab, "28", "36")
    expect tab.texts(css(".cost-marks span")) == ["8", "40", "60", "80", "100", "120"]

    // Each line is at its cost, on the curve's own scale, where the whole drawing is 144 high.
    drawing = tab.bounding_boxes(css(".cost-curve svg"))[0]
    lines = tab.bounding_boxes(css(".cost-marks > div"))
    heights = lines.map(line => drawing.y + drawing.height - line.y - line.height)
    expect heights.map(height => (144.0 * height / drawing.height).to_fixed(0))
      == ["8", "40", "60", "80", "100", "120"]

    // No figure is squashed, cut off or on top of another.
    figures = tab.bounding_boxes(css(".cost-marks span"))
    for i, box in figures {
      expect box.height >= 14.0 and box.y >= drawing.y
      expect drawing.x <= box.x and box.x + box.width <= drawing.x + drawing.width
      expect i == 0 or box.y + box.height <= figures[i - 1].y
    }
  })
}

test "a first range can be chosen with the slider alone" with scenarios, test_tabs {
  play(() => {
    (number, ann) = (post_gust(signed_in("admin")), joined("ann"))
    tab = ann.open_tab("/questions/{number}")
    tab.type("Low handle", "24")
    tab.type("High handle", "36")
    tab.click("Seal my range")
    expect ranges_seen(ann, number) == ["24 to 36"]
  })
}

test "a handle leaves the other end as it was typed" with scenarios, test_tabs {
  play(() => {
    (number, ann) = (post_gust(signed_in("admin")), joined("ann"))
    tab = ann.open_tab("/questions/{number}")
    tab.type("Low (kt)", "30.5")
    tab.type("High handle", "36")
    tab.click("Seal my range")
    expect ranges_seen(ann, number) == ["30.5 to 36"]
  })
}

test "each mistake in a range is explained, and what was typed stays" with scenarios, test_tabs {
  play(() => {
    (number, ann) = (post_gust(signed_in("admin")), joined("ann"))
    tab = ann.open_tab("/questions/{number}")
    mistakes = [
      ("40", "30", "The low can't be above the high."),
      ("30", "400", "Go no higher than 120."),
      ("-1", "40", "Go no lower than 0."),
    ]
    for (low, high, reason) in mistakes {
      type_range(tab, low, high)
      tab.click("Seal my range")
      expect tab.has_text(css("form"), reason) and tab.value("High (kt)") == high
    }

    expect ranges_seen(ann, number) == ["none"]
  })
}

test "a change from another device isn't overwritten unasked" with scenarios, test_tabs {
  play(() => {
    (number, ann) = (post_gust(signed_in("admin")), joined("ann"))
    answer(ann, number, 30, 40)
    tab = ann.open_tab("/questions/{number}")
    tab.type("Low (kt)", "35")
    answer(ann, number, 30, 50)
    wait(3s)
    tab.click("Save changes")
    expect ranges_seen(ann, number) == ["30 to 50"]
    expect tab.has_text(css("form"), "This changed while you were editing.")
    expect tab.count("Use theirs") == 0
    tab.click("Save changes")
    expect ranges_seen(ann, number) == ["35 to 50"]
  })
}

test "her own withdrawal is no conflict with what she types next" with scenarios, test_tabs {
  play(() => {
    (_, ann, _, _) = gust_series()
    answer(ann, 1, 30, 40)
    tab = ann.open_tab("/questions/1")
    tab.type("Your reasoning", "Surge")
    tab.click("Withdraw")
    tab.click("Withdraw it")
    type_range(tab, "32", "42")
    tab.click("Seal my range")
    expect own_answer(ann, 1) == an_answer(32, 42, "Surge")
    expect not tab.has_text(css("form"), "changed")
  })
}

test "withdrawing keeps the figures that she had changed, and drops the saved reasoning"
    with scenarios, test_tabs {
  play(() => {
    (_, ann, _, _) = gust_series()
    answer(ann, 1, 30, 40, reasoning: "Surge")
    tab = ann.open_tab("/questions/1")
    tab.type("High (kt)", "44")
    tab.click("Withdraw")
    tab.click("Withdraw it")
    expect own_answer(ann, 1) is none
    expect ["Low (kt)", "High (kt)", "Your reasoning"].map(it => tab.value(it)) == ["30", "44", ""]
    tab.click("Seal my range")
    expect own_answer(ann, 1) == an_answer(30, 44)
  })
}

test "a high from another tab has to be chosen only if she has typed a different one"
    with scenarios, test_tabs {
  play(() => {
    (_, ann, _, _) = gust_series()
    answer(ann, 1, 30, 40)
    tab = ann.open_tab("/questions/1")
    tab.type("Your reasoning", "Surge")
    has_own_high = each(false, true)
    if has_own_high { tab.type("High (kt)", "42") }
    other = ann.open_tab("/questions/1")
    other.type("High (kt)", "45")
    other.click("Save changes")
    wait(each(0s, 3s))
    tab.click("Save changes")
    expect tab.is_visible("Keep mine") == has_own_high
    if has_own_high {
      for _ in 0..3 { tab.click("Save changes") }
      expect own_answer(ann, 1) == an_answer(30, 45)
      tab.click("Keep mine")
    }

    tab.click("Save changes")
    expect own_answer(ann, 1) == an_answer(30, if has_own_high { 42 } else { 45 }, "Surge")
  })
}

test "a lead watches who has answered, and gets no form" with scenarios, test_tabs {
  play(() => {
    (lead, ann, _) = (signed_in("admin"), joined("ann"), joined("bo"))
    number = post_gust(lead)
    tab = lead.open_tab("/questions/{number}")
    answer(ann, number, 30, 40)
    expect becomes_true(5s, () => tab.is_visible("1 of 2 answered"))
    expect tab.texts(css("aside li > :not(.avatar)")) == ["ann", "Sealed", "bo", "Not yet"]
    expect tab.count(css("form")) == 0
  })
}

test "a range is sealed once, whatever the network does" with scenarios, test_tabs {
  play(() => {
    (number, ann) = (post_gust(signed_in("admin")), joined("ann"))
    tab = ann.open_tab("/questions/{number}")
    type_range(tab, "30", "40")
    tab.set_network(each(:lost_request(1), :lost_reply(1), :repeat(5s)))
    tab.click("Seal my range")
    wait(45s)
    expect tab.is_visible("Sealed: 30 to 40 kt") and tab.count(css(".form-error")) == 0
  })
}

test "a range that's still on its way at the deadline is refused" with scenarios, test_tabs {
  play(() => {
    (number, ann) = (post_gust(signed_in("admin")), joined("ann"))

    // The page tries again after two seconds, which has to be too late as well.
    wait(1h - 1500ms)
    tab = ann.open_tab("/questions/{number}")
    type_range(tab, "30", "40")
    tab.set_network(:late_request(5s))
    tab.click("Seal my range")
    wait(8s)
    expect tab.has_text(css("body"), "The deadline has passed, so ranges can no longer change.")
    expect ranges_seen(ann, number) == ["none"]
  })
}
