// Calling off a series' open questions as it's stopped.
import tasks
import test_tabs { BrowserTab, css }
import server/scenarios { TestClient, wait }
import ./helpers/accounts { id_of, invited, signed_in }
import ./helpers/answering { answer }
import ./helpers/contests { gust_series }
import ./helpers/days { march, restart_at, wait_until }
import ./helpers/leading { as_listed, call_off, finish_first, gust_terms, plan_for, revise, score }
import ./helpers/looking { first_series, places, ranges_seen, stages }
import ./main { play }
import ./people
import ./posting { Posting }
import ./questions
import ./series
import ./state { Reason, Stage }

const wrong_unit = Stage.called_off("Wrong unit")

fn stop_and_call_off(lead: TestClient, reason: Reason = "Wrong unit") {
  lead.send(Server.series.stop_and_call_off(1, as_listed(lead, 1), reason))
}

test "questions that have closed are left alone, and so are the totals" with scenarios {
  play(() => {
    (admin, ann, bo, _) = gust_series(days: 10)
    answer(ann, 1, 30, 40)
    answer(bo, 1, 35, 55)
    answer(ann, 2, 28, 36)
    answer(bo, 2, 30, 34)
    wait_until(march(3) + 6h)
    score(admin, 1, 40)
    stop_and_call_off(admin)
    expect stages(bo) == [:scored(40), :closed, wrong_unit, wrong_unit, wrong_unit]
    expect places(bo) == ["1 Ann 10", "2 Bo 20", "2 Cy 20"]
    score(admin, 2, 37)
    finish_first(admin)
    expect places(bo, season: 1) == ["1 Ann 28", "2 Bo 54", "2 Cy 54"]
  })
}

test "just the series' own questions are called off, even if they were edited" with scenarios {
  play(() => {
    (admin, ann, _, _) = gust_series(days: 10)
    _ = admin.send(Server.posting.post(Posting { terms: gust_terms, deadline: march(9) }))
    _ = admin.send(Server.series.start(first_series(admin).plan))
    call_off(admin, 2, reason: "Mast down")
    second = ann.send(Server.questions.one(2))
    revise(admin, 3, posted => {
      posted.terms.title = "Mean wind"
      posted.deadline += 24h
    })

    wait(10m)
    stop_and_call_off(admin)
    expect stages(ann)
      == [wrong_unit, :called_off("Mast down"), wrong_unit, :open, :open, :open, :open]
    expect ann.send(Server.questions.one(2)) == second
    expect ann.send(Server.questions.one(3)).called_off?.at == first_series(ann).stopped?.at
    wait_until(march(2) + 1s)
    expect stages(ann)[3..] == [:open, :closed, :open, :open, :open]
    expect ann.send(Server.questions.one(8)).card.series_day?.series == 2
  })
}

test "the ranges on those questions stay sealed past their deadlines" with scenarios {
  play(() => {
    (admin, ann, bo, _) = gust_series(days: 10)
    answer(ann, 1, 30, 40)
    stop_and_call_off(admin)
    wait_until(march(3))
    for viewer in [admin, bo] { expect ranges_seen(viewer, 1) == ["hidden", "none", "none"] }
  })
}

test "the reason has to have 1 to 200 characters" with scenarios {
  play(() => {
    (admin, _, _, _) = gust_series(days: 10)
    honest = Server.series.stop_and_call_off(1, as_listed(admin, 1), "Wrong unit")
    for reason in [Text(""), Text("  "), "é".repeat(201)] {
      expect admin.post(honest.path, honest.body.replace("Wrong unit", reason)).status() == 400
    }

    expect first_series(admin).stopped is none and stages(admin) == [:open, :open, :open]
    stop_and_call_off(admin, reason: "é".repeat(200))
    expect stages(admin) == List.filled(3, Stage.called_off("é".repeat(200)))
  })
}

test "nobody in the standings calls them off, whatever their role" with scenarios {
  play(() => {
    (admin, ann, _, _) = gust_series(days: 10)
    answer(ann, 1, 30, 40)
    admin.send(Server.people.set_role(id_of(admin, "Ann"), each(:forecaster, :lead, :admin)))
    expect stop_and_call_off(ann) fails e and e.kind is :forbidden
    expect first_series(admin).stopped is none and stages(admin) == [:open, :open, :open]
  })
}

test "nothing is called off once the series is stopped or has no days left" with scenarios {
  play(() => {
    (admin, _, _, _) = gust_series(days: 10)
    why = each("already been stopped", "no days left")
    if why == "no days left" {
      wait_until(march(8) + 1s)
    } else {
      admin.send(Server.series.stop(1))
    }

    before = (first_series(admin), stages(admin))
    expect before.0.open.size == 3
    expect stop_and_call_off(admin) fails e and e.message.contains(why)
    expect (first_series(admin), stages(admin)) == before
  })
}

type Meanwhile = opens | closes | is_called_off | opens_and_is_called_off

test "a call is refused if a question has opened, closed or been called off since" with scenarios {
  play(() => {
    (admin, _, _, _) = gust_series(days: 10)
    seen = as_listed(admin, 1)
    meanwhile = each(Meanwhile.opens, :closes, :is_called_off, :opens_and_is_called_off)
    match meanwhile {
      :opens | :opens_and_is_called_off => {
        revise(admin, 1, posted => posted.deadline += 1h)
        wait_until(march(2) + 1s)
        if meanwhile is :opens_and_is_called_off { call_off(admin, 4) }
      }
      :closes => {
        revise(admin, 1, posted => posted.deadline -= 1h)
        wait_until(march(2) - 1m)
      }
      :is_called_off => call_off(admin, 2)
    }

    before = stages(admin)
    expect admin.send(Server.series.stop_and_call_off(1, seen, "Wrong unit")) fails e
      and e.code == "changed_elsewhere"
    expect first_series(admin).stopped is none and stages(admin) == before
  })
}

test "two leads who race a deadline either call off all that they saw once, or nothing"
    with scenarios {
  play(() => {
    leads = [gust_series(days: 10).0, invited("lee", :lead).0]
    seen = as_listed(leads[0], 1)
    offset = each(-1s, -10ms, -1ms, 0ms, 100ms)
    wait_until(march(2) + offset)
    accepted = tasks.map_index(2, i => {
      leads[i].post_call(Server.series.stop_and_call_off(1, seen, "Lead {i}")).status() == 200
    })

    wait(2s)
    if accepted.find(true) is some(winner) {
      expect offset < 0ms and accepted.has(false)
      expect first_series(leads[0]).stopped?.lead_name == ["Admin", "lee"][winner]
      expect stages(leads[0]) == List.filled(3, Stage.called_off("Lead {winner}"))
    } else {
      expect offset > -1s and first_series(leads[0]).stopped is none
      expect stages(leads[0]) == [:closed, :open, :open, :open]
    }
  })
}

test "it's all saved or none is, even if the server crashes or its disk fails" with scenarios {
  play(() => {
    (admin, _, _, _) = gust_series(days: 10)
    seen = as_listed(admin, 1)
    var is_accepted = false
    simulate(() => {
      admin.send(Server.series.stop_and_call_off(1, seen, "Wrong unit")) catch _ { return }
      is_accepted = true
    })

    wait(2m)
    is_stopped = first_series(admin).stopped is not none
    expect is_stopped or not is_accepted
    expect stages(admin) == List.filled(3, if is_stopped { wrong_unit } else { Stage.open })
  })
}

// ## Through the page

const box = "Also call off its open questions"
const changed = "One of its questions has opened, closed or been called off, so nothing was done."

fn confirmation(lead: TestClient, title: Str = "Strongest gust") -> BrowserTab {
  tab = lead.open_tab("/series")
  tab.click("Stop {title}")
  tab
}

fn filled_in(lead: TestClient) -> BrowserTab {
  tab = confirmation(lead)
  tab.click(box)
  tab.type("Reason", "Wrong unit")
  tab
}

test "one press stops a series and calls off the questions that it listed"
    with scenarios, test_tabs {
  play(() => {
    (admin, ann, _, _) = gust_series(days: 10)
    answer(ann, 1, 30, 40)
    office = confirmation(admin)
    expect not office.is_checked(box)
      and office.texts(css("dialog li")) == [
        "Question 1 (for Mar 2, 2027)",
        "Question 2 (for Mar 3, 2027)",
        "Question 3 (for Mar 4, 2027)",
      ]
    office.click(box)
    office.type("Reason", "Wrong unit")
    office.set_network(each(:ok, :lost_reply(1)))
    office.click("Stop it")
    wait(20s)
    expect office.count(css("dialog")) == 0
    expect office.is_visible("Stopped by Admin, Mar 1, 2027, 9:00 AM")
    office.close()

    tab = ann.open_tab("/")
    expect tab.is_visible("All quiet") and not tab.is_visible("Answer ahead")
    for number in 1..=3 {
      tab.visit("/questions/{number}")
      expect tab.texts(css(".remark, .called-off-by"))
        == ["Wrong unit", "Called off by Admin, Mar 1, 9:00 AM"]
    }

    tab.close()
    restart_at(march(2) + 1h)
    expect stages(ann) == List.filled(3, wrong_unit)
  })
}

test "with the box unticked, no reason is asked for and the questions stay open"
    with scenarios, test_tabs {
  play(() => {
    (admin, _, bo, _) = gust_series(days: 10)
    earlier = each("nothing", "unticked it", "canceled", "reloaded")
    tab = if earlier == "nothing" { confirmation(admin) } else { filled_in(admin) }
    match earlier {
      "unticked it" => tab.click(box)
      "canceled" | "reloaded" => {
        if earlier == "canceled" { tab.click("Cancel") } else { tab.reload() }
        tab.click("Stop Strongest gust")
      }
      else => {}
    }

    expect not tab.is_checked(box) and not tab.is_visible("Reason")
    tab.click("Stop it")
    expect tab.is_visible("Stopped") and stages(bo) == [:open, :open, :open]
    answer(bo, 3, 30, 40)
  })
}

test "a press after a deadline does nothing, and the next needs no retyping"
    with scenarios, test_tabs {
  play(() => {
    (admin, _, _, _) = gust_series(days: 10)
    wait_until(march(2) - 1m)
    tab = filled_in(admin)

    // Either the page has heard of the change, or the press is on its way when that happens.
    if each(true, false) {
      wait(2m)
    } else {
      wait_until(march(2) - 1s)
      tab.set_network(:late_request(2s))
    }

    tab.click("Stop it")
    tab.set_network(:ok)
    wait(10s)
    expect tab.has_text(css("dialog"), changed)
    expect first_series(admin).stopped is none and stages(admin) == [:closed, :open, :open, :open]
    expect tab.texts(css("dialog li")) == [
      "Question 2 (for Mar 3, 2027)",
      "Question 3 (for Mar 4, 2027)",
      "Question 4 (for Mar 5, 2027)",
    ]
    tab.click("Stop it")
    expect tab.is_visible("Stopped")
    expect stages(admin) == [:closed, wrong_unit, wrong_unit, wrong_unit]
  })
}

test "other changes don't stop a press" with scenarios, test_tabs {
  play(() => {
    (admin, ann, _, _) = gust_series(days: 10)
    tab = admin.open_tab("/series")
    call_off(admin, 2, reason: "Wrong unit")
    wait(3s)
    tab.click("Stop Strongest gust")
    tab.click(box)
    tab.type("Reason", "Wrong unit")
    revise(admin, 1, posted => posted.deadline += 100h)
    revise(admin, 3, posted => posted.terms.title = "Mean wind")
    answer(ann, 3, 30, 40)
    _ = admin.send(Server.series.start(plan_for("Rainfall", march(2), 2, 1)))
    wait(each(0s, 3s))
    tab.click("Stop it")
    expect stages(admin) == [wrong_unit, wrong_unit, wrong_unit, :open]
  })
}

test "a deadline doesn't stop a press with the box unticked" with scenarios, test_tabs {
  play(() => {
    (admin, _, _, _) = gust_series(days: 10)
    wait_until(march(2) - 1m)
    tab = confirmation(admin)
    wait(2m)
    tab.click("Stop it")
    expect tab.is_visible("Stopped") and stages(admin) == [:closed, :open, :open, :open]
  })
}

test "a press is stopped once if the last open question goes" with scenarios, test_tabs {
  play(() => {
    (admin, _, _, _) = gust_series(days: 10)
    tab = filled_in(admin)
    for number in 1..=3 { call_off(admin, number, reason: "Mast down") }
    wait(each(0s, 3s))
    tab.click("Stop it")
    expect tab.has_text(css("dialog"), changed) and tab.is_visible("None is open now.")
    expect first_series(admin).stopped is none
    tab.click("Stop it")
    expect tab.is_visible("Stopped")
      and stages(admin) == List.filled(3, Stage.called_off("Mast down"))
  })
}

test "a lead is told if the series posts its last day while they're being asked"
    with scenarios, test_tabs {
  play(() => {
    (admin, _, _, _) = gust_series(days: 10)
    wait_until(march(8) - 1m)
    tab = if each(false, true) { filled_in(admin) } else { confirmation(admin) }
    wait(2m)
    tab.click("Stop it")
    expect tab.has_text(css("dialog"), "That series has no days left to post.")
    expect first_series(admin).stopped is none and stages(admin)[7..] == [:open, :open, :open]
  })
}

test "a reason that's blank or too long is explained at its field" with scenarios, test_tabs {
  play(() => {
    (admin, _, _, _) = gust_series(days: 10)
    tab = filled_in(admin)
    for reason in [Text(""), Text("  "), "x".repeat(201)] {
      tab.type("Reason", reason)
      tab.click("Stop it")
      expect tab.count(css(".field .field-error")) == 1
      expect first_series(admin).stopped is none and stages(admin) == [:open, :open, :open]
    }

    tab.type("Reason", "x".repeat(200))
    tab.click("Stop it")
    expect stages(admin) == List.filled(3, Stage.called_off("x".repeat(200)))
  })
}

test "there's no box if none of its questions is open" with scenarios, test_tabs {
  play(() => {
    (admin, _, _, _) = gust_series(days: 10)
    _ = admin.send(Server.series.start(plan_for("Rainfall", march(32), 2, 1)))
    tab = confirmation(admin, title: "Rainfall")
    expect tab.count(css("dialog input, .stand-aside")) == 0
    tab.click("Stop it")
    expect tab.is_visible("Stopped") and stages(admin) == [:open, :open, :open]
  })
}

test "a lead in the standings is told why there's no box, and can still stop it"
    with scenarios, test_tabs {
  play(() => {
    (admin, ann, _, _) = gust_series(days: 10)
    answer(ann, 1, 30, 40)
    admin.send(Server.people.set_role(id_of(admin, "Ann"), :lead))
    tab = confirmation(ann)
    expect tab.count(css("dialog input")) == 0
      and tab.texts(css(".stand-aside")) == [
        "You're in this season's standings, so another lead has to call off its open questions.",
      ]
    tab.click("Stop it")
    expect tab.is_visible("Stopped") and stages(admin) == [:open, :open, :open]
  })
}

test "the confirmation fits a phone, with a week of questions and the longest title"
    with scenarios, test_tabs {
  play(() => {
    (admin, title) = (signed_in("admin"), "x".repeat(120))
    _ = admin.send(Server.series.start(plan_for(title, march(2), 10, 7)))
    tab = confirmation(admin, title: title)
    tab.resize(360, 740)
    tab.click(box)
    tab.type("Reason", "Wrong unit")
    frame = tab.bounding_box(css("dialog"))
    expect 0.0 <= frame.x and frame.x + frame.width <= 360.0
    expect 0.0 <= frame.y and frame.y + frame.height <= 740.0
    expect not tab.overflows_horizontally(css("dialog"))

    // A refusal is scrolled into view.
    call_off(admin, 7, reason: "Wrong unit")
    tab.click("Stop it")
    refusal = tab.bounding_box(css(".form-error"))
    expect refusal.y + refusal.height <= 740.0
    tab.click("Stop it")
    expect stages(admin) == List.filled(7, wrong_unit)
  })
}
