import tasks
import test_tabs { BrowserTab, css, open_blank_tab }
import server/scenarios { TestClient, becomes_true, wait }
import ../share/figures { Amount, written }
import ./helpers/accounts { invited, joined, sign_in_by_form, signed_in }
import ./helpers/answering { answer }
import ./helpers/leading { post_gust, score }
import ./helpers/looking { ranges_seen }
import ./main { play }
import ./people
import ./questions

fn costs(viewer: TestClient, number: Int) -> List<Amount> {
  viewer.send(Server.questions.one(number)).entries.filter_map(entry => entry.cost)
}

test "a reading charges everyone, and a correction charges them afresh" with scenarios {
  play(() => {
    (lead, ann, bo, cy) = (signed_in("admin"), joined("ann"), joined("bo"), joined("cy"))
    number = post_gust(lead)
    answer(ann, number, 30, 40)
    answer(bo, number, 42, 45)
    wait(61m)
    expect costs(cy, number).is_empty()
    score(lead, number, 40)
    expect costs(cy, number) == [10, 23, 23]
    score(lead, number, 44.5)
    score(lead, number, 44.5)
    expect costs(cy, number) == [55, 3, 55]
    expect cy.send(Server.questions.one(number)).readings.map(it => it.value) == [40, 44.5]
  })
}

test "only a lead records a reading, and only after the deadline" with scenarios {
  play(() => {
    (lead, ann) = (signed_in("admin"), joined("ann"))
    number = post_gust(lead)
    expect score(lead, number, 40) fails e and e.message.contains("until the deadline has passed")
    wait(61m)
    expect score(ann, number, 40) fails e and e.kind is :forbidden

    // The weather doesn't keep to the question's limits.
    score(lead, number, 135)
  })
}

test "a forecaster who is made a lead can't score a question, answered or skipped" with scenarios {
  play(() => {
    (admin, (ann, ann_id)) = (signed_in("admin"), invited("ann"))
    (answered, skipped) = (post_gust(admin), post_gust(admin))
    answer(ann, answered, 30, 40)
    admin.send(Server.people.set_role(ann_id, :lead))
    wait(61m)
    for number in [answered, skipped] {
      expect not ann.send(Server.questions.one(number)).card.may_judge
      expect score(ann, number, 35) fails e and e.message.contains("another lead")
    }
  })
}

test "of two leads who record at once, one is told of the other's reading" with scenarios {
  play(() => {
    leads = [signed_in("admin"), invited("lee", :lead).0]
    number = post_gust(leads[0])
    wait(61m)
    simulate(only: [], () => {
      replies = tasks.map_index(2, i => {
        leads[i].post_call(Server.readings.record(number, Seen.of(Stage.closed), Amount.units(i)))
      })

      expect replies.count(reply => reply.status() == 200) == 1
      expect replies.count(reply => reply.contains("Another reading has just been recorded")) == 1
      expect leads[0].send(Server.questions.one(number)).readings.size == 1
    })
  })
}

test "an open question that's called off shows no ranges, and takes nothing more" with scenarios {
  play(() => {
    (lead, ann) = (signed_in("admin"), joined("ann"))
    number = post_gust(lead)
    answer(ann, number, 30, 40)
    expect leading.call_off(ann, number) fails e and e.kind is :forbidden
    leading.call_off(lead, number)
    expect answer(ann, number, 1, 2) fails e and e.message == "This question has been called off."
    wait(61m)
    expect score(lead, number, 35) fails e and e.message == "This question has been called off."
    expect ranges_seen(lead, number) == ["hidden"] and costs(ann, number).is_empty()
  })
}

// ## Through the page

// Ann, Bo and Cy answer, and Di skips. The axis then runs from 15 to 75.
fn three_answers() -> (TestClient, List<TestClient>) {
  (lead, players) = (signed_in("admin"), ["ann", "bo", "cy", "di"].map(name => joined(name)))
  number = post_gust(lead)
  answer(players[0], number, 45, 70, reasoning: "A squall line by dusk")
  answer(players[1], number, 20, 30)
  answer(players[2], number, 30, 42)
  (lead, players)
}

// Where each match begins and ends on that axis, as Chromium draws it.
fn drawn(tab: BrowserTab, selector: Str) -> List<Text> {
  track = tab.bounding_boxes(css("li .track"))[0]
  tab.bounding_boxes(css(selector)).map(box => {
    from = 15.0 + 60.0 * (box.x - track.x) / track.width
    "{from.to_fixed(0)} to {(from + 60.0 * box.width / track.width).to_fixed(0)}"
  })
}

test "the ranges appear by themselves at the deadline, lowest first" with scenarios, test_tabs {
  play(() => {
    (_, players) = three_answers()
    wait(1h - 10s)
    tab = players[3].open_tab("/questions/1")
    expect tab.is_visible("Seal my range") and not tab.has_text(css("main"), "squall")
    expect becomes_true(15s, () => tab.is_visible("Waiting for the reading"))
    expect tab.texts(css(".who"))
      == ["bo 20 to 30 kt", "cy 30 to 42 kt", "ann 45 to 70 kt", "di (you) Skipped"]
    expect tab.is_visible("You skipped it, so you'll pay the same as the worst answer.")
    expect tab.is_visible("A squall line by dusk") and tab.count(css("form")) == 0
  })
}

test "anyone can try a reading before it's recorded, which saves nothing"
    with scenarios, test_tabs {
  play(() => {
    (lead, players) = three_answers()
    wait(61m)
    for (viewer, field) in [(copy lead, "Reading (kt)"), (copy players[0], "Try a reading (kt)")] {
      tab = viewer.open_tab("/questions/1")
      tab.type(field, "30")
      expect tab.texts(css(".cost strong")) == ["10", "12", "175", "175"]
      tab.type(field, "3o")
      expect tab.count(css(".cost strong")) == 0
    }

    expect lead.send(Server.questions.one(1)).card.stage is :closed
  })
}

fn first_question_in(language: Str, name: Str) -> BrowserTab {
  tab = open_blank_tab(browser: name)
  tab.set_language(language)
  tab.visit("/questions/1")
  sign_in_by_form(tab, name, "a-password")
  tab
}

test "a reading can be tried with a decimal comma" with scenarios, test_tabs {
  play(() => {
    _ = three_answers()
    wait(61m)
    tab = first_question_in("de-DE", "ann")
    tab.type("Try a reading (kt)", "30,5")
    expect tab.texts(css(".cost strong")) == ["12", "15", "170", "170"]
  })
}

test "however it's written, what's previewed is just what would be recorded"
    with scenarios, test_tabs {
  set_time_limit(5m)
  play(() => {
    (lead, _) = three_answers()
    wait(61m)
    language = each("en-US", "de-DE", "fr-FR")
    (office, desk) = (first_question_in(language, "admin"), first_question_in(language, "ann"))
    typed =
      each("30.5", "30,5", "1,012", "1.012", "1 012", "−3", "３５", "35.500", "100000", "3o", "")
    for (tab, field) in [(copy office, "Reading (kt)"), (copy desk, "Try a reading (kt)")] {
      tab.type(field, "7")
      tab.type(field, typed)
    }

    previews = [office.texts(css(".reading-flag")), desk.texts(css(".reading-flag"))]
    office.click("Record the reading")
    recorded = lead.send(Server.questions.one(1)).readings.map(it => Text("{written(it.value)} kt"))
    for preview in previews { expect preview == recorded }
  })
}

test "the chart draws and charges each range, cheapest first" with scenarios, test_tabs {
  play(() => {
    (lead, _) = three_answers()
    wait(61m)
    tab = lead.open_tab("/questions/1")
    tab.type("Reading (kt)", "42")
    tab.click("Record the reading")
    expect tab.texts(css("li.chart-row")) == [
      "cy 30 to 42 kt 12 inside",
      "ann 45 to 70 kt 55 25 + 10 × 3",
      "bo 20 to 30 kt 130 10 + 10 × 12",
      "di Skipped 130 as the worst",
    ]
    expect tab.texts(css(".who:has(.best) .name")) == ["cy"]
    expect drawn(tab, ".bar") == ["30 to 42", "45 to 70", "20 to 30"]
    expect drawn(tab, ".miss") == ["42 to 45", "30 to 42"]
    expect drawn(tab, ".reading").all(line => line == "42 to 42")
    expect tab.texts(css(".axis span")) == ["20", "30", "40", "50", "60", "70"]
  })
}

test "a question's own multiple is quoted, previewed and charged" with scenarios, test_tabs {
  play(() => {
    (lead, ann) = (signed_in("admin"), joined("ann"))
    answer(ann, post_gust(lead, multiple: 4), 30, 40)
    tab = ann.open_tab("/questions/1")
    expect tab.has_text(css(".quote"), "and 4 more") and tab.has_text(css("form"), "50% sure")
    wait(61m)
    tab.type("Try a reading (kt)", "43")
    expect tab.texts(css("li .cost")) == ["22 10 + 4 × 3"]
    score(lead, 1, 28.5)
    tab.reload()
    expect tab.texts(css("li .cost")) == ["16 10 + 4 × 1.5"]
  })
}

test "each player is told what they pay, and sees a correction" with scenarios, test_tabs {
  play(() => {
    (lead, players) = three_answers()
    wait(61m)
    score(lead, 1, 24)
    office = lead.open_tab("/questions/1")
    office.click("Correct the reading")
    office.type("Reading (kt)", "42")
    office.click("Save the correction")

    tabs = players.map(player => player.open_tab("/questions/1"))
    expect tabs.flat_map(tab => tab.texts(css(".verdict"))) == [
      "It was 3 kt below your range, so you pay 55.",
      "It was 12 kt above your range, so you pay 130.",
      "It was inside your range, so you pay 12.",
      "You skipped it, so you pay 130, as the worst answer did.",
    ]
    expect tabs[0].texts(css(".reading-log li")) == [
      "Recorded as 24 kt by Admin, Mar 1, 10:01 AM",
      "Corrected to 42 kt by Admin, Mar 1, 10:01 AM",
    ]
    expect tabs[0].count(css(".reading-log button")) == 0
  })
}

test "a lead calls off a scored question, and everyone is told why" with scenarios, test_tabs {
  play(() => {
    (lead, players) = three_answers()
    wait(61m)
    score(lead, 1, 42)
    (office, desk) = (lead.open_tab("/questions/1"), players[0].open_tab("/questions/1"))
    expect not desk.is_visible("Call off")
    office.click("Call off")
    office.type("Reason", "The anemometer was faulty")
    office.click("Call it off")
    expect becomes_true(5s, () => desk.is_visible("The anemometer was faulty"))
    expect office.count(css("dialog")) == 0 and costs(lead, 1).is_empty()
  })
}
