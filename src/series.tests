import calls { Edit }
import tasks
import test_tabs { css, open_blank_tab }
import server/scenarios { anonymous, becomes_true, wait }
import ./helpers/accounts { id_of, invited, joined, sign_in_by_form, signed_in }
import ./helpers/answering { answer }
import ./helpers/contests { gust_series, short_season }
import ./helpers/days { march, restart_at, wait_until }
import ./helpers/leading { finish_first, plan_for, revise, score }
import ./helpers/looking { days_posted, first_series, ranges_seen }
import ./main { play }
import ./people
import ./questions
import ./series_list { Summary }
import ./standings

test "a series is refused unless a lead starts it, within the limits" with scenarios {
  play(() => {
    (admin, bo) = (signed_in("admin"), joined("Bo"))
    honest = Server.series.start(plan_for("Rainfall", march(2), 366, 7))
    expect bo.send(honest) fails e and e.kind is :forbidden
    expect anonymous().send(Server.series_list.all(none)) fails e and e.kind is :signed_out
    for (part, altered) in [
      (`"days":366`, `"days":1`),
      (`"days":366`, `"days":367`),
      (`"days_ahead":7`, `"days_ahead":0`),
      (`"days_ahead":7`, `"days_ahead":8`),
      (`"first_date":"2027`, `"first_date":"9999`),
    ] {
      expect admin.post(honest.path, honest.body.replace(part, altered)).status() == 400
    }

    expect admin.send(Server.series.start(plan_for("Rainfall", Clock.now() + 59m, 2, 1))) fails e
      and e.message == "The first deadline has to be at least an hour away."
    expect admin.send(Server.series.start(plan_for("Rainfall", march(400), 2, 1))) fails e
      and e.message.contains("over a year away")
    expect admin.send(Server.series_list.all(none)).series.is_empty()

    _ = admin.send(Server.series.start(plan_for("Rainfall", Clock.now() + 1h + 1s, 2, 1)))
    _ = admin.send(honest)
    expect days_posted(bo) == [1, 2, 3, 4, 5, 6, 7, 8]
  })
}

// ## Stopping and finishing

test "a lead who is in the standings stops a series, and its questions stay" with scenarios {
  play(() => {
    (admin, ann, bo, _) = gust_series()
    expect bo.send(Server.series.stop(1)) fails e and e.kind is :forbidden
    answer(ann, 2, 28, 36)
    admin.send(Server.people.set_role(id_of(admin, "Ann"), :lead))
    wait_until(march(2) + 12h)
    lead = signed_in("ann")
    lead.send(Server.series.stop(1))
    expect admin.send(Server.series.stop(1)) fails e and e.message.contains("already been stopped")
    expect first_series(bo) is Summary { next_opening: none, days_left: 0, missed: [], .. }
    expect first_series(bo).stopped?.lead_name == "Ann"
    expect first_series(bo).started.lead_name == "Admin"
    for number in 2..=4 {
      expect bo.send(Server.questions.one(number)).card.stage is :open
    }

    expect ranges_seen(lead, 2) == ["28 to 36", "none", "none"]

    restart_at(march(3) + 1h)
    expect days_posted(bo) == [2, 3, 4, 5]
    expect lead.send(Server.series.start(plan_for("Rainfall", march(9), 2, 1))) == 2
  })
}

test "two leads who race an opening stop a series once, and nothing follows" with scenarios {
  play(() => {
    leads = [signed_in("admin"), invited("lee", :lead).0]
    opening = Clock.now() + 2s
    _ = leads[0].send(Server.series.start(plan_for("Rainfall", opening + 24h, 3, 1)))
    wait_until(opening + each(-100ms, -1ms, 0ms, 100ms))
    replies = tasks.map_index(2, i => leads[i].post_call(Server.series.stop(1)))
    expect replies.map(reply => reply.status()).sorted() == [200, 400]
    posted = days_posted(leads[0])
    stopped = first_series(leads[0]).stopped else panic("one of them stopped it")
    expect posted.is_empty() or (posted == [2] and stopped.at >= opening)
    wait(25h)
    expect days_posted(leads[0]) == posted
  })
}

test "a series outlasts its lead, and holds the season open until it's stopped" with scenarios {
  play(() => {
    (admin, ann, _, _) = gust_series()
    (dee, dee_id) = invited("dee", :lead)
    _ = dee.send(Server.series.start(plan_for("Rainfall", march(32), 2, 1)))
    expect finish_first(admin) fails e and e.message.ends_with(": “Strongest gust”, “Rainfall”.")
    admin.send(Server.people.set_disabled(dee_id, true))
    wait_until(march(7))
    for number in 1..=5 { score(admin, number, 40) }
    expect admin.send(Server.series.stop(1)) fails e and e.message.contains("no days left")
    expect finish_first(admin) fails e
      and e.message == "A series with days left to post has to be stopped first: “Rainfall”."

    is_stopped = each(false, true)
    if is_stopped {
      admin.send(Server.series.stop(2))
      finish_first(admin)
      finished = ann.send(Server.standings.table(1)).season.finished else panic("it's signed")
      expect finished.lead_name == "Admin" and march(7) <= finished.at <= Clock.now()
      expect ann.send(Server.series_list.all(none)).series.is_empty()
      expect ann.send(Server.series_list.all(1)).series.size == 2
    }

    wait_until(march(31) - 1s)
    expect days_posted(signed_in("admin")).size == 5
    wait(2s)
    expect days_posted(signed_in("admin"))[5..] == if is_stopped { List<Int>() } else { [1] }
  })
}

// ## Through the page

test "a question's date follows its title everywhere, and is the same in every time zone"
    with scenarios, test_tabs {
  play(() => {
    (admin, _, _, _) = gust_series()
    revise(admin, 1, posted => posted.deadline += 30h)
    office = admin.open_tab("/questions/1/edit")
    expect office.is_visible("Edit question 1 (for Mar 2, 2027)")
    office.close()
    wait_until(march(3) + 7h)
    score(admin, 1, 40)

    tab = open_blank_tab()
    (zone, closed_on) = each(("Pacific/Honolulu", "Mar 2"), ("Pacific/Kiritimati", "Mar 3"))
    tab.set_time_zone(zone)
    tab.visit("/questions/1")
    sign_in_by_form(tab, "ann", "a-password")
    first = "Strongest gust (for Mar 2, 2027)"
    expect tab.texts(css("h1")) == [first] and tab.title() == first
    tab.visit("/")
    expect tab.is_visible(first) and tab.is_visible("Strongest gust (for Mar 3, 2027)")
    expect tab.is_visible("Latest result · Question 1 · Deadline {closed_on}, 2027")
    for address in ["/results", "/standings/{id_of(admin, "Ann")}"] {
      tab.visit(address)
      expect tab.texts(css(".row-link")) == [first]
    }
  })
}

test "a lead is told which series holds up the season, and stops it once they're sure"
    with scenarios, test_tabs {
  play(() => {
    (admin, _) = short_season()
    _ = admin.send(Server.series.start(plan_for("Rainfall", march(32), 2, 1)))
    tab = invited("lee", :lead).0.open_tab("/standings")
    tab.click("Finish the season")
    tab.type("A name to remember it by", "Dry season")
    tab.click("Finish it")
    expect tab.has_text(css("dialog"), "has to be stopped first: “Rainfall”.")
    tab.click("Not yet")

    tab.click("Series")
    tab.click("Stop Rainfall")
    tab.click("Cancel")
    expect first_series(admin).days_left == 2
    tab.click("Stop Rainfall")
    tab.click("Stop it")
    expect tab.texts(css(".series > .row")) == ["Rainfall Stopped"]
    expect tab.texts(css(".series dd"))[..2] == ["None", "0 of 2"]
    expect tab.is_visible("Stopped by lee, Mar 1, 2027, 12:03 PM")

    finish_first(admin)
    expect becomes_true(5s, () => tab.count(css(".series")) == 0)
    tab.type("Season", "1")
    expect tab.is_visible("Stopped")
  })
}

test "a lead starts a series from a template, with its first and last days previewed"
    with scenarios, test_tabs {
  play(() => {
    tab = open_blank_tab()
    tab.set_time_zone("America/New_York")
    tab.visit("/")
    sign_in_by_form(tab, "admin", "a-password")
    tab.click("Start a series")
    expect not tab.screen().lower_ascii().contains("tomorrow")
    tab.click("Strongest gust at the airport")
    tab.type("First deadline", "2027-03-01T19:00")
    tab.type("Date that the first question is about", "2027-03-02")
    tab.type("Days that it runs", "20")
    tab.type("Days ahead that each opens", "3")

    // The clocks there go forward on March 14.
    expect tab.texts(css(".preview > div")) == [
      "First question For Mar 2, 2027 Opens at once Closes Mar 1, 7:00 PM (00:00 UTC)",
      "Last question For Mar 21, 2027 Opens Mar 17, 8:00 PM Closes Mar 20, 8:00 PM (00:00 UTC)",
    ]
    tab.click("Start the series")
    expect tab.texts(css(".series h2")) == ["Strongest gust at the airport"]
    expect first_series(signed_in("admin")).plan
      == plan_for("Strongest gust at the airport", march(2), 20, 3)
    expect joined("bo").open_tab("/series/new").count(css("form")) == 0
  })
}

test "each mistake in a series' schedule is explained at its field" with scenarios, test_tabs {
  play(() => {
    admin = signed_in("admin")
    tab = admin.open_tab("/series/new")
    tab.click("Lowest pressure")
    tab.type("Date that the first question is about", "2027-03-02")
    for (days, ahead, deadline, reason) in [
      ("1", "3", "2027-03-02T00:00", "Choose from 2 to 366 days."),
      ("367", "3", "2027-03-02T00:00", "Choose from 2 to 366 days."),
      ("5", "0", "2027-03-02T00:00", "Choose from 1 to 7 days."),
      ("5", "8", "2027-03-02T00:00", "Choose from 1 to 7 days."),
      ("5", "3", "2027-03-01T09:59", "The first deadline has to be at least an hour away."),
    ] {
      tab.type("Days that it runs", days)
      tab.type("Days ahead that each opens", ahead)
      tab.type("First deadline", deadline)
      tab.click("Start the series")
      expect tab.texts(css(".field .field-error")) == [reason]
    }

    expect admin.send(Server.series_list.all(none)).series.is_empty()
  })
}

test "a template asks before it replaces a lead's words, and not before it replaces another"
    with scenarios, test_tabs {
  play(() => {
    tab = gust_series().0.open_tab("/series/new")
    tab.type("Question", "Gust at the pier")
    tab.click("Lowest pressure")
    expect tab.is_visible("Replace what you've written?")
    tab.click("Cancel")
    expect tab.value("Question") == "Gust at the pier"
    tab.click("Lowest pressure")
    tab.click("Replace it")
    expect ["Question", "Unit", "Lowest figure", "Highest figure"].map(it => tab.value(it))
      == ["Lowest pressure", "hPa", "960", "1040"]
    tab.click("Highest temperature")
    expect tab.value("Question") == "Highest temperature" and tab.count(css("dialog")) == 0
  })
}
