import test_tabs { css, open_tab }
import server/scenarios { becomes_true, wait }
import ../share/terms { Terms }
import ./helpers/accounts { joined, signed_in }
import ./helpers/answering { answer }
import ./helpers/contests { gust_series, play_round, short_season, two_rounds }
import ./helpers/days { march, wait_until }
import ./helpers/leading { call_off, gust_terms, post_gust, revise, score }
import ./main { play }
import ./posting { Posting }

test "an empty contest says what comes next, and a new question appears" with scenarios, test_tabs {
  play(() => {
    tab = joined("ann").open_tab("/")
    expect tab.is_visible("All quiet") and not tab.is_visible("Post a question")
    _ = post_gust(signed_in("admin"))
    expect becomes_true(5s, () => tab.is_visible("Enter your range"))
    tab.click("Strongest gust")
    expect tab.is_visible("Seal my range")
  })
}

test "the first screen tells each person what's waiting for them" with scenarios, test_tabs {
  play(() => {
    (lead, ann, _) = (signed_in("admin"), joined("ann"), joined("bo"))
    for (title, closes_in) in [("Closed", 1m), ("Later", 5h), ("Sooner", 2h), ("Called off", 3h)] {
      posting = Posting { terms: Terms { ..gust_terms, title }, deadline: Clock.now() + closes_in }

      _ = lead.send(Server.posting.post(posting))
    }

    answer(ann, 2, 30, 40)
    call_off(lead, 4)
    wait(11m + 30s)
    expect ann.open_tab("/").texts(css(".question-card")) == [
      "Question 3 · Mar 1, 2027 Sooner Closes in 1 hour · 0 of 2 answered Enter your range",
      "Question 2 · Mar 1, 2027 Later Closes in 4 hours · 1 of 2 answered 30 to 40 kt",
      "Question 1 · Mar 1, 2027 Closed Closed 10 minutes ago · 0 of 2 answered Waiting for the reading",
    ]
    expect lead.open_tab("/").texts(css(".question-card > span"))
      == ["Open", "Open", "Record the reading"]
  })
}

test "the first screen has the latest result, and who is ahead" with scenarios, test_tabs {
  play(() => {
    (_, players) = short_season()
    tab = players[0].open_tab("/")
    expect tab.is_visible("It was inside your range, so you pay 20.")
    expect tab.texts(css(".reading-flag")) == ["50 kt"]
    expect tab.texts(css(".leaders li")) == ["1 bo 45", "2 ann (you) 64", "2 cy 64"]
  })
}

test "the first screen tells repeats of a title apart, by number and date"
    with scenarios, test_tabs {
  play(() => {
    (admin, ann, _, _) = two_rounds()
    for closes_in in [24h, 48h] {
      posting = Posting { terms: gust_terms, deadline: Clock.now() + closes_in }
      _ = admin.send(Server.posting.post(posting))
    }

    wait(25h)
    tab = ann.open_tab("/")
    expect tab.texts(css("main h2 a")) == List.filled(3, Text("Strongest gust"))
    expect tab.texts(css("main .eyebrow")) == [
      "Question 4 · Mar 3, 2027",
      "Question 3 · Mar 2, 2027",
      "Latest result · Question 2 · Mar 1, 2027",
    ]
  })
}

test "someone who isn't in the first five still sees their place" with scenarios, test_tabs {
  play(() => {
    players = ["a", "b", "c", "d", "e", "f", "g"].map(name => joined(name))
    play_round(
      signed_in("admin"),
      players,
      [(0, 1), (0, 2), (0, 3), (0, 4), (0, 5), (0, 6), (0, 7)],
      0,
    )
    expect players[6].open_tab("/").texts(css(".leaders li"))
      == ["1 a 1", "2 b 2", "3 c 3", "4 d 4", "5 e 5", "7 g (you) 7"]
  })
}

test "a series' open questions share a card, which counts those that are left to answer"
    with scenarios, test_tabs {
  play(() => {
    (lead, ann, bo, _) = gust_series()
    wait_until(march(2) + 30m)
    _ = post_gust(lead)
    revise(lead, 4, posted => posted.terms.title = "Gust at the pier")
    answer(ann, 3, 30, 40)
    answer(bo, 2, 1, 2)
    tab = ann.open_tab("/")
    expect tab.texts(css(".question-cards h2"))
      == ["Strongest gust", "Strongest gust", "Strongest gust (for Mar 2, 2027)"]
    expect tab.texts(css(".question-cards > :nth-child(2) > .row"))
      == ["Strongest gust 2 to answer"]
    expect tab.texts(css(".series-card li")) == [
      "For Mar 3 Q2 · Closes Mar 3, 12:00 AM Not yet",
      "For Mar 4 Q3 · Closes Mar 4, 12:00 AM 30 to 40 kt",
      "Gust at the pier (for Mar 5, 2027) Q4 · Closes Mar 5, 12:00 AM Not yet",
    ]

    office = lead.open_tab("/")
    expect office.texts(css(".series-card > .row")) == ["Strongest gust"]
    expect office.texts(css(".series-card li > :last-child"))
      == ["1 of 3 answered", "1 of 3 answered", "0 of 3 answered"]
    tab.click("For Mar 3")
    expect tab.address() == "/questions/2"
  })
}

test "the latest result and the rank chart go by when each question was first scored"
    with scenarios, test_tabs {
  play(() => {
    (admin, ann, _, _) = gust_series()
    answer(ann, 1, 30, 40)
    answer(ann, 2, 28, 36)
    wait_until(march(3) + 1h)
    score(admin, 2, 30)
    wait(1m)
    score(admin, 1, 35)
    tab = ann.open_tab("/")
    expect tab.is_visible("Latest result · Question 1 · Deadline Mar 2, 2027")

    wait(1m)
    score(admin, 2, 31)
    tab.reload()
    expect tab.is_visible("Latest result · Question 1 · Deadline Mar 2, 2027")
    tab.click("Standings")
    expect tab.texts(css(".race .axis span")) == ["Q2", "Q1"]

    call_off(admin, 1)
    tab.visit("/")
    expect tab.is_visible("Latest result · Question 2 · Deadline Mar 3, 2027")
    expect tab.texts(css(".reading-flag")) == ["31 kt"]
    expect tab.is_visible("It was inside your range, so you pay 8.")
  })
}
