import test_tabs { css }
import server/scenarios { wait }
import ../share/figures { Amount }
import ../share/terms { Terms }
import ./helpers/accounts { id_of, joined, signed_in }
import ./helpers/answering { answer }
import ./helpers/contests { gust_series, short_season }
import ./helpers/days { march, wait_until }
import ./helpers/leading { finish_first, post_gust, score }
import ./helpers/looking { places }
import ./main { play }
import ./posting { Posting }

test "a record has each scored question, and nothing of an open one" with scenarios, test_tabs {
  play(() => {
    (lead, players) = short_season()
    answer(players[1], post_gust(lead), 77, 88)
    tab = players[0].open_tab("/standings")
    tab.click("bo")
    expect tab.texts(css(".stats > div")) == [
      "Rank 1 of 3",
      "Total 45 Width 10, misses 35, skips 0",
      "Readings inside 1 of 3 Aim for 80%",
      "Misses 2 1 too low, 1 too high",
    ]
    expect tab.texts(css("tbody tr")) == [
      "Strongest gust Mar 1 43.5 to 48.5 kt 50 kt 20",
      "Strongest gust Mar 1 21 to 23 kt 21 kt 2",
      "Strongest gust Mar 1 42 to 45 kt 40 kt 23",
    ]

    // Ann's range reached 10 kt from the last reading, so that row's track runs from 38 to 62.
    (track, bar) = (tab.bounding_boxes(css(".track"))[0], tab.bounding_boxes(css(".bar"))[0])
    ends =
      [bar.x, bar.x + bar.width].map(x => (38.0 + 24.0 * (x - track.x) / track.width).to_fixed(1))
    expect ends == ["43.5", "48.5"]
  })
}

test "a finished season keeps its records, with their skips" with scenarios, test_tabs {
  play(() => {
    (lead, _) = short_season()
    finish_first(lead)
    tab = joined("di").open_tab("/standings?season=1")
    tab.click("ann")
    expect tab.is_visible("1 too low, 0 too high")
    tab.back()
    tab.click("cy")
    expect tab.is_visible("Dry season") and tab.is_visible("1 of 1")
    expect tab.texts(css("tbody .badge")) == ["Skipped", "Skipped"]
    expect tab.texts(css("tbody strong")) == ["20", "21", "23"]
    expect lead.send(Server.records.of_player(id_of(lead, "di"), 1)) fails e
      and e.kind is :not_found
  })
}

test "the aim and the advice go by the questions that were answered" with scenarios, test_tabs {
  play(() => {
    (lead, ann) = (signed_in("admin"), joined("ann"))
    for multiple in [4, 10, 10, 20, 20] { answer(ann, post_gust(lead, multiple: multiple), 30, 40) }
    _ = post_gust(lead, multiple: 100)
    wait(61m)
    for i, reading in [35, 45, 45, 25, 25, 35] { score(lead, i + 1, Amount.units(100 * reading)) }

    // That's the mean of 50, 80, 80, 90 and 90.
    tab = ann.open_tab("/standings/{id_of(lead, "ann")}")
    expect tab.is_visible("Aim for 78%")
    expect tab.is_visible("These ranges miss often, so wider ones may cost less.")
  })
}

test "figures below zero are entered, charged and recorded like any others"
    with scenarios, test_tabs {
  play(() => {
    (admin, ann, bo, _) = gust_series()
    terms = Terms { title: "Lowest temperature", unit: "°C", lowest: -10, highest: 10, multiple: 2 }
    expect admin.send(Server.posting.post(Posting { terms, deadline: march(2) })) == 4
    (ahead, own) = (ann.open_tab("/answer"), bo.open_tab("/questions/4"))
    ahead.type("Low (°C), question 4", "-3.5")
    ahead.type("High (°C), question 4", "-0.25")
    ahead.click("Save my ranges")
    own.type("Low (°C)", "-4")
    own.type("High (°C)", "1")
    own.click("Seal my range")
    for tab in [ahead, own] { tab.close() }
    wait_until(march(2) + 1h)
    score(admin, 4, -4)

    tab = ann.open_tab("/questions/4")
    expect tab.is_visible("It was 0.5 °C below your range, so you pay 4.25.")
    tab.visit("/standings/{id_of(admin, "Ann")}")
    expect tab.is_visible("Width 3.25, misses 1, skips 0")
    expect tab.is_visible("0 too low, 1 too high")
    expect places(ann) == ["1 Ann 4.25", "2 Bo 5", "2 Cy 5"]
  })
}
