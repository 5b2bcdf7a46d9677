import test_tabs { css }
import server/scenarios { TestClient, wait }
import ../share/terms { Terms }
import ./helpers/accounts { signed_in }
import ./helpers/answering { answer }
import ./helpers/contests { gust_series, play_round, short_season }
import ./helpers/days { march, wait_until }
import ./helpers/leading { call_off, finish_first, gust_terms, post_gust, score }
import ./helpers/looking { places }
import ./main { play }
import ./posting { Posting }

test "the results list each settled question, newest first" with scenarios, test_tabs {
  play(() => {
    (lead, players) = short_season()
    play_round(lead, players, [], 12.5)
    call_off(lead, post_gust(lead))
    _ = post_gust(lead)
    tab = players[2].open_tab("/results")
    expect tab.texts(css("tbody tr")) == [
      "Strongest gust Mar 1, 2027 Called off",
      "Strongest gust Mar 1, 2027 12.5 kt 0",
      "Strongest gust Mar 1, 2027 50 kt ann and bo 20 20",
      "Strongest gust Mar 1, 2027 21 kt bo 2 21",
      "Strongest gust Mar 1, 2027 40 kt ann 10 23",
    ]
  })
}

test "a finished season's results can still be opened" with scenarios, test_tabs {
  play(() => {
    (lead, _) = short_season()
    finish_first(lead)
    tab = lead.open_tab("/results")
    expect tab.is_visible("Each question is listed here once its reading is in.")
    tab.type("Season", "1")
    expect tab.count(css("tbody tr")) == 3 and not tab.is_visible("Your cost")
    tab.click(css("tbody tr a[href='/questions/2']"))
    expect tab.is_visible("The reading was 21 kt") and not tab.is_visible("Correct the reading")
  })
}

test "a search for a name finds the questions that they did best on" with scenarios, test_tabs {
  play(() => {
    tab = short_season().0.open_tab("/results")
    tab.type("Search", "bo")
    wait(1s)
    expect tab.texts(css("tbody td:nth-child(3)")) == ["50 kt", "21 kt"]
  })
}

test "a search for what any cell says finds its row" with scenarios, test_tabs {
  play(() => {
    (lead, players) = short_season()
    play_round(lead, players, [], 1012.5)
    call_off(lead, post_gust(lead))
    tab = players[2].open_tab("/results")
    number = each(1..=5)
    row: Text = "tr:has(a[href='/questions/{number}'])"
    for said in tab.texts(css("{row} td")) {
      tab.type("Search", said)
      wait(1s)
      expect (said, tab.count(css(row))) == (said, 1)
    }
  })
}

// Returns the lead, who has called off 30 questions. `rainy` of them are about rain.
fn thirty_results(rainy: Int) -> TestClient {
  lead = signed_in("admin")
  for i in 0..30 {
    terms = Terms { ..gust_terms, title: if i < rainy { "Rain" } else { "Wind" } }
    call_off(lead, lead.send(Server.posting.post(Posting { terms, deadline: Clock.now() + 1h })))
  }

  lead
}

test "a search that fills more than a page keeps the buttons for paging" with scenarios, test_tabs {
  play(() => {
    tab = thirty_results(15).open_tab("/results")
    tab.type("Rows per page", "10")
    tab.type("Search", "Rain")
    wait(1s)
    expect tab.is_visible("Next page")
  })
}

test "paging reaches every row that a search finds" with scenarios, test_tabs {
  rainy = each(10, 11, 25, 26)
  play(() => {
    tab = thirty_results(rainy).open_tab("/results")
    tab.type("Rows per page", each("10", "25", "50"))
    tab.type("Search", "Rain")
    wait(1s)
    var reached = tab.count(css("tbody tr"))
    while tab.is_visible("Next page") and not tab.is_disabled("Next page") {
      tab.click("Next page")
      reached += tab.count(css("tbody tr"))
    }

    expect reached == rainy
  })
}

test "a skip that costs as little as the only answer isn't a best answer"
    with scenarios, test_tabs {
  play(() => {
    (admin, ann, bo, _) = gust_series()
    answer(ann, 1, 30, 40)
    wait_until(march(2) + 1h)
    score(admin, 1, 43)
    expect places(bo) == ["1 Ann 40", "1 Bo 40", "1 Cy 40"]
    tab = bo.open_tab("/questions/1")
    expect tab.texts(css(".who:has(.best) .name")) == ["Ann"]
    tab.click("Results")
    expect tab.texts(css("tbody td"))[2..] == ["43 kt", "Ann", "40", "40"]
  })
}
