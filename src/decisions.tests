// Finishing a season, calling a question off and withdrawing a range can't be undone. Each test
// changes something from elsewhere while the person is being asked to confirm.
import calls { Edit }
import test_tabs { BrowserTab }
import server/scenarios { wait }
import ../share/terms { Terms }
import ./helpers/accounts { invited, joined, signed_in }
import ./helpers/answering { answer }
import ./helpers/contests { play_round, short_season }
import ./helpers/leading { call_off, gust_terms, post_gust, score }
import ./helpers/looking { places, ranges_seen }
import ./main { play }
import ./posting { Posting }
import ./questions
import ./seasons

// Whether the first press of `button` goes through. It comes before or after the page has heard of
// the change.
fn goes_through(tab: BrowserTab, button: Str, is_done: fn() -> Bool) -> Bool {
  wait(each(0s, 3s))
  tab.click(button)
  is_done()
}

test "a season is finished just if its standings are as the lead saw them"
    with scenarios, test_tabs {
  set_time_limit(5m)
  play(() => {
    ((lead, players), (other_lead, _)) = (short_season(), invited("lee", :lead))
    tab = lead.open_tab("/standings")
    tab.click("Finish the season")
    tab.type("A name to remember it by", "Dry season")
    shown = places(lead)
    match each(
      "corrects",
      "calls off",
      "scores another",
      "repeats a reading",
      "calls off another",
    ) {
      "corrects" => score(other_lead, 3, 45)
      "calls off" => call_off(other_lead, 2)
      "scores another" => play_round(other_lead, players, [(0, 1), (0, 99)], 0)
      "repeats a reading" => score(other_lead, 3, 50)
      else => call_off(other_lead, post_gust(other_lead))
    }

    is_as_shown = places(lead) == shown
    expect goes_through(tab, "Finish it", () => lead.send(Server.seasons.list()).size == 2)
      == is_as_shown
  })
}

test "a question is called off just if it's as the lead saw it" with scenarios, test_tabs {
  play(() => {
    (lead, (other_lead, _), ann) = (signed_in("admin"), invited("lee", :lead), joined("ann"))
    number = post_gust(lead)
    tab = lead.open_tab("/questions/{number}")
    tab.click("Call off")
    tab.type("Reason", "It's badly put")
    shown = other_lead.send(Server.posting.to_revise(number)).posting
    revised = each(
      shown,
      Posting { ..shown, deadline: shown.deadline + 1h },
      Posting { ..shown, terms: Terms { ..gust_terms, title: "Mean wind" } },
      Posting { ..shown, terms: Terms { ..gust_terms, detail: "At the airport" } },
      Posting { ..shown, terms: Terms { ..gust_terms, unit: "km/h" } },
      Posting { ..shown, terms: Terms { ..gust_terms, highest: 200 } },
      Posting { ..shown, terms: Terms { ..gust_terms, multiple: 20 } },
    )
    _ = other_lead.send(Server.posting.revise(number, Edit.of(shown, revised)))
    answer(ann, number, 30, 40)
    expect goes_through(tab, "Call it off", () => {
      lead.send(Server.questions.one(number)).card.stage is :called_off(_)
    }) == (revised == shown)
  })
}

test "an answer is withdrawn just if it's as its owner saw it" with scenarios, test_tabs {
  play(() => {
    (number, ann) = (post_gust(signed_in("admin")), joined("ann"))
    answer(ann, number, 30, 40, reasoning: "A squall line")
    tab = ann.open_tab("/questions/{number}")
    tab.click("Withdraw")
    (is_wider, reasoning) = (each(false, true), each("A squall line", "The 06Z run has it later"))
    answer(ann, number, 30, if is_wider { 50 } else { 40 }, reasoning: reasoning)
    expect goes_through(tab, "Withdraw it", () => ranges_seen(ann, number) == ["none"])
      == (not is_wider and reasoning == "A squall line")
  })
}
