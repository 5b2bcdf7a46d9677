import test_tabs { css }
import server/scenarios { wait }
import ./helpers/accounts { id_of, invited, joined, signed_in }
import ./helpers/contests { play_round, short_season }
import ./helpers/leading { call_off, finish_first, post_gust, score }
import ./helpers/looking { places }
import ./main { play }
import ./people
import ./questions

test "a season is finished once, by a lead, when all of its questions are settled" with scenarios {
  play(() => {
    (lead, ann) = (signed_in("admin"), joined("ann"))
    expect finish_first(lead) fails e and e.message.contains("Nothing has been scored")
    play_round(lead, [ann], [(30, 40)], 35)
    pending = post_gust(lead)
    expect finish_first(lead) fails e and e.message.contains("Question 2 has no reading yet")
    wait(61m)
    expect finish_first(lead) fails e and e.message.contains("Question 2 has no reading yet")
    call_off(lead, pending)
    expect finish_first(ann) fails e and e.kind is :forbidden
    finish_first(lead)
    expect finish_first(lead) fails e and e.message == "That season has already been finished."
  })
}

test "a finished season never changes, and the next begins from 0" with scenarios {
  play(() => {
    (lead, players) = short_season()
    lead.send(Server.people.set_disabled(id_of(lead, "cy"), true))
    finish_first(lead)
    expect places(lead) == ["1 ann 0", "1 bo 0"]

    _ = joined("di")
    play_round(lead, players, [(30, 40), (0, 50)], 35)
    expect score(lead, 1, 99) fails e and e.message.contains("season is finished")
    expect call_off(lead, 1) fails e and e.message.contains("season is finished")
    expect not lead.send(Server.questions.one(1)).card.may_judge
    expect places(lead) == ["1 ann 10", "2 bo 50", "2 di 50"]
    expect places(lead, season: 1) == ["1 bo 45", "2 ann 64", "2 cy 64"]
    expect places(lead, season: 3) fails e and e.kind is :not_found
  })
}

test "a finished season still names someone whose invitation is then withdrawn" with scenarios {
  play(() => {
    (lead, _) = short_season()
    lead.send(Server.people.invite("di", "di@example.com", :forecaster))
    finish_first(lead)
    lead.send(Server.people.withdraw(id_of(lead, "di")))
    expect places(lead, season: 1).last() == "4 di 77"
    expect places(lead) == ["1 ann 0", "1 bo 0", "1 cy 0"]
  })
}

test "a lead finishes a season, and its winner can be looked up" with scenarios, test_tabs {
  play(() => {
    (lead, players) = short_season()
    office = lead.open_tab("/standings")
    office.click("Finish the season")
    office.type("A name to remember it by", "Dry season")
    office.click("Finish it")
    expect office.is_visible("bo won, with 45.") and not office.is_visible("Finish the season")

    tab = players[0].open_tab("/standings")
    expect tab.is_visible("Everyone is on 0 until the first reading is recorded.")
    tab.type("Season", "1")
    expect tab.texts(css("tbody strong")) == ["45", "64", "64"]
  })
}

test "a lead who was shown one winner doesn't fix the season with another"
    with scenarios, test_tabs {
  play(() => {
    (lead, _) = short_season()
    office = lead.open_tab("/standings")
    office.click("Finish the season")
    office.type("A name to remember it by", "Dry season")

    // Bo was ahead, and now Ann is.
    call_off(invited("lee", :lead).0, 2)
    wait(3s)
    office.click("Finish it")
    expect lead.send(Server.seasons.list()).size == 1
    office.click("Finish it")
    expect office.is_visible("ann won, with 30.")
  })
}

test "a finished season shows who finished it, and when" with scenarios, test_tabs {
  play(() => {
    (_, players) = short_season()
    finish_first(invited("lee", :lead).0)
    tab = players[0].open_tab(each("/standings", "/results"))
    expect tab.count(css(".finished-by")) == 0
    tab.type("Season", "1")
    expect tab.texts(css(".finished-by")) == ["Finished by lee, Mar 1, 2027, 12:03 PM"]
  })
}
