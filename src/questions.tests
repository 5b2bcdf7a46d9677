import test_tabs { css, open_tab }
import server/scenarios { TestClient }
import ./helpers/accounts { id_of, joined, signed_in }
import ./helpers/answering { answer, withdrawing }
import ./helpers/contests { gust_series }
import ./helpers/leading { post_gust }
import ./main { play }
import ./people

test "a visitor gets a worked example, and nothing of the contest" with scenarios, test_tabs {
  play(() => {
    _ = post_gust(signed_in("admin"))
    tab = open_tab("/questions/1")
    expect tab.is_visible("Sign in") and not tab.is_visible("Question 1")
    expect tab.texts(css(".cost strong")) == ["8", "23", "34", "34"]
  })
}

// What the first screen says of question 1, and then what its own screen does.
fn turnouts(lead: TestClient) -> List<Text> {
  lead.open_tab("/").texts(css(".series-card li:first-child > :last-child"))
    + lead.open_tab("/questions/1").texts(css("aside h2"))
}

test "the first screen and a question's own count the same players and answers"
    with scenarios, test_tabs {
  play(() => {
    (admin, ann, bo, _) = gust_series()
    answer(ann, 1, 30, 40)
    answer(bo, 1, 35, 55)
    bo.send(withdrawing(1, 35, 55))
    _ = joined("Di")
    expect turnouts(admin) == ["1 of 4 answered", "1 of 4 answered"]
    for name in ["Di", "Ann"] {
      admin.send(Server.people.set_disabled(id_of(admin, name), true))
    }

    expect turnouts(admin) == ["1 of 3 answered", "1 of 3 answered"]
  })
}
