import test_tabs { css, open_blank_tab }
import server/scenarios { TestClient, anonymous, kill, start }
import ./account { joined, sign_in_by_form, signed_in }
import ./main { play }
import ./questions

pub const gust_terms = Terms { title: "Strongest gust", unit: "kt", lowest: 0, highest: 120 }

// Posts a question that closes in an hour and charges ten times a miss, and returns its number.
pub fn post_gust(lead: TestClient) -> Int {
  lead.send(Server.posting.post(Posting { terms: gust_terms, deadline: Clock.now() + 1h }))
}

test "only a lead posts a question, and only those who are signed in see it" with scenarios {
  play(() => {
    ann = joined("ann")
    expect post_gust(ann) fails e and e.kind is :forbidden
    expect post_gust(signed_in("admin")) == 1
    expect ann.send(Server.questions.list()).size == 1
    expect anonymous().send(Server.questions.list()) fails e and e.kind is :signed_out
  })
}

test "a question is posted once, even if it's sent again after a restart" with scenarios {
  play(() => {
    same_call = signed_in("admin").with_header("idempotency-key", "k1")
    posting = Server.posting.post(Posting { terms: gust_terms, deadline: Clock.now() + 1h })
    expect same_call.send(posting) == 1
    kill()
    start([])
    expect same_call.send(posting) == 1
    expect post_gust(signed_in("admin")) == 2
  })
}

test "a lead is told of each mistake in the form, and then posts" with scenarios, test_tabs {
  play(() => {
    tab = open_blank_tab()
    tab.set_time_zone("Australia/Darwin")
    tab.visit("/")
    sign_in_by_form(tab, "admin", "a-password")
    tab.click("Post a question")
    tab.type("Question", "Strongest gust")
    tab.type("Unit", "kt")
    tab.type("Lowest figure", "150")
    tab.type("Highest figure", "120")
    tab.type(css("[type=datetime-local]"), "2027-03-01T18:00")
    tab.click("Post")
    expect tab.has_text(css("form"), "The lowest figure has to be below the highest.")

    // It's already 18:30 in Darwin.
    tab.type("Lowest figure", "0")
    tab.click("Post")
    expect tab.is_visible("That time has already passed.")

    tab.type(css("[type=datetime-local]"), "2072-03-01T21:30")
    tab.click("Post")
    expect tab.is_visible("That's over a year away. Check the date.")

    tab.type(css("[type=datetime-local]"), "2027-03-01T21:30")
    tab.click("Post")
    expect tab.has_text(css("main"), "Strongest gust")
    expect tab.has_text(css("main"), "Mar 1, 9:30 PM (12:00 UTC)")
  })
}
