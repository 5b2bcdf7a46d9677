import test_tabs { css, open_blank_tab }
import server/scenarios { anonymous, becomes_true, kill, start, wait }
import ./helpers/accounts { joined, sign_in_by_form, signed_in }
import ./helpers/answering { answer, first_range }
import ./helpers/leading { gust_terms, post_gust }
import ./helpers/looking { ranges_seen }
import ./home
import ./main { play }

test "only a lead posts a question, and only those who are signed in see it" with scenarios {
  play(() => {
    ann = joined("ann")
    expect post_gust(ann) fails e and e.kind is :forbidden
    expect post_gust(signed_in("admin")) == 1
    expect ann.send(Server.home.board()).under_way.size == 1
    expect anonymous().send(Server.home.board()) fails e and e.kind is :signed_out
  })
}

test "a question is posted once, even if it's sent again after a restart" with scenarios {
  play(() => {
    same_call = signed_in("admin").with_header("idempotency-key", "k1")
    posting = Server.posting.post(Posting { terms: gust_terms, deadline: Clock.now() + 1h })
    expect same_call.send(posting) == 1
    kill()
    start([])
    expect same_call.send(posting) == 1
    expect post_gust(signed_in("admin")) == 2
  })
}

test "a range that was meant for other terms is refused" with scenarios {
  play(() => {
    (lead, ann) = (signed_in("admin"), joined("ann"))
    number = post_gust(lead)
    leading.revise(lead, number, posted => {
      posted.terms.unit = "km/h"
      posted.deadline -= 30m
    })

    expect ann.send(first_range(number, 30, 40)) fails e and e.message.contains("has edited this")
  })
}

test "once it's answered, a question can only be postponed, and only while it's open"
    with scenarios {
  play(() => {
    (lead, ann) = (signed_in("admin"), joined("ann"))
    answer(ann, post_gust(lead), 30, 40)
    expect leading.revise(lead, 1, posted => {
      posted.terms.multiple = 20
      posted.deadline += 1h
    }) fails e and e.message == "Someone has answered, so only the deadline can change."

    expect leading.revise(lead, 1, posted => posted.deadline -= 30m) fails e
      and e.message.contains("can only be later")
    expect leading.revise(ann, 1, posted => posted.deadline += 1h) fails e and e.kind is :forbidden

    leading.revise(lead, 1, posted => posted.deadline += 1h)
    saved = lead.send(Server.posting.to_revise(1)).posting
    wait(90m)
    expect ranges_seen(lead, 1) == ["hidden"]
    wait(31m)
    reopened = Posting { ..saved, deadline: Clock.now() + 1h }
    expect lead.send(Server.posting.revise(1, Edit.of(saved, reopened))) fails e
      and e.message == "This question has closed, so it can't be edited."
  })
}

// ## Through the page

test "a lead is told of each mistake in the form, and then posts" with scenarios, test_tabs {
  play(() => {
    tab = open_blank_tab()
    tab.set_time_zone("Australia/Darwin")
    tab.visit("/")
    sign_in_by_form(tab, "admin", "a-password")
    tab.click("Post a question")
    tab.type("Question", "Strongest gust")
    tab.type("Unit", "kt")
    tab.type("Lowest figure", "150")
    tab.type("Highest figure", "120")
    tab.type("Deadline", "2027-03-01T18:00")
    tab.click("Post")
    expect tab.has_text(css("form"), "The lowest figure has to be below the highest.")

    // It's already 18:30 in Darwin.
    tab.type("Lowest figure", "0")
    tab.click("Post")
    expect tab.is_visible("That time has already passed.")

    tab.type("Deadline", "2072-03-01T21:30")
    tab.click("Post")
    expect tab.is_visible("That's over a year away. Check the date.")

    tab.type("Deadline", "2027-03-01T21:30")
    tab.click("Post")
    expect tab.has_text(css("main"), "Strongest gust")
    expect tab.has_text(css("main"), "Mar 1, 9:30 PM (12:00 UTC)")
  })
}

test "a lead posts from a template in two clicks, and then edits it" with scenarios, test_tabs {
  play(() => {
    tab = signed_in("admin").open_tab("/post")
    tab.click("Tomorrow's lowest pressure")
    tab.click("Post")
    expect tab.texts(css(".facts dd"))
      == ["Mar 2, 12:00 AM (00:00 UTC)", "Width + 10 × miss", "960 to 1040 hPa"]

    tab.click("Edit")
    tab.type("Multiple for a miss", "4")
    expect tab.is_visible("This rewards ranges that hold the reading 50% of the time.")
    tab.click("Save")
    expect tab.is_visible("Width + 4 × miss")
    expect joined("ann").open_tab("/post").count(css("form")) == 0
  })
}

test "a lead asks a recent question again, on its latest terms" with scenarios, test_tabs {
  play(() => {
    lead = signed_in("admin")
    _ = post_gust(lead)
    for terms in [
      Terms { ..gust_terms, multiple: 20 },
      Terms { ..gust_terms, title: "Mean wind" },
    ] {
      _ = lead.send(Server.posting.post(Posting { terms, deadline: Clock.now() + 1h }))
    }

    tab = lead.open_tab("/post")
    expect tab.texts(css("[aria-label='Ask again'] li")) == ["Mean wind", "Strongest gust"]
    tab.click("Strongest gust")
    tab.click("Post")
    expect tab.is_visible("Question 4") and tab.is_visible("Width + 20 × miss")
  })
}

test "a lead who is editing when the first answer comes can still postpone"
    with scenarios, test_tabs {
  play(() => {
    (lead, ann) = (signed_in("admin"), joined("ann"))
    tab = lead.open_tab("/questions/{post_gust(lead)}/edit")
    tab.type("Unit", "km/h")
    answer(ann, 1, 30, 40)
    expect becomes_true(5s, () => tab.is_disabled("Unit"))
    tab.type("Deadline", "2027-03-01T15:00")
    tab.click("Save")
    expect tab.texts(css(".facts dd"))
      == ["Mar 1, 3:00 PM (15:00 UTC)", "Width + 10 × miss", "0 to 120 kt"]
  })
}

test "a template doesn't wipe out what a lead has written" with scenarios, test_tabs {
  play(() => {
    tab = signed_in("admin").open_tab("/post")
    tab.type("How it will be measured", "By the barometer at the pier")
    tab.click("Tomorrow's lowest pressure")
    tab.click("Cancel")
    expect tab.value("How it will be measured") == "By the barometer at the pier"
    tab.click("Tomorrow's lowest pressure")
    tab.click("Replace it")
    expect tab.value("Unit") == "hPa" and tab.value("How it will be measured") == ""
  })
}

test "whatever else fills in the form, a lead's own words are still on the screen"
    with scenarios, test_tabs {
  play(() => {
    (lead, ann) = (signed_in("admin"), joined("ann"))
    number = post_gust(lead)
    filler = each("Tomorrow's lowest pressure", "Strongest gust", "the first answer")
    is_editing = filler == "the first answer"
    tab = lead.open_tab(if is_editing { "/questions/1/edit" } else { "/post" })
    tab.type(each("Question", "How it will be measured"), "The mast at the pier")
    if is_editing { answer(ann, number, 30, 40) } else { tab.click(filler) }
    wait(3s)
    if tab.count(css("dialog")) > 0 { tab.press("escape") }
    expect tab.screen().contains("The mast at the pier")
  })
}

test "one template replaces another without asking" with scenarios, test_tabs {
  play(() => {
    tab = signed_in("admin").open_tab("/post")
    tab.click("Tomorrow's lowest pressure")
    tab.click("Tomorrow's highest temperature")
    expect tab.value("Unit") == "°C" and tab.count(css("dialog")) == 0
  })
}
