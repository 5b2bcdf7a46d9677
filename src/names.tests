import calls { Edit }
import tasks
import test_tabs { css, open_tab }
import server/scenarios { TestClient, anonymous, checkpoint, start, wait }
import ../share/figures { Amount }
import ../share/joining
import ./account
import ./helpers/accounts { id_of, invited, joined, mailed_code, post_join, rename, signed_in }
import ./helpers/answering { answer }
import ./helpers/contests { gust_series, two_rounds }
import ./helpers/days { march, wait_until }
import ./helpers/leading { call_off, finish_first, score }
import ./helpers/looking { places }
import ./main { play }
import ./people
import ./reset
import ./series

const taken = "That name is taken. Choose another."

fn invite(lead: TestClient, name: UserName, address: Str) {
  lead.send(Server.people.invite(name, "{address}@example.com", :forecaster))
}

fn all_names(lead: TestClient) -> List<Text> {
  lead.send(Server.people.list()).map(person => person.name)
}

test "a finished season can't be made to list one name twice" with scenarios {
  play(() => {
    (admin, _, bo, _) = two_rounds()
    finish_first(admin)
    expect rename(bo, "Cy") fails e and e.message == taken
    expect places(admin, season: 1) == ["1 Ann 14", "2 Cy 25", "3 Bo 40"]

    // It goes on showing people's current names.
    rename(bo, "Bo Li")
    expect places(admin, season: 1) == ["1 Ann 14", "2 Cy 25", "3 Bo Li 40"]
  })
}

test "a name is taken while any account has it, however it's typed" with scenarios {
  play(() => {
    (admin, ann, bo, _) = two_rounds()
    invite(admin, "Eru Kai", "eru")
    admin.send(Server.people.set_disabled(id_of(admin, "Cy"), true))
    for name in [" ANN ", "cy", "eru   kai", "admin"] {
      expect rename(bo, name) fails e and e.message == taken
    }

    rename(bo, "BO")
    rename(ann, "Ann Lee")
    rename(bo, "Ann")
    admin.send(Server.people.set_disabled(id_of(admin, "Ann"), true))
    expect rename(bo, " ANN  LEE ") fails e and e.message == taken
  })
}

test "an invitation in a taken name is refused, and sends no mail" with scenarios {
  play(() => {
    (admin, _, since) = (signed_in("admin"), joined("Ann"), checkpoint())
    expect invite(admin, "ann", "new") fails e and e.message == taken
    wait(1m)
    expect since.outgoing_calls("MAIL").is_empty() and all_names(admin) == ["Admin", "Ann"]

    // Nor can one be sent again in such a name, which leaves the first link working.
    invite(admin, "Eru", "eru")
    code = mailed_code("eru", since)
    expect invite(admin, "ann", "eru") fails e and e.message == taken
    anonymous().send(Server.reset.set_password(code, "a-password"))
  })
}

test "an invitation can be sent again, and frees its name when it's withdrawn" with scenarios {
  play(() => {
    admin = signed_in("admin")
    for _ in 0..2 { invite(admin, "Eru", "eru") }
    expect invite(admin, "Eru", "other") fails e and e.message == taken
    admin.send(Server.people.withdraw(id_of(admin, "eru")))
    invite(admin, "Eru", "other")
    expect all_names(admin) == ["Admin", "Eru"]
    expect invite(admin, "Eru", "eru") fails e and e.message == taken
  })
}

test "a visitor without the mailed code can't tell that a name is taken" with scenarios {
  if not joining.anyone_may_join { return }
  play(() => {
    _ = joined("Ann")
    for code in [none, some("k7qm-2x9d-ht4b"), some("")] {
      (for_taken, for_free) =
        (post_join("Ann", code, mailbox: "eve"), post_join("Zed", code, mailbox: "eve"))
      expect (for_taken.status(), for_taken.body) == (for_free.status(), for_free.body)
    }
  })
}

test "someone whose name is taken chooses another, with the same code" with scenarios, test_tabs {
  if not joining.anyone_may_join { return }
  play(() => {
    (_, tab, since) = (joined("Ann"), open_tab("/"), checkpoint())
    tab.click("Create an account")
    tab.type("Email", "kim@example.com")
    tab.type("Name", "Ann")
    tab.type("Password", "a-password")
    tab.click("Join")
    expect tab.is_visible("We've emailed you a code.") and not tab.has_text(css("form"), taken)
    tab.type("Code", mailed_code("kim", since))
    for name in ["Ann", "ann", "ANN", " Ann", "Admin", "admin"] {
      tab.type("Name", name)
      tab.click("Join")
      expect tab.has_text(css(".field:has([name=name])"), taken)
    }

    tab.type("Name", "Ann K")
    tab.click("Join")
    expect tab.is_visible("All quiet") and since.outgoing_calls("MAIL").size == 1
    expect signed_in("kim").send(Server.account.my_name()) == "Ann K"
  })
}

test "the forms for renaming and inviting say that a name is taken" with scenarios, test_tabs {
  play(() => {
    (_, tab) = (joined("Ann"), signed_in("admin").open_tab("/account"))
    tab.type("Name", "ann")
    tab.click("Change name")
    expect tab.is_visible("Name: {taken}") and tab.value("Name") == "ann"
    tab.click("People")
    tab.type("Their name", "ann")
    tab.type("Their email", "new@example.com")
    tab.click("Invite")
    expect tab.has_text(css(".field:has([name=name])"), taken)
  })
}

test "of several who want one name at once, just one gets it" with scenarios {
  play(() => {
    (admin, (bo, _), (cy, _)) = (signed_in("admin"), invited("bo"), invited("cy"))
    simulate(only: [], () => {
      replies = tasks.map_index(3, i => match i {
        0 => bo.post_call(Server.account.rename(Edit<UserName>.of("bo", "Fetu")))
        1 => cy.post_call(Server.account.rename(Edit<UserName>.of("cy", "Fetu")))
        else => admin.post_call(Server.people.invite("Fetu", "fetu@example.com", :forecaster))
      })

      expect replies.count(reply => reply.contains(taken)) == 2
      expect all_names(admin).count(name => name == "Fetu") == 1
    })
  })
}

test "the longest names are compared too" with scenarios {
  play(() => {
    // Each of these grows when it's made into a key.
    name = each("\u{1d160}", "\u{390}", "\u{fb2c}").repeat(100)
    rename(joined("ann"), name)
    expect rename(joined("bo"), name) fails e and e.message == taken
  })
}

test "a start adds a new admin, even if the name Admin is taken" with scenarios {
  play(() => {
    rename(joined("ann"), "admin 2")
    start(["ADMIN_EMAIL=second@example.com"])
    expect all_names(signed_in("second")) == ["Admin", "admin 2", "Admin 3"]
  })
}

// test/drawn_names.py measures where a browser draws these.
test "a name that forces a direction is saved as it was typed, and drawn without that"
    with scenarios, test_tabs {
  play(() => {
    (admin, ann, bo, cy) = gust_series()
    for (player, name, low, high) in [
      (ann, "Ann\u{202E}", 30, 44),
      (copy bo, "أحمد", 35, 55),
      (cy, "Cy\u{202E}", 12, 47),
    ] {
      rename(player, name)
      answer(player, 1, Amount.units(100 * low), Amount.units(100 * high), reasoning: "A squall")
    }

    admin.send(Server.series.stop(1))
    for number in 2..=3 { call_off(admin, number) }
    wait_until(march(2) + 1s)
    score(admin, 1, 40)
    expect places(bo) == ["1 Ann\u{202E} 14", "2 أحمد 20", "3 Cy\u{202E} 35"]
    finish_first(admin)

    tab = bo.open_tab("/questions/1")
    expect tab.texts(css(".list small"))
      == ["Ann, 30 to 44 kt", "Cy, 12 to 47 kt", "أحمد, 35 to 55 kt"]
    tab.visit("/standings?season=1")
    expect tab.is_visible("Ann won, with 14.")
  })
}
