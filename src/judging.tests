// Who may record a reading, call a question off or finish a season.
import calls { Seen }
import test_tabs { css }
import server/scenarios { wait }
import ./helpers/accounts { id_of, joined }
import ./helpers/contests { two_rounds }
import ./helpers/leading { call_off, finish_first, post_gust, score }
import ./helpers/looking { places }
import ./main { play }
import ./people
import ./questions
import ./roles { Role }
import ./seasons
import ./standings

const refusal = "You're in this season's standings, so another lead has to do that."

test "a player who is made a lead can't call off the question that they skipped" with scenarios {
  play(() => {
    (admin, _, _, cy) = two_rounds()
    admin.send(Server.people.set_role(id_of(admin, "Cy"), :lead))
    expect call_off(cy, 2) fails e and e.kind is :forbidden
    expect places(admin) == ["1 Ann 14", "2 Cy 25", "3 Bo 40"]
  })
}

test "nobody in the standings decides anything, even as an admin" with scenarios {
  play(() => {
    (admin, _, _, cy) = two_rounds()
    admin.send(Server.people.set_role(id_of(admin, "Cy"), each(Role.lead, :admin)))
    expect call_off(cy, 2) fails e and e.message == refusal
    expect score(cy, 2, 30) fails e and e.message == refusal
    expect finish_first(cy) fails e and e.message == refusal

    third = post_gust(cy)
    expect call_off(cy, third) fails e and e.message == refusal
    wait(61m)
    expect score(cy, third, 30) fails e and e.message == refusal
    expect places(admin) == ["1 Ann 14", "2 Cy 25", "3 Bo 40"]
  })
}

test "a lead who has left the standings may decide" with scenarios {
  play(() => {
    ((admin, _, _, _), dee) = (two_rounds(), joined("Dee"))
    admin.send(Server.people.set_role(id_of(admin, "Dee"), :lead))
    score(dee, 2, 30)
    expect places(admin) == ["1 Bo 40", "2 Cy 69", "3 Ann 74"]
  })
}

test "a promoted player decides from the next season on" with scenarios {
  play(() => {
    (admin, _, _, cy) = two_rounds()
    admin.send(Server.people.set_role(id_of(admin, "Cy"), :lead))
    finish_first(admin)
    expect places(cy, season: 1) == ["1 Ann 14", "2 Cy 25", "3 Bo 40"]
    expect not cy.send(Server.questions.one(2)).card.must_stand_aside

    third = post_gust(cy)
    wait(61m)
    score(cy, third, 30)
    shown = cy.send(Server.standings.table(none)).scores
    cy.send(Server.seasons.finish(Seen.of(shown), "Wet season"))
    expect cy.send(Server.seasons.list()).size == 3
  })
}

test "a lead in the standings is told why each control is gone" with scenarios, test_tabs {
  play(() => {
    (admin, ann, _, cy) = two_rounds()
    admin.send(Server.people.set_role(id_of(admin, "Cy"), :lead))
    _ = post_gust(cy)
    wait(61m)
    call_off(admin, post_gust(cy))
    _ = post_gust(cy)

    (tab, others) = (cy.open_tab("/"), [admin.open_tab("/"), ann.open_tab("/")])
    expect tab.texts(css(".question-card > span"))
      == ["Open", "You're in the standings, so another lead has to record it."]

    screens = [
      ("/questions/2", "correct this question's reading or call it off"),
      ("/questions/3", "record this question's reading or call it off"),
      ("/questions/5", "record this question's reading or call it off"),
      ("/standings", "finish it"),
    ]
    for (address, job) in screens {
      tab.visit(address)
      expect tab.texts(css(".stand-aside"))
        == ["You're in this season's standings, so another lead has to {job}."]
      for control in [
        "Call off",
        "Record the reading",
        "Correct the reading",
        "Finish the season",
      ] {
        expect not tab.is_visible(control)
      }

      for other in others {
        other.visit(address)
        expect other.count(css(".stand-aside")) == 0
      }
    }

    tab.visit("/questions/4")
    expect tab.count(css(".stand-aside")) == 0
  })
}

test "a lead in the standings still edits questions and manages people" with scenarios, test_tabs {
  play(() => {
    (admin, _, _, cy) = two_rounds()
    admin.send(Server.people.set_role(id_of(admin, "Cy"), :lead))
    tab = cy.open_tab("/questions/{post_gust(cy)}")
    tab.click("Edit")
    tab.type("Question", "Mean wind")
    tab.click("Save")
    expect admin.send(Server.questions.one(3)).card.terms.title == "Mean wind"

    cy.send(Server.people.invite("Dee", "Dee@example.com", :forecaster))
    cy.send(Server.people.set_disabled(id_of(cy, "Dee"), true))
  })
}
