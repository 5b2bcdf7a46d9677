import test_tabs { css }
import server/scenarios
import ./helpers/contests { gust_series }
import ./helpers/days { march, restart_at, wait_until }
import ./helpers/leading { call_off, gust_terms, plan_for, revise }
import ./main { play }
import ./posting { Posting }
import ./series
import ./series_days
import ./state { Signature }

test "a series lists just its own open questions, in order of number" with scenarios {
  play(() => {
    (admin, ann, _, _) = gust_series()
    _ = admin.send(Server.posting.post(Posting { terms: gust_terms, deadline: march(9) }))
    _ = admin.send(Server.series.start(plan_for("Strongest gust", march(8), 2, 7)))
    revise(admin, 3, posted => posted.deadline = march(20))
    call_off(admin, 2)
    wait_until(march(2) + 1s)
    listed = ann.send(Server.series_list.all(none)).series
    expect listed.map(it => it.open.map(open => Int(open.date.day))) == [[8, 9], [4, 5]]
    expect listed.map(it => it.open[0].number) == [5, 3]
  })
}

test "a question isn't listed as open from its deadline on, even before it has been closed" {
  var db = State {}
  plan = plan_for("Rainfall", march(2), 2, 1)
  var series = Series { season: 1, plan, started: Signature { lead_id: "lee", at: march(1) } }
  series_days.pass_due_days(edit db.questions, 1, edit series, march(1))
  expect open_questions(db, march(2) - 1ms).size == 1 and open_questions(db, march(2)).is_empty()
}

test "everyone sees a series' terms, who started it, and what's left or missed"
    with scenarios, test_tabs {
  play(() => {
    (admin, _, bo, _) = gust_series()
    _ = admin.send(Server.series.start(plan_for("Rainfall", march(4) + 6h, 30, 1)))
    restart_at(march(5) + 22h)
    tab = bo.open_tab("/")
    tab.click("Series")
    expect tab.texts(css(".series > .row")) == ["Rainfall Running", "Strongest gust Ended"]
    expect tab.texts(css("[aria-label=Rainfall] .facts > div")) == [
      "Next opening Mar 6, 6:00 AM (06:00 UTC)",
      "Days left to post 27 of 30",
      "Dates Mar 4, 2027 to Apr 2, 2027",
      "First deadline Mar 4, 6:00 AM (06:00 UTC)",
      "Each opens 1 day ahead",
      "Charge Width + 10 × miss",
      "Limits 0 to 120 kt",
    ]
    expect tab.texts(css(".series .alert"))
      == ["Missed, so nobody pays: Mar 4 and Mar 5", "Missed, so nobody pays: Mar 5"]
    expect tab.texts(css(".signatures"))[1] == "Started by Admin, Mar 1, 2027, 9:00 AM"
    expect tab.count(css("main button")) == 0
  })
}
