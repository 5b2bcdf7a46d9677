import server/scenarios { kill, move_clock, wait }
import ./helpers/accounts { signed_in }
import ./helpers/contests { gust_series }
import ./helpers/days { march, restart_at, wait_until }
import ./helpers/leading { call_off, gust_terms, plan_for, revise }
import ./helpers/looking { days_posted, first_series }
import ./home
import ./main { play }
import ./questions
import ./series
import ./series_list { Summary }
import ./state { Signature }

test "a series posts what's due at once, and each other day as it opens" with scenarios {
  play(() => {
    (_, ann, _, _) = gust_series()
    expect ann.send(Server.home.board()).under_way.map(card => (card.number, card.deadline))
      == [(1, march(2)), (2, march(3)), (3, march(4))]
    expect first_series(ann).next_opening == march(2) and first_series(ann).days_left == 2

    wait_until(march(2) - 1s)
    expect days_posted(ann) == [2, 3, 4]
    wait(2s)
    expect days_posted(ann) == [2, 3, 4, 5]
    wait_until(march(3) - 1s)
    expect days_posted(ann) == [2, 3, 4, 5]
    wait(2s)
    last = ann.send(Server.questions.one(5))
    expect last.card.deadline == march(6) and last.card.terms == gust_terms

    wait_until(march(7))
    expect days_posted(ann) == [2, 3, 4, 5, 6]
    expect first_series(ann) is Summary { next_opening: none, days_left: 0, missed: [], .. }
  })
}

test "after downtime a series catches up, but misses a day with under an hour left" with scenarios {
  play(() => {
    (_, ann, _, _) = gust_series()
    (back_at, posted, missed): (Duration, List<Int>, List<Int>) =
      each((22h, [2, 3, 4, 6], [5]), (23h + 30m, [2, 3, 4], [5, 6]))
    wait_until(march(1) + 10h)
    for moment in [march(5) + back_at, march(5) + back_at + 5m, march(8)] {
      restart_at(moment)
      expect days_posted(ann) == posted
      expect first_series(ann).missed.map(date => Int(date.day)) == missed
      expect first_series(ann).days_left == 0
    }
  })
}

test "several series catch up earliest first" with scenarios {
  play(() => {
    admin = signed_in("admin")
    for first in [march(12), march(10) + 12h] {
      _ = admin.send(Server.series.start(plan_for("Rainfall", first, 3, 7)))
    }

    restart_at(march(9))
    expect admin.send(Server.home.board()).under_way.map(card => card.number) == [1, 2, 3, 4, 5, 6]
  })
}

test "a day with exactly an hour left is posted, and one with less is missed" {
  var db = State {}
  plan = plan_for("Rainfall", march(2), 2, 1)
  var series = Series { season: 1, plan, started: Signature { lead_id: "lee", at: march(1) } }
  pass_day(edit db.questions, 1, edit series, march(2) - 1h)
  pass_day(edit db.questions, 1, edit series, march(3) - 1h + 1ms)
  expect series.outcomes == [:posted(1), :missed] and db.questions.size() == 1
}

test "setting the clock back posts no day again" with scenarios {
  play(() => {
    (_, ann, _, _) = gust_series()
    wait_until(march(2) + 5m)
    kill()
    move_clock(-30m)
    scenarios.start([])
    wait(1h)
    expect days_posted(ann) == [2, 3, 4, 5]
  })
}

test "a day is posted once, even if the server crashes or its disk fails" with scenarios {
  play(() => {
    admin = signed_in("admin")
    opening = Clock.now() + 5s
    _ = admin.send(Server.series.start(plan_for("Rainfall", opening + 24h, 2, 1)))
    simulate(() => wait(10s))
    wait(2m)
    expect days_posted(admin) == [2]
  })
}

test "editing, postponing or calling off one day affects no other" with scenarios {
  play(() => {
    (admin, ann, _, _) = gust_series()
    revise(admin, 1, posted => posted.deadline += 30h)
    call_off(admin, 2)
    revise(admin, 3, posted => posted.terms.multiple = 5)
    wait_until(march(2) - 1s)
    expect days_posted(ann) == [2, 3, 4]
    wait(2s)
    fourth = ann.send(Server.questions.one(4))
    expect fourth.card.terms.multiple == 10 and fourth.card.deadline == march(5)
    wait_until(march(4))
    expect days_posted(ann) == [2, 3, 4, 5, 6]
  })
}
