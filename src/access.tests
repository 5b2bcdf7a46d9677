import calls { Edit, Seen }
import server/access_test { Customer }
import server/scenarios { TestClient, anonymous, wait }
import server/two_worlds
import ../share/figures { Range }
import ../share/terms { Terms }
import ./account { UserName }
import ./forecasts { Answer, RangeChange }
import ./helpers/accounts { invited, joined, signed_in }
import ./helpers/answering { answer, first_range, first_row }
import ./helpers/contests { short_season }
import ./helpers/days { march }
import ./helpers/leading { as_listed, call_off, plan_for, post_gust }
import ./helpers/looking { ranges_seen }
import ./main { play }
import ./people
import ./posting { Posting }
import ./questions
import ./readings
import ./seasons { Scores }
import ./series { Remaining }
import ./state { Stage }

// This fails if a user can see or change what's another's, or use what's only for staff. It finds
// each export by itself, so only what everyone is meant to share is listed here.
test "each route keeps users apart" with scenarios {
  set_time_limit(5m)
  access_test.run(play, set_up_users, [
    :shared("/_calls/account/join"),
    :shared("/_calls/reset/*"),
    :shared("/_calls/home/board"),
    :shared("/_calls/questions/*"),
    :shared("/_calls/records/*"),
    :shared("/_calls/series_list/all"),
    :shared("/_calls/standings/*"),
    :shared_reply("/_calls/results/list"),
    :shared_input("/_calls/forecasts/*", "number"),
  ])
}

// What becomes of the question that has the secret range.
type Fate = stays_open | is_called_off | is_called_off_and_falls_due

// The test above lets a `:shared` route send anything. This one plays a scene twice, changing only
// a secret, and fails if any route then sends an outsider something different. Three questions are
// scored first, so that the standings, the results and the records have something to give away.
test "not even a lead can tell what a range is, if its question never closes" with scenarios {
  set_time_limit(10m)
  fate = each(Fate.stays_open, :is_called_off, :is_called_off_and_falls_due)
  two_worlds.run(play, worlds => {
    (admin, players) = short_season()
    (ann, bo) = (copy players[0], copy players[1])

    // The admin is last, since their calls go through, and then the others' would be out of date.
    outsiders = [copy bo, anonymous(), copy admin]
    number = post_gust(admin)
    posted = admin.send(Server.posting.to_revise(number)).posting
    answer(bo, number, 35, 45)
    _ = worlds.secretly_either(
      owner: ann,
      outsiders: outsiders,
      () => ann.post_call(first_range(number, 30, 40, "A squall line")),
      () => ann.post_call(first_range(number, 0, 120, "No idea")),
    )

    for outsider in outsiders { probe(outsider, number, posted) }

    // Bo's new range ties with Ann's in just one world, and Di joins the roster after the secret.
    bo.send(Server.forecasts.withdraw(number, Seen.of(Answer {
      range: Range { low: 35, high: 45 },
    })))

    answer(bo, number, 30, 40)
    tied = first_row(number, 30, 40)
    bo.send(Server.forecasts.enter_several([RangeChange { ..tied, was: tied.range }]))
    _ = invited("di")
    expect admin.send(Server.questions.one(number)).card.deadline == posted.deadline + 1h

    call_off_a_twin(admin, number)
    match fate {
      :stays_open => expect ranges_seen(admin, number) == ["hidden", "hidden", "none", "none"]
      :is_called_off => call_off(admin, number)
      :is_called_off_and_falls_due => {
        call_off(admin, number)
        wait(3h)
      }
    }

    // The season can only be finished once the question is off. That's why, for one that stays
    // open, two_worlds notes that no call of `finish` went through.
    if fate is not :stays_open {
      for outsider in outsiders { probe(outsider, number, posted) }
      expect admin.send(Server.seasons.list()).size == 2
    }
  })
}

// Calls off a copy of the question. A test that changes that call's number then reaches the real
// one.
fn call_off_a_twin(lead: TestClient, number: Int) {
  posted = lead.send(Server.posting.to_revise(number)).posting
  call_off(lead, lead.send(Server.posting.post(posted)))
}

// Makes the calls that two_worlds can't make up by itself, since an outsider could learn from how
// they're refused. Only one of Ann's two ranges fits the narrower limits, or matches the guess.
fn probe(outsider: TestClient, number: Int, posted: Posting) {
  narrower = Posting { ..posted, terms: Terms { ..posted.terms, lowest: 25, highest: 50 } }
  postponed = Posting { ..posted, deadline: posted.deadline + 1h }
  for revised in [narrower, postponed] {
    _ = outsider.post_call(Server.posting.revise(number, Edit.of(posted, revised)))
  }

  _ = outsider.post_call(Server.readings.record(number, Seen.of(Stage.open), 50))
  _ = outsider.post_call(Server.series.start(plan_for("Rainfall", march(32), 2, 1)))
  for series in [1, 3] { _ = outsider.post_call(Server.series.stop(series)) }
  _ = outsider.post_call(Server.series.start(plan_for("Rainfall", march(32), 2, 1)))
  for series in [2, 4] {
    unopened = Seen.of(Remaining { open: [], days_left: 2 })
    _ = outsider.post_call(Server.series.stop_and_call_off(series, unopened, "Wrong unit"))
  }

  short_scores = Scores { season: 1, readings: [(1, 40), (2, 21), (3, 50)] }
  _ = outsider.post_call(Server.seasons.finish(Seen.of(short_scores), "Dry season"))
  guess = Answer { range: Range { low: 30, high: 40 }, reasoning: "A squall line" }
  _ = outsider.post_call(Server.forecasts.withdraw(number, Seen.of(guess)))
  _ = outsider.post_call(Server.forecasts.enter_several([
    RangeChange { ..first_row(number, 1, 2), was: guess.range },
  ]))
  _ = outsider.post_call(Server.account.rename(Edit<UserName>.of("bo", "Bo")))
}

test "only a lead can tell what a member's email address is" with scenarios {
  set_time_limit(5m)
  two_worlds.run(play, worlds => {
    (admin, (bo, _)) = (signed_in("admin"), invited("bo"))
    number = post_gust(admin)
    posted = admin.send(Server.posting.to_revise(number)).posting
    _ = worlds.secretly_either(
      owner: admin,
      outsiders: [bo, anonymous()],
      () => admin.post_call(Server.people.invite("Ann", "ann@example.com", :forecaster)),
      () => admin.post_call(Server.people.invite("Ann", "amy@example.com", :forecaster)),
    )

    for outsider in [bo, anonymous()] { probe(outsider, number, posted) }
  })
}

// List what a lower role may use after `except`, so that a route that's added later is refused too.
const only_for_admins = """
  /_calls/people/* except /_calls/people/list /_calls/people/invite /_calls/people/withdraw
  /_calls/people/set_disabled
  """

// This is called for each of two users, on one server. If the test can't make an export work, it
// prints a line to add here, and a release waits for that.
fn set_up_users(name: Str) -> Customer {
  (user, signed_out, admin) = (joined(name), joined("old-{name}"), signed_in("admin"))
  expect signed_out.post("/_calls/sign_out", "").status() == 204
  ((clerk, _), (leaver, leaver_id)) =
    (invited("clerk-{name}", :lead), invited("left-{name}", :lead))
  (number, reasoning) = (post_gust(admin), "{name} expects a squall")
  answer(user, number, 30, 40, reasoning: reasoning)

  // The test can't make up what these calls have to name, so it's shown one of each.
  _ = admin.send(Server.series.start(plan_for("Rainfall", march(32), 2, 1)))
  user.send(
    Server.forecasts.enter_several(List.filled_by(2, _ => first_row(post_gust(admin), 1, 2)))
  )
  again = first_row(number, 30, 40)
  user.send(Server.forecasts.enter_several([RangeChange { ..again, was: again.range }]))
  call_off_a_twin(admin, number)
  shown = Answer { range: Range { low: 30, high: 40 }, reasoning }
  user.send(Server.forecasts.withdraw(number, Seen.of(shown)))
  answer(user, number, 30, 40, reasoning: reasoning)
  badly_put = admin.send(Server.series.start(plan_for("Rainfall", march(2), 3, 1)))
  admin.send(Server.series.stop_and_call_off(badly_put, as_listed(admin, badly_put), "Wrong unit"))
  Customer {
    people: [user],
    staff: [copy admin, copy clerk],  // The test above shows that they can't see sealed ranges.
    staff_only: [
      "/_calls/people/*", "/_calls/posting/*", "/_calls/readings/*", "/_calls/seasons/finish",
      "/_calls/series/start", "/_calls/series/stop", "/_calls/series/stop_and_call_off",
    ],
    refused: [(signed_out, "/_calls/account/my_name"), (clerk, only_for_admins)],
    leavers: [(leaver, admin.new_call(Server.people.set_disabled(leaver_id, true)))],
  }
}
