import calls { Seen }
import server/access_test { Customer }
import server/scenarios { anonymous }
import server/two_worlds
import ./account { joined, signed_in }
import ./forecasts { answer, first_range }
import ./main { play }
import ./people { invited }
import ./posting { post_gust }
import ./readings
import ./seasons
import ./state { Stage }

// This fails if a user can see or change what's another's, or use what's only for staff. It finds
// each export by itself, so only what everyone is meant to share is listed here.
test "each route keeps users apart" with scenarios {
  set_time_limit(5m)
  access_test.run(play, set_up_users, [
    :shared("/_calls/account/join"),
    :shared("/_calls/reset/*"),
    :shared("/_calls/questions/*"),
    :shared("/_calls/records/*"),
    :shared("/_calls/standings/*"),
    :shared_input("/_calls/forecasts/*", "number"),
  ])
}

// The test above lets a `:shared` route send anything. This one plays a scene twice, changing only
// a secret, and fails if any route then sends an outsider something different.
test "until the deadline, not even a lead can tell what a range is" with scenarios {
  set_time_limit(5m)
  two_worlds.run(play, worlds => {
    (admin, ann, bo) = (signed_in("admin"), joined("ann"), joined("bo"))
    number = post_gust(admin)
    answer(bo, number, 35, 45)
    _ = worlds.secretly_either(
      owner: ann,
      outsiders: [admin, bo, anonymous()],
      () => ann.post_call(first_range(number, 30, 40, "A squall line")),
      () => ann.post_call(first_range(number, 0, 120, "No idea")),
    )

    // The test can't make up these calls by itself, and a lead could learn from how they're
    // refused.
    _ = admin.post_call(Server.readings.record(number, Seen.of(Stage.open), 50))
    _ = admin.post_call(Server.seasons.finish(Seen.of(1), "Dry season"))
  })
}

test "only a lead can tell what a member's email address is" with scenarios {
  set_time_limit(5m)
  two_worlds.run(play, worlds => {
    (admin, (bo, _)) = (signed_in("admin"), invited("bo"))
    _ = worlds.secretly_either(
      owner: admin,
      outsiders: [bo, anonymous()],
      () => admin.post_call(Server.people.invite("Ann", "ann@example.com", :forecaster)),
      () => admin.post_call(Server.people.invite("Ann", "amy@example.com", :forecaster)),
    )
  })
}

// List what a lower role may use after `except`, so that a route that's added later is refused too.
const only_for_admins = """
  /_calls/people/* except /_calls/people/list /_calls/people/invite /_calls/people/withdraw
  /_calls/people/set_disabled
  """

// This is called for each of two users, on one server. If the test can't make an export work, it
// prints a line to add here, and a release waits for that.
fn set_up_users(name: Str) -> Customer {
  (user, signed_out, admin) = (joined(name), joined("old-{name}"), signed_in("admin"))
  expect signed_out.post("/_calls/sign_out", "").status() == 204
  ((clerk, _), (leaver, leaver_id)) =
    (invited("clerk-{name}", :lead), invited("left-{name}", :lead))
  answer(user, post_gust(admin), 30, 40, reasoning: "{name} expects a squall")
  Customer {
    people: [user],
    staff: [copy admin, copy clerk],  // The test above shows that they can't see sealed ranges.
    staff_only: [
      "/_calls/people/*", "/_calls/posting/*", "/_calls/readings/*", "/_calls/seasons/finish",
    ],
    refused: [(signed_out, "/_calls/account/my_name"), (clerk, only_for_admins)],
    leavers: [(leaver, admin.new_call(Server.people.set_disabled(leaver_id, true)))],
  }
}
