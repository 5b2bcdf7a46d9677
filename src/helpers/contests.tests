// The contests that scenes start from.
import server/scenarios { TestClient, wait }
import ../../share/figures { Figure }
import ../series
import ./accounts { joined, signed_in }
import ./answering { answer }
import ./days { march }
import ./leading { plan_for, post_gust, score }

// Plays a whole question. `ranges` has each player's, or none for a skip.
pub fn play_round(
  lead: TestClient,
  players: [TestClient],
  ranges: [(Figure, Figure)?],
  reading: Figure,
) {
  number = post_gust(lead)
  for i, range in ranges {
    if range is some((low, high)) { answer(players[i], number, low, high) }
  }

  wait(61m)
  score(lead, number, reading)
}

// Three questions, with readings of 40, 21 and 50. Worked out by hand, they cost:
// - Ann: 10 (on her high end), 4 + 10 × 3 = 34, and 20, for 64.
// - Bo: 3 + 10 × 2 = 23, 2, and 5 + 10 × 1.5 = 20, for 45.
// - Cy: 23 (a skip), 21, and 20 (a skip), for 64.
pub fn short_season() -> (TestClient, List<TestClient>) {
  (lead, players) = (signed_in("admin"), ["ann", "bo", "cy"].map(name => joined(name)))
  play_round(lead, players, [(30, 40), (42, 45), none], 40)
  play_round(lead, players, [(14, 18), (21, 23), (10, 31)], 21)
  play_round(lead, players, [(40, 60), (43.5, 48.5), none], 50)
  (lead, players)
}

// Two questions, with readings of 40 and 22. Returns the admin, and then Ann, Bo and Cy, who pay:
// - Ann: 10 and 4, for 14.
// - Bo: 20 and 20, for 40.
// - Cy: 5 and 20 (a skip), for 25.
pub fn two_rounds() -> (TestClient, TestClient, TestClient, TestClient) {
  (admin, ann, bo, cy) = (signed_in("admin"), joined("Ann"), joined("Bo"), joined("Cy"))
  play_round(admin, [ann, bo, cy], [(30, 40), (35, 55), (36, 41)], 40)
  second = post_gust(admin)
  answer(ann, second, 20, 24, reasoning: "The ridge holds")
  answer(bo, second, 10, 30)
  wait(61m)
  score(admin, second, 22)
  (admin, ann, bo, cy)
}

// The admin starts "Strongest gust", whose days close from March 2 on and open three days ahead, so
// questions 1 to 3 are open. Returns the admin, and then Ann, Bo and Cy.
pub fn gust_series(days: Int = 5) -> (TestClient, TestClient, TestClient, TestClient) {
  (admin, ann, bo, cy) = (signed_in("admin"), joined("Ann"), joined("Bo"), joined("Cy"))
  expect admin.send(Server.series.start(plan_for("Strongest gust", march(2), days, 3))) == 1
  (admin, ann, bo, cy)
}
