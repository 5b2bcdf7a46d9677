// The calls that a lead makes.
import calls { Edit, Seen }
import time
import server/scenarios { TestClient }
import ../../share/figures { Figure }
import ../../share/schedule { Plan, Schedule }
import ../../share/terms { Terms }
import ../posting { Posting }
import ../questions { Card }
import ../readings { Asked }
import ../seasons
import ../series { Remaining }
import ../series_list
import ../standings
import ../state { Reason }

pub const gust_terms = Terms { title: "Strongest gust", unit: "kt", lowest: 0, highest: 120 }

// Posts a question that closes in an hour, and returns its number.
pub fn post_gust(lead: TestClient, multiple: Int = 10) -> Int {
  terms = Terms { ..gust_terms, multiple }
  lead.send(Server.posting.post(Posting { terms, deadline: Clock.now() + 1h }))
}

// Edits or postpones a question, from a screen that's up to date.
pub fn revise(lead: TestClient, number: Int, change: fn(edit Posting)) {
  saved = lead.send(Server.posting.to_revise(number)).posting
  var revised = copy saved
  change(edit revised)
  _ = lead.send(Server.posting.revise(number, Edit.of(saved, revised)))
}

// Records or corrects the reading, from a screen that's up to date.
pub fn score(lead: TestClient, number: Int, reading: Figure) {
  stage = lead.send(Server.questions.one(number)).card.stage
  lead.send(Server.readings.record(number, Seen.of(stage), reading))
}

// Calls a question off, from a screen that's up to date.
pub fn call_off(lead: TestClient, number: Int, reason: Reason = "The mast blew down") {
  Card { terms, deadline, stage, .. } = lead.send(Server.questions.one(number)).card
  shown = Asked { terms, deadline, stage }
  lead.send(Server.readings.call_off(number, Seen.of(shown), reason))
}

// Each question is about the date that begins at its deadline.
pub fn plan_for(title: Str, first_deadline: Moment, days: Int, days_ahead: Int) -> Plan {
  schedule = Schedule { first_deadline, first_date: time.date(first_deadline), days, days_ahead }
  Plan { terms: Terms { ..gust_terms, title }, schedule }
}

// What the viewer would see on being asked to confirm that they're stopping the series.
pub fn as_listed(viewer: TestClient, number: Int) -> Seen<Remaining> {
  listed = viewer.send(Server.series_list.all(none)).series
  shown = listed.first_where(it => it.number == number) else panic("there's no such series")
  Seen.of(Remaining { open: shown.open, days_left: shown.days_left })
}

// Finishes season 1, from a screen that's up to date.
pub fn finish_first(lead: TestClient) {
  shown = lead.send(Server.standings.table(1)).scores
  lead.send(Server.seasons.finish(Seen.of(shown), "Dry season"))
}
