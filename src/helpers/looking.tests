// What the server tells someone, in forms that are easy to compare.
import server/scenarios { TestClient }
import ../../share/figures { written }
import ../questions { Sheet }
import ../state { Stage }
import ../series_list { Summary }
import ../standings

// What the viewer is told of each player's range.
pub fn ranges_seen(viewer: TestClient, number: Int) -> List<Text> {
  viewer.send(Server.questions.one(number)).entries.map(entry => match entry.answer?.range {
    some(range) => "{written(range.low)} to {written(range.high)}"
    none => Text(if entry.has_answered { "hidden" } else { "none" })
  })
}

// Ann is listed first.
pub fn anns_ranges(ann: TestClient) -> List<Text> {
  [1, 2, 3].map(number => ranges_seen(ann, number)[0])
}

// In order of number.
fn every_sheet(viewer: TestClient) -> List<Sheet> {
  var sheets = List<Sheet>()
  loop {
    sheet = viewer.send(Server.questions.one(sheets.size + 1)) catch e {
      expect e.kind is :not_found
      return sheets
    }

    sheets.push(sheet)
  }
}

pub fn stages(viewer: TestClient) -> List<Stage> {
  every_sheet(viewer).map(sheet => sheet.card.stage)
}

// The day of the month that each question is about.
pub fn days_posted(viewer: TestClient) -> List<Int> {
  every_sheet(viewer)
    .map(sheet => Int(sheet.card.series_day?.date.day else panic("it has no date")))
}

pub fn first_series(viewer: TestClient) -> Summary {
  viewer.send(Server.series_list.all(none)).series.last() else panic("there's no series")
}

pub fn places(viewer: TestClient, season: Int? = none) -> List<Text> {
  viewer.send(Server.standings.table(season)).rows
    .map(row => { "{row.rank} {row.player.name} {written(row.tally.total)}" })
}
