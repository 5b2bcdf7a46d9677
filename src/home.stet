// What the first screen shows of the current season's questions.
part proofs/home

import server/backend { User }
import ../share/terms { Title }
import ./access
import ./owed
import ./players { players_in, same_players }
import ./privacy
import ./questions { Card, Sheet, card_for, is_true_card, is_true_sheet, sheet_for }
import ./rounds
import ./state { Question, State }

// `under_way` has the open questions and then those that await a reading, each by deadline.
pub data Board { under_way: List<Card>, latest_result: Sheet?, series_titles: Map<Int, Title> }

export query board(user: User, db: State) -> Board {
  claim succeeds and every card in result.under_way { is_true_card(db, user, card) }
  claim if succeeds and result.latest_result is some(sheet) { is_true_sheet(db, user, sheet) }

  // Nobody pays for skipping a question that the first screen left out.
  claim every (number, question) in owed.questions(db, db.season) {
    if succeeds and question.stage is :open | :closed {
      any card in result.under_way { card.number == number }
    }
  }

  under_way = cards_in(db, user, db.season)
    .filter(card => card.stage is :open | :closed)
    .sorted_by(card => (card.stage is :closed, card.deadline))

  series_titles = Map.of(
    access.series(db, user, db.season),
    ((number, series)) => (number, series.plan.terms.title),
  )
  Board { under_way, latest_result: latest_result(db, user, db.season), series_titles }
}

fn cards_in(db: State, user: User, season: Int) -> List<Card> {
  claim result.map(card => card.number) == owed.questions(db, season).map(((number, _)) => number)
  claim every card in result { is_true_card(db, user, card) }
  claim every i, (number, question) in owed.questions(db, season) {
    identical(result[i], card_for(db, user, number, question, access.players(db, user, season)))
  }

  player_ids = access.players(db, user, season)
  access.questions(db, user, season)
    .map(((number, question)) => { card_for(db, user, number, question, player_ids) })
}

// The sheet of the question that was last to get its first reading.
fn latest_result(db: State, user: User, season: Int) -> Sheet? {
  claim if result is some(sheet) { is_true_sheet(db, user, sheet) }

  (number, question) = try rounds.in_scoring_order(access.questions(db, user, season)).last()
  sheet_for(db, user, number, question, players_in(db, user, season))
}
