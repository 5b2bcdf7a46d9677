// The lemma for results.stet.
part of results

proof fn line_is_true(db: State, user_id: Text, players: [Player], round: Round) {
  require is_roster(db, round.question.season, players)
  require rounds.is_true_round(db, players, round)
  claim if result_line(round, players.find_where(player => player.id == user_id)) returns line {
    is_true_line(db, user_id, line)
  }

  is_listed(db, round.question.season, players, user_id)
}
