// The lemmas for players.stet.
part of players

// Someone is on a true roster just if they play in its season.
pub proof fn is_listed(db: State, season: Int, players: [Player], player_id: Text) {
  require is_roster(db, season, players)
  claim (any player in players { player.id == player_id })
    == (db.players.row((season, player_id)) is not none)
}

// Data that differs only in hidden ranges gives the same players.
pub proof fn same_players(db: State, other: State, user: User, season: Int) {
  require privacy.differ_only_in_secrets(db, other, user.id)
  claim identical(players_in(db, user, season), players_in(other, user, season))
}
