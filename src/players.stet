// A season's players, as everyone reads them. roster.stet decides who they are.
part proofs/players

import unicode
import server/backend { User }
import ./access
import ./account
import ./owed
import ./privacy
import ./state { State }

pub data Player { id: Text, name: Text, is_you: Bool }

pub spec fn is_roster(db: State, season: Int, players: [Player]) -> Bool {
  is_permutation(players.map(player => player.id), owed.roster(db, season))
}

// In order of name.
pub fn players_in(db: State, user: User, season: Int) -> List<Player> {
  claim is_roster(db, season, result)
  claim every player in result { player.is_you == (player.id == user.id) }

  players = access.players(db, user, season)
    .map(id => Player { id, name: account.name_of(db, id), is_you: id == user.id })
  spec by_id = players
  by_name = players.sorted_by(player => unicode.name_key(player.name))
  proof permutation_map(by_name, by_id, player => player.id)
  by_name
}
