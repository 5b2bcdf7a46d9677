// Who may see and do what. Queries and mutations get their rows from these functions, and don't
// test the user themselves. An export that's only for leads takes `Staff` in place of `User`.
import server/backend { User }
import ./state { Question, State }

// Everyone who is signed in may read every question.
pub fn questions(db: State, _user: User) -> List<(Int, Question)> { db.questions.all().to_list() }

// The ids of a season's players, whom everyone may know.
pub fn players(db: State, _user: User, season: Int) -> List<Text> {
  db.players.all().under(season).keys().map(((_, user_id)) => user_id)
}
