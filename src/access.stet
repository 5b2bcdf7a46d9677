// Who may see and do what. Queries and mutations get their rows from these functions, and don't
// test the user themselves. An export that's only for leads takes `Staff` in place of `User`.
import calls
import server/backend { User }
import ./state { Question, State }

// Everyone who is signed in may read every question.
pub fn question(db: State, _user: User, number: Int) -> Question { find_question(db, number) }

// A season's questions with their numbers, oldest first.
pub fn questions(db: State, _user: User, season: Int) -> List<(Int, Question)> {
  db.questions.all_with_key(it => it.season, season).to_list()
}

fn find_question(db: State, number: Int) -> Question {
  db.questions.get(number) else fail calls.not_found("There's no such question.")
}

// The ids of a season's players, whom everyone may know.
pub fn players(db: State, _user: User, season: Int) -> List<Text> {
  db.players.all().under(season).keys().map(((_, user_id)) => user_id)
}
