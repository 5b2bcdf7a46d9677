// The questions, as everyone reads them.
import server/backend { User }
import ../share/terms { Terms }
import ./access
import ./state { State }

pub data QuestionSheet { key number: Int, terms: Terms, deadline: Moment }

// The nearest deadline comes first.
export query list(user: User, db: State) -> List<QuestionSheet> {
  access.questions(db, user)
    .map(((number, question)) => QuestionSheet {
      number,
      terms: question.terms,
      deadline: question.deadline,
    })
    .sorted_by(sheet => sheet.deadline)
}
