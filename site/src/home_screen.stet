// The first screen, with the season's questions.
import icons { Icon }
import ../../src/account
import ../../src/questions
import ./layout { Shell }
import ./wording

view HomeScreen() at "/" in Shell {
  live sheets = await Server.questions.list()
  live is_lead = await Server.account.is_lead()

  <header>
    <h1>"Questions"</h1>
    if @is_lead {
      <a class="button primary" href="/post"><Icon name={icons.plus}/>"Post a question"</a>
    }
  </header>
  <ul class="list">
    for sheet in @sheets {
      <li>
        <div>
          <a href="/questions/{sheet.number}">{sheet.terms.title}</a> <small>
            {wording.deadline(sheet.deadline)}
          </small>
        </div>
      </li>
    }
  </ul>
}
