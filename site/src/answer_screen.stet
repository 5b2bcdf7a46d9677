// Where a forecaster answers every open question in one press.
import ../../src/account
import ../../src/home
import ./answer_rows { AnswerRows, open_in }
import ./layout { Shell }

view AnswerScreen() at "/answer" in Shell {
  live board = await Server.home.board()
  live is_lead = await Server.account.is_lead()

  <title>"Answer ahead"</title>
  <header>
    <hgroup>
      <h1>"Answer ahead"</h1>
      <p>"Each range is hidden until its own deadline. A blank or unchanged row is left alone."</p>
    </hgroup>
  </header>
  if @is_lead {
    <p class="alert">"Leads run the contest, and don't enter it."</p>
  } else {
    <AnswerRows open={open_in(@board)}/>
  }
}
