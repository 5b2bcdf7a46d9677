// The page. Each screen is a view with an address. To add one, write it in a file of its own and
// import that file here.
import calls { CallError }
import icons { Icon }
import site
import ./layout { Layout }
import ./account_screen
import ./answer_screen
import ./home_screen
import ./people_screen
import ./question_forms
import ./question_screen
import ./record_screen
import ./reset_screens
import ./results_screen
import ./series_form
import ./series_screen
import ./standings_screen
import ./welcome { Welcome }

const config = site.Config {}

// This takes a screen's place if there's no such address, or if a query that the screen awaits is
// refused.
view ErrorPage(error: CallError) at else in Layout {
  // If a session has just ended, the layout is already offering a sign-in.
  if error.kind is :signed_out and not Server.session_ended {
    <Welcome/>
  } else {
    <main class="flow narrow">
      <div class="card empty">
        <Icon name={icons.cloud_off}/>
        <h1>{error.message}</h1>
        <a class="button" href="/">"Go to the questions"</a>
      </div>
    </main>
  }
}
