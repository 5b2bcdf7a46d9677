// What the screens share.
import avatar { Avatar }
import fields
import icons { Icon }
import router
import extra/data_table
import widgets/dialog
import widgets/menus
import widgets/toasts
import widgets/tooltips
import ../../src/account
import ./naming { Name }
import ./sign_in { SignInAgain }

// Goes around every screen, including the sign-in form.
pub view Layout(children: view()) {
  <title>"Narrowest Forecast Wins"</title>
  if Server.session_ended { <SignInAgain/> }

  // An invisible screen keeps its typing and its scroll position.
  <div class.signed-out={Server.session_ended}>children()</div>

  // The last title wins, and the screen's may be private.
  if Server.session_ended { <title>"Sign in again"</title> }
}

// Goes around the screens that need no account.
pub view Plain(children: view()) in Layout { <main class="flow narrow">children()</main> }

// Goes around the screens that need an account.
pub view Shell(children: view()) in Layout {
  live name = await Server.account.my_name()
  live is_lead = await Server.account.is_lead()

  task live { await Server.follow_changes() }

  <div class="shell">
    <header class="dark masthead">
      <a class="brand" href="/"><Icon name={icons.tornado}/>"Narrowest Forecast Wins"</a>
      <nav>
        <NavLink href="/" section="questions" icon={icons.wind}>"Questions"</NavLink>
        <NavLink href="/series" section="series" icon={icons.calendar_days}>"Series"</NavLink>
        <NavLink href="/results" section="results" icon={icons.chart_gantt}>"Results"</NavLink>
        <NavLink href="/standings" section="standings" icon={icons.trophy}>"Standings"</NavLink>
        if @is_lead {
          <NavLink href="/people" section="people" icon={icons.users}>"People"</NavLink>
        }
      </nav>
      <div class="row"><AccountMenu name={@name}/></div>
    </header>
    <main class="flow">children()</main>
  </div>
  <dialog.ConfirmDialog/>
  <toasts.ToastList/>
  <tooltips.Tooltips/>
}

view AccountMenu(name: Str) {
  <menus.Menu class="ghost" aria-label="Your account">
    view label() {
      <Avatar name={name}/>
      <span class="wide-only"><Name name={name}/></span>
    }
    <menus.MenuLink href="/account">"Account settings"</menus.MenuLink>
    <menus.MenuItem on.click={Server.sign_out("/")}>"Sign out"</menus.MenuItem>
  </menus.Menu>
}

// `section` is how the addresses that belong to this link begin.
view NavLink(section: Str, icon: icons.Drawing, children: view(), ...a) {
  <a aria-current={if (router.segments().first() else "questions") == section { "page" }} ...>
    <Icon name={icon}/>
    children()
  </a>
}

// An input and its label. If what's typed is refused, Stet puts the reason after the label, inside
// the div.
pub view Field(label: Str, hint: Str = "", ...input) {
  <div class="field">
    <label>{label} <input .../></label>
    if not hint.is_empty() { <small class="muted">{hint}</small> }
  </div>
}

// A table's buttons for paging, unless it's short and all on one page.
pub view Pages<T: fields.Fields + Owned + Copy>(table: data_table.table<T>) {
  if table.page_count > 1 or (table.total else 0) > 25 { <data_table.Footer table={table}/> }
}
