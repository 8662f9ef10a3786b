// The page. A screen has its address only if its file is imported here.
import calls { CallError }
import site
import ./layout { Layout }
import ./account_screen
import ./check_in_screen
import ./client_screen
import ./clients_screen
import ./home_screen
import ./journal_screen
import ./request_screen
import ./reset_screens
import ./shifts_screen
import ./supervisor_screen
import ./task_screen
import ./tasks_screen
import ./team_screen
import ./visit_form
import ./visits_screens
import ./welcome { Welcome }

// The page uses Stet's default settings.
const config = site.Config {}

// This takes a screen's place if there's no such address, or if a query that the screen awaits is
// refused.
view ErrorPage(error: CallError) at else in Layout {
  // If a session has just ended, the layout is already offering a sign-in.
  if error.kind is :signed_out and not Server.session_ended {
    <Welcome/>
  } else {
    <main class="flow narrow">
      <h1>{error.message}</h1>
      <a href="/">"Go to the start"</a>
    </main>
  }
}
