// The page. Each screen is a view with an address. To add one, write it in a file of its own and
// import that file here.
import calls { CallError }
import site
import widgets/dialog
import ../../src/checks
import ./layout { Layout }
import ./account_screen
import ./bench_dialogs
import ./book_screen
import ./check_screen
import ./compare_screen
import ./entry_screens
import ./loans_screen
import ./people_screen
import ./presses
import ./register_screen
import ./reset_screens
import ./welcome { Welcome }

// A press that was sent from anywhere else could be lost unnamed, or overtake one that's waiting.
claim never uses checks.mark except [presses.send]
claim never uses checks.set_examined except [presses.send]

// A plain dialog closes at a click outside, which would throw away what's typed in it.
claim never uses dialog.Dialog except [layout.FormDialog, bench_dialogs.SignDialog]

// The page's settings, which an ordinary app leaves as they are.
const config = site.Config {}

// This takes a screen's place if there's no such address, or if a query that the screen awaits is
// refused.
view ErrorPage(error: CallError) at else in Layout {
  <main class="flow narrow">
    // If a session has just ended, the layout is already offering a sign-in.
    if error.kind is :signed_out and not Server.session_ended {
      <Welcome/>
    } else {
      <h1>{error.message}</h1>
      <a href="/">"Go to the register"</a>
    }
  </main>
}
