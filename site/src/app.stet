// The page. Each screen is a view with an address, in one of the files that's imported here.
import calls { CallError }
import site
import widgets/dialog
import ../../src/orders
import ../../src/people
import ../../src/rehearsals
import ../../src/turns
import ./layout { Layout }
import ./account_screen
import ./board_screen
import ./home_screen
import ./rehearsals_screen
import ./reset_screens
import ./singer_screen
import ./singers_screen
import ./song_screen
import ./songs_screen
import ./welcome { Welcome }

// Use an AlertDialog, since these close at a tap beside them, and lose what's been typed.
claim never uses dialog.Dialog
claim never uses dialog.Sheet

// What can't be undone is only sent once the teacher has said yes to a question.
claim before Server.rehearsals.remove(_) { dialog.confirm returned true }
claim before Server.turns.remove(_, _) { dialog.confirm returned true }
claim before Server.people.withdraw(_) { dialog.confirm returned true }

claim before Server.orders.plan(_, _, _, may_replace) {
  not may_replace or dialog.confirm returned true
}

// The page's settings, which an ordinary app leaves as they are.
const config = site.Config {}

// This takes a screen's place if there's no such address, or if a query that the screen awaits is
// refused.
view ErrorPage(error: CallError) at else in Layout {
  // If a session has just ended, the layout is already offering a sign-in.
  if error.kind is :signed_out and not Server.session_ended {
    <Welcome/>
  } else {
    <div class="error-page">
      <h1>{error.message}</h1>
      <a href="/">"Go to the first screen"</a>
    </div>
  }
}
