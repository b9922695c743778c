// The page. Each screen is a view with an address. To add one, write it in a file of its own and
// import that file here.
import calls { CallError }
import locale
import site
import widgets/dialog
import ./layout { Layout }
import ./account_screen
import ./board_screen
import ./negotiation_screen
import ./negotiations_screen
import ./people_screen
import ./reset_screens
import ./run_form_screens
import ./run_screen
import ./welcome { Welcome }
import ./words
import ../../src/offers
import ../../src/runs
import ../../src/settlements

// An answer, a takedown or a void can't be undone, so no screen sends one without asking first.
claim before Server.offers.answer(_, _) { dialog.confirm returned true }
claim before Server.runs.take_down(_) { dialog.confirm returned true }
claim before Server.settlements.void_payment(_, _) { dialog.confirm returned true }

claim before Server.settlements.answer(_, _, verdict) {
  if verdict is :confirmed { dialog.confirm returned true }
}

// No screen has its own way to write money, which could round it.
claim never uses locale.money except [words.dollars]

// The page's settings, which an ordinary app leaves as they are.
const config = site.Config {}

// This takes a screen's place if there's no such address, or if a query that the screen awaits is
// refused.
view ErrorPage(error: CallError) at else in Layout {
  // If a session has just ended, the layout is already offering a sign-in.
  if error.kind is :signed_out and not Server.session_ended {
    <Welcome/>
  } else {
    <main class="flow narrow">
      <h1>{error.message}</h1>
      <a href="/">"Go to the board"</a>
    </main>
  }
}
