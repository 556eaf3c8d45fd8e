// The page. Each screen is a view with an address, in one of the files that's imported here.
import calls { CallError }
import site
import ./layout { Layout }
import ./account_screen
import ./board_screen
import ./check_screen
import ./home_screen
import ./log_screen
import ./people_screen
import ./register_screen
import ./report_screen
import ./reset_screens
import ./results_screen
import ./sheet_screen
import ./shelf_record_screen
import ./shelves_screen
import ./sign_in { SignInForm }

const config = site.Config {}

// This takes a screen's place if there's no such address, or if a query that the screen awaits is
// refused.
view ErrorPage(error: CallError) at else in Layout {
  <div class="doorway">
    // If a session has just ended, the layout is already offering a sign-in.
    if error.kind is :signed_out and not Server.session_ended {
      <SignInForm/>
    } else {
      <div class="card stack sign-in">
        <h2>{error.message}</h2>
        <a href="/">"Back to the start"</a>
      </div>
    }
  </div>
}
