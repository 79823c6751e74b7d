// The page. Each screen is a view with an address, in one of the files that's imported here.
import calls { CallError }
import site
import ./layout { Doorway, Layout }
import ./account_screen
import ./book_screen
import ./entry_screen
import ./laptop_screen
import ./laptops_screen
import ./no_role_yet { NoRoleYet }
import ./overview_screen
import ./people_screen
import ./promise_screen
import ./promises_screen
import ./reset_screens
import ./settings_screen
import ./shifts_screen
import ./sign_in { SignInForm }
import ./waiting_list_screen

const config = site.Config {}

// This takes a screen's place if there's no such address, or if a query that the screen awaits is
// refused.
view ErrorPage(error: CallError) at else in Layout {
  // If a session has just ended, the layout is already offering a sign-in.
  if error.kind is :signed_out and not Server.session_ended {
    <Doorway><SignInForm/></Doorway>
  } else if error.code == "waiting" {
    <NoRoleYet/>
  } else {
    <div class="card stack dead-end">
      <h1>{error.message}</h1>
      <a href="/">"Go to the overview"</a>
    </div>
  }
}
