// The page. Each screen is a view with an address. To add one, write it in a file of its own and
// import that file here.
import calls { CallError }
import site
import ./account_screen
import ./activity_screen
import ./actor_screen
import ./board_screen
import ./drives_screen
import ./layout { Layout }
import ./people_screen
import ./reset_screens
import ./review_screen
import ./scene_screen
import ./scenes_screen
import ./schedule_screen
import ./sign_in { SignInForm }
import ./take_screen
import ./takes_screen

// If the server drew a screen and the scripts never came, nothing could keep it up to date. So
// until they have, there's only the warning in index.html.
const config = site.Config { render: :in_browser }

// This takes a screen's place if there's no such address, or if a query that the screen awaits is
// refused.
view ErrorPage(error: CallError) at else in Layout {
  <main class="flow narrow doorway">
    // If a session has just ended, the layout is already offering a sign-in.
    if error.kind is :signed_out and not Server.session_ended {
      <SignInForm/>
    } else {
      <h1>{error.message}</h1>
      if error.kind is :unreachable or error.fault is some(:page_out_of_date) {
        <p>"We can't check right now. If you're in the cast, ask the producer before you leave."</p>
      }
      <a href="/">"Go to the first screen"</a>
    }
  </main>
}
