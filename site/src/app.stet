// The page. Each screen is a view with an address, in one of the files imported here.
import calls { CallError }
import site
import ./layout { Doorstep }
import ./account_screen
import ./board_screen
import ./calendar_screen
import ./cupboard_screen
import ./day_screen
import ./mascot { Mascot }
import ./my_promises_screen
import ./not_brought_screen
import ./people_screen
import ./reset_screens
import ./sign_in { SignInForm }

// The page's settings, which an ordinary app leaves as they are.
const config = site.Config {}

// This takes a screen's place if there's no such address, or if a query that the screen awaits is
// refused.
view ErrorPage(error: CallError) at else in Doorstep {
  // If a session has just ended, the layout is already offering a sign-in.
  if error.kind is :signed_out and not Server.session_ended {
    <SignInForm/>
  } else if error.code == "waiting" {
    <Waiting/>
  } else {
    <h1>{error.message}</h1>
    <a href="/">"Go to the board"</a>
  }
}

// The shell is following changes, so the board takes this one's place as soon as they're let in.
view Waiting() {
  <div class="card stack sign-in">
    <Mascot mood={:covered}/>
    <h1>"You're nearly in"</h1>
    <p>
      "Tell the teacher that you've joined. You'll see the board as soon as they've put you in a family."
    </p>
    <button on.click={Server.sign_out("/")}>"Sign out"</button>
  </div>
}
