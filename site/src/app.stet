// The page. Each screen is a view with an address, in one of the files that's imported here.
import calls { CallError }
import icons { Icon }
import site
import ./layout { Layout }
import ./account_screen
import ./book_screens
import ./desk_screen
import ./family_screen
import ./home_screen
import ./people_screen
import ./printer { BrowserPrinter, Printer }
import ./reset_screens
import ./riddle_screen
import ./room_screen
import ./sign_in { SignInForm }
import ./writing_screens

with Printer = BrowserPrinter {}

// All printing goes through the port, where the tests can see it.
claim never uses Window.print except [BrowserPrinter.print]

const config = site.Config {}

// This takes a screen's place if there's no such address, or if a query that the screen awaits is
// refused.
view ErrorPage(error: CallError) at else in Layout {
  <main class="flow narrow">
    // If a session has just ended, the layout is already offering a sign-in.
    if error.kind is :signed_out and not Server.session_ended {
      <Welcome/>
    } else if error.code == "waiting" {
      <Waiting/>
    } else {
      <h1>{error.message}</h1>
      <a href="/">"Go to the first page"</a>
    }
  </main>
}

view Welcome() {
  <div class="welcome">
    <div class="banner">
      <Icon name={icons.cake}/>
      <h1>"A Hundred Family Memories"</h1>
      <p>
        "You get one clue. Relatives you hardly know get the others. Find them, solve the riddle together, and open one of her stories for the whole family."
      </p>
    </div>
    <SignInForm/>
  </div>
}

view Waiting() {
  // The family's first screen takes this one's place as soon as they've been let in.
  task live { await Server.follow_changes() }

  <div class="card stack">
    <h1>"You're at the door"</h1>
    <p>
      "An organizer will note your branch of the family and let you in. Do tell them you're here."
    </p>
    <button on.click={Server.sign_out("/")}>"Sign out"</button>
  </div>
}
