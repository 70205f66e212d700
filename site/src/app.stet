// The page. Each screen is a view with an address, in one of the files that's imported here.
import calls { CallError }
import router
import site
import ../../src/account
import ./layout { Layout, Shell }
import ./account_screen
import ./drill_screen
import ./driver_screen
import ./journey_screen
import ./map_screen
import ./people_screen
import ./reset_screens
import ./round_screens
import ./sign_in { SignInForm }
import ./team_screen

const config = site.Config {}

// Each kind of person begins at the screen that they use most.
view Home() at "/" in Shell {
  live me = await Server.account.me()

  task go_home {
    router.replace(if @me.is_owner { "/drivers" } else { "/drill" })
  }
}

// This takes a screen's place if there's no such address, or if a query that the screen awaits is
// refused.
view ErrorPage(error: CallError) at else in Layout {
  // If a session has just ended, the layout is already offering a sign-in.
  if error.kind is :signed_out and not Server.session_ended {
    <main class="flow narrow doorway"><SignInForm/></main>
  } else {
    <div class="dead-end"><h1>{error.message}</h1><a href="/">"Back to the start"</a></div>
  }
}
