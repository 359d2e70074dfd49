// The page. Each screen is a view with an address, in one of the files that's imported here.
import calls { CallError }
import router
import site
import ../../src/account
import ./layout { Layout, Shell }
import ./account_screen
import ./board_screen
import ./brief_screens
import ./castings_screen
import ./free_days_screen
import ./move_screen
import ./offers_screen
import ./people_screen
import ./profile_screen
import ./reset_screens
import ./roster_screen
import ./welcome { Welcome }

const config = site.Config {}

// Each person starts on the screen for their role.
view Home() at "/" in Shell {
  live me = await Server.account.me()

  task start {
    router.replace(if @me.role is :actor { "/offers" } else { "/castings" })
  }
}

// This takes a screen's place if there's no such address, or if a query that the screen awaits is
// refused.
view ErrorPage(error: CallError) at else in Layout {
  // If a session has just ended, the layout is already offering a sign-in.
  if error.kind is :signed_out and not Server.session_ended {
    <Welcome/>
  } else {
    <main class="flow narrow">
      <h1>{error.message}</h1>
      <a href="/">"Go to the first page"</a>
    </main>
  }
}
