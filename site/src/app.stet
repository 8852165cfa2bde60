// The page. Each screen is a view with an address. To add one, write it in a file of its own and
// import that file here.
import calls { CallError }
import locale
import site
import ./layout { Layout }
import ./account_screen
import ./home_screen
import ./offer_form
import ./reset_screens
import ./trip_screen
import ./welcome { Welcome }

// A browser's clocks may differ from the server's, so only the server says what moment a deadline
// is. An offer is different, since the moments that its form shows are the ones that it sends.
claim never uses locale.moment_at except [offer_form.when_clocks_reach]

// The page's settings, which an ordinary app leaves as they are.
const config = site.Config {}

// This takes a screen's place if there's no such address, or if a query that the screen awaits is
// refused.
view ErrorPage(error: CallError) at else in Layout {
  // If a session has just ended, the layout is already offering a sign-in.
  if error.kind is :signed_out and not Server.session_ended {
    <Welcome/>
  } else {
    <main class="flow narrow">
      <h1>{error.message}</h1>
      <a href="/">"Go to your trips"</a>
    </main>
  }
}
