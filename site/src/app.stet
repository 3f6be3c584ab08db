// The page. Each screen is a view with an address. To add one, write it in a file of its own and
// import that file here.
import calls { CallError }
import site
import ./account_screen
import ./board_screen
import ./finders_screen
import ./layout { Layout }
import ./ledger_screen
import ./news_screen
import ./people_screen
import ./poster_forms
import ./poster_screen
import ./reset_screens
import ./sign_in { SignInForm }

// The page's settings, which an ordinary app leaves as they are.
const config = site.Config {}

// This takes a screen's place if there's no such address, or if a query that the screen awaits is
// refused.
view ErrorPage(error: CallError) at else in Layout {
  // If a session has just ended, the layout is already offering a sign-in.
  if error.kind is :signed_out and not Server.session_ended {
    <Welcome/>
  } else {
    <main class="flow narrow">
      <h1>{error.message}</h1>
      <a href="/">"Go to the board"</a>
    </main>
  }
}

view Welcome() {
  <main class="welcome">
    <div class="poster">
      <p class="masthead">"Wanted"</p>
      <p class="title">"With a reward"</p>
      <ol>
        <li><strong>"Post."</strong>" Say what you can't find, and name a small reward."</li>
        <li><strong>"Tip."</strong>" One person's hunch becomes another's shop name and price."</li>
        <li><strong>"Share."</strong>" Everyone on the trail that worked gets an equal part."</li>
      </ol>
    </div>
    <SignInForm/>
  </main>
}
