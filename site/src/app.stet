// The page. Each screen is a view with an address. To add one, write it in a file of its own and
// import that file here.
import calls { CallError }
import site
import widgets/dialog
import ./account_screen
import ./ask_screens
import ./common/gauge { Gauge }
import ./desk_screen
import ./layout { Layout }
import ./people_screen
import ./reset_screens
import ./runs_screen
import ./sensors_screen
import ./sign_in { SignInForm }

// A garage's laptops are shared, and a half-written request says what the team is working on.
const config = site.Config { erase_unsent_at_sign_out: true }

// Its words are fixed as it opens, and anyone may change the desk meanwhile. Use a ConfirmButton.
claim never uses dialog.confirm

// This takes a screen's place if there's no such address, or if a query that the screen awaits is
// refused.
view ErrorPage(error: CallError) at else in Layout {
  // If a session has just ended, the layout is already offering a sign-in.
  if error.kind is :signed_out and not Server.session_ended {
    <Welcome/>
  } else {
    <main class="flow narrow"><h1>{error.message}</h1><a href="/">"Back to the runs"</a></main>
  }
}

view Welcome() {
  <main class="welcome dark">
    <div class="stack pitch">
      <p class="eyebrow">"The telemetry desk"</p>
      <h1>"Room on the Data Logger"</h1>
      <Gauge load={60} capacity={100} extra={20}/>
      <p class="muted">
        "Ask for the sensors that you need, and see what they'd really add. If you're new, a telemetry engineer can invite you."
      </p>
    </div>
    <SignInForm/>
  </main>
}
