// The page. Each screen is a view with an address, in one of the files that's imported here.
import calls { CallError }
import icons { Icon }
import messages
import site
import ./layout { Layout }
import ./account_screen
import ./calendar_screen
import ./gardens_screen
import ./my_turns_screen
import ./people_screen
import ./proposal_screen
import ./report_screens
import ./request_screens
import ./reset_screens
import ./seeds_screen
import ./welcome { Welcome }

const config = site.Config {}

// This takes a screen's place if there's no such address, or if a query that the screen awaits is
// refused.
view ErrorPage(error: CallError) at else in Layout {
  live is_newcomer = error.code == "newcomer"

  // If a session has just ended, the layout is already offering a sign-in.
  if error.kind is :signed_out and not Server.session_ended {
    <Welcome/>
  } else {
    <div class="notice">
      <Icon name={icons.sprout}/>
      <h1>{error.message}</h1>
      if @is_newcomer { <p class="muted">{say(:joined)}</p> }
      <div class="row">
        <a class="button primary" href="/" rel="external">
          {say(if @is_newcomer { :look_again } else { :to_calendar })}
        </a>
        <a class="button" href="/account">{say(:account)}</a>
      </div>
    </div>
  }
}

table Say     | text: Literal? {
  to_calendar | `Go to the calendar`
  joined      | `You've joined, and the stewards can see that you're waiting.`
  look_again  | `Look again`
  account     | `Your account`
}

Say is translated
