// What goes around the screens.
import avatar { Avatar }
import icons { Icon }
import locale
import messages
import router
import widgets/dialog
import widgets/toasts
import ../../src/account
import ./sign_in { SignInAgain }

// Goes around every screen, including the sign-in form.
pub view Layout(children: view()) {
  <title>{say(:app_name)}</title>
  if Server.session_ended { <SignInAgain/> }

  // An invisible screen keeps its typing and its scroll position.
  <div class.signed-out={Server.session_ended}>children()</div>
  <dialog.ConfirmDialog/>
  <toasts.ToastList/>

  // The last title wins, and the screen's may be private.
  if Server.session_ended { <title>{say(:sign_in_again)}</title> }
}

// Goes around the screens that a visitor may open.
pub view Lobby(children: view()) in Layout { <main class="flow narrow">children()</main> }

// Goes around the screens that need an account.
pub view Shell(children: view()) in Layout {
  live me = await Server.account.me()

  task live { await Server.follow_changes() }

  <div class="shell">
    <header>
      <a class="brand" href="/"><Icon name={icons.sprout}/>{say(:app_name)}</a>
      if @me.role is not :newcomer { <Sections is_steward={@me.role is :steward}/> }
      <div class="row">
        <a class="account-link" href="/account" aria-label={say(:account)}>
          <Avatar name={@me.name}/>
          <span class="wide-only">{@me.name}</span>
        </a>
      </div>
    </header>
    <main class="flow">children()</main>
  </div>
}

view Sections(is_steward: Bool) {
  <nav>
    <NavLink href="/" section=""><Icon name={icons.calendar_range}/>{say(:calendar)}</NavLink>
    <NavLink href="/turns" section="turns"><Icon name={icons.flower}/>{say(:my_turns)}</NavLink>
    <NavLink href="/proposal" section="proposal">
      <Icon name={icons.stamp}/>{say(:proposal)}
    </NavLink>
    <NavLink href="/seeds" section="seeds"><Icon name={icons.bean}/>{say(:seeds)}</NavLink>
    <NavLink href="/gardens" section="gardens">
      <Icon name={icons.fence}/>{say(:gardens)}
    </NavLink>
    if is_steward {
      <NavLink href="/reports" section="reports">
        <Icon name={icons.clipboard_check}/>{say(:reports)}
      </NavLink>
      <NavLink href="/people" section="people">
        <Icon name={icons.users}/>{say(:people)}
      </NavLink>
    }
  </nav>
}

// The link is marked while the address begins with `section`.
view NavLink(section: Str, children: view(), ...a) {
  <a aria-current={if (router.segments().first() else "") == section { "page" }} ...>
    children()
  </a>
}

// The device remembers the choice. Until one is made, the browser's languages decide.
pub view LanguageLink() {
  if locale.language().starts_with("pt") {
    <a href="?lang=en" lang="en">"English"</a>
  } else {
    <a href="?lang=pt" lang="pt">"Português"</a>
  }
}

table Say       | text: Literal? {
  app_name      | `A Season to Save Seed`
  sign_in_again | `Sign in again`
  calendar      | `Calendar`
  my_turns      | `My turns`
  proposal      | `Proposal`
  seeds         | `Seeds`
  gardens       | `Gardens`
  reports       | `Reports`
  people        | `People`
  account       | `Your account`
}

Say is translated
