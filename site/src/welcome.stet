// What a visitor sees in place of any screen.
import icons { Icon }
import messages
import ./layout { LanguageLink }
import ./sign_in { SignInForm }

pub view Welcome() {
  <main>
    <div class="stack">
      <h1>{say(:title)}</h1>
      <p class="lead">{say(:lead)}</p>
      <Example/>
      <p class="muted">{say(:how)}</p>
      <LanguageLink/>
    </div>
    <SignInForm/>
  </main>
}

// Three cabbages that take turns, as they would on the calendar.
view Example() {
  <div class="example" aria-hidden="true">
    <span class="first"><Icon name={icons.flower}/>"Penca de Chaves"</span>
    <span class="second"><Icon name={icons.flower}/>"Couve-galega"</span>
    <span class="third"><Icon name={icons.flower}/>"Tronchuda"</span>
  </div>
}

table Say | text: Literal? {
  title   | `A Season to Save Seed`
  lead    | `Our seed circle's calendar of turns to let crops flower.`
  how     | `Varieties that would cross take turns, so each comes true from seed. The oldest seed goes first, while it will still sprout.`
}

Say is translated
