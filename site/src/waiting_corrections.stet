// The corrections that are waiting, and the turns that hold each up.
import icons { Icon }
import messages
import widgets/dialog
import ../../src/corrections { ListedCorrection, Named }
import ./crossed { CrossedNote }
import ./dates
import ./turn_card { place }

pub view WaitingCorrections(listed: List<ListedCorrection>, may_drop: Bool) {
  for waiting in listed key waiting.correction {
    <div class="card correction">
      <header>
        <Icon name={icons.hourglass}/>
        <h2>{in_words(waiting.named)}</h2>
        if may_drop { <DropButton waiting={waiting}/> }
      </header>
      <p class="muted">{say(:lead)}</p>
      <ul>
        for turn in waiting.turns key turn.crop.id {
          crop = turn.crop
          <li>
            {say(:turn(crop.variety, place(crop), dates.span(crop.period)))}
            <CrossedNote crossings={turn.crossings}/>
          </li>
        }
      </ul>
    </div>
  }
}

view DropButton(waiting: ListedCorrection) {
  <button
    class="small end"
    on.click={
      if await dialog.confirm(
        say(:drop_question),
        detail: say(:drop_detail),
        accept: say(:drop),
        is_destructive: true,
      ) {
        await Server.corrections.drop(waiting.correction)
      }
    }
  >
    {say(:drop)}
  </button>
}

fn in_words(named: Named) -> Text {
  match named {
    :close(garden, other) => say(:close(garden, other))
    :species(variety, species) => say(:species(variety, species))
  }
}

table Say                                      | text: Literal? {
  close(garden: Text, other: Text)             | `A correction is waiting: {garden} and {other} are close`
  species(variety: Text, species: Text)        | `A correction is waiting: {variety} is {species}`
  lead                                         | `It already counts for every request. It takes effect once these turns no longer cross by it, because some have ended or been given back.`
  turn(variety: Text, place: Text, days: Text) | `{variety} in {place}, {days}`
  drop                                         | `Drop`
  drop_question                                | `Drop this correction?`
  drop_detail                                  | `Requests that would cross by it can then be proposed and confirmed.`
}

Say is translated
