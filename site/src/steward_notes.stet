// What's waiting for a steward, at the top of the calendar.
import icons { Icon }
import messages
import ../../src/gardens { ListedGarden }
import ../../src/people
import ../../src/seasons { SeasonProposal }
import ../../src/varieties
import ./people_screen { is_waiting }
import ./proposal_screen { Reminder }

pub view StewardNotes(all_gardens: List<ListedGarden>, proposals: List<SeasonProposal>) {
  live everyone = Server.people.list()
  live all_varieties = Server.varieties.list()
  live newcomers = (@everyone else []).count(is_waiting)

  if @all_varieties is some(listed) and @everyone is some(accounts) {
    has_growers = all_gardens.any(it => not it.details.grower_ids.is_empty())
    if listed.is_empty() or not has_growers {
      <div class="card stack">
        <h2>{say(:title)}</h2>
        <ol class="first-steps">
          <Step
            href="/people"
            is_done={accounts.count(it => it.role is not :newcomer) > 1}
            text={say(:invite)}
          />
          <Step href="/seeds" is_done={not listed.is_empty()} text={say(:seeds)}/>
          <Step href="/gardens" is_done={has_growers} text={say(:gardens)}/>
        </ol>
        <p class="muted">{say(:then)}</p>
      </div>
    }
  }
  if @newcomers > 0 {
    <p class="alert newcomers">
      <Icon name={icons.user_plus}/><a href="/people">{say(:newcomers(@newcomers))}</a>
    </p>
  }
  for proposal in proposals { <Reminder proposal={proposal}/> }
}

view Step(is_done: Bool, text: Str, ...a) {
  <li class.done={is_done}>
    <Icon name={if is_done { icons.circle_check } else { icons.circle_dashed }}/>
    <a ...>{text}</a>
    if is_done { <span class="sr-only">{say(:done)}</span> }
  </li>
}

table Say               | text: Literal? {
  title                 | `Set up the circle`
  invite                | `Invite the growers, or let in those who have joined`
  seeds                 | `Record the species and their varieties`
  gardens               | `Record the gardens, who grows in each, and which are close`
  then                  | `Growers can then ask for turns, and you confirm what the app proposes.`
  done                  | `Done`
  newcomers(count: Int) | `{count, plural, one {# person is} other {# people are}} waiting to be let in.`
}

Say is translated
