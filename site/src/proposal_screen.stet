// What the app proposes for each season, which everyone can read and a steward confirms.
import calls
import icons { Icon }
import locale
import messages
import time { Date }
import widgets/dialog
import widgets/toasts
import ../../src/account
import ../../src/gardens
import ../../src/seasons { SeasonProposal }
import ../../src/turns { ShownTurn }
import ./layout { Shell }
import ./turn_card { TurnCard }

view ProposalScreen() at "/proposal" in Shell {
  live me = await Server.account.me()
  live proposals = await Server.seasons.proposals()
  live untended = await Server.gardens.untended()

  <title>{say(:title)}</title>
  <header><hgroup><h1>{say(:title)}</h1><p>{say(:lead)}</p></hgroup></header>
  if @proposals.is_empty() { <p class="empty">{say(:no_requests)}</p> }
  for proposal in @proposals {
    <SeasonSection proposal={proposal} untended={@untended} may_confirm={@me.role is :steward}/>
  }
}

// `untended` has the ids of the gardens that have no grower left.
view SeasonSection(proposal: SeasonProposal, untended: List<Text>, may_confirm: Bool) {
  live decision = calls.deciding_on(proposal.to_confirm)
  live year = "{proposal.year}"

  action confirm() {
    skip if running

    count = proposal.granted.size
    if await dialog.confirm(
      say(:question(count, @year)),
      detail: say(:final),
      accept: say(:confirm),
    ) {
      await Server.seasons.confirm(proposal.year, @decision.seen)
      toasts.show(say(:confirmed), kind: :success)
    }
  }

  <section>
    <header>
      <hgroup>
        <h2>{say(:season(@year))}</h2>
        <p>
          {
            if deadline(proposal) is some(day) {
              say(:deadline(locale.date(day, :long)))
            } else {
              say(:nothing_to_confirm)
            }
          }
        </p>
      </hgroup>
      if may_confirm and not proposal.granted.is_empty() {
        <button class="primary" on.click={confirm()}>
          <Icon name={icons.stamp}/>{say(:confirm_season(@year))}
        </button>
      }
    </header>
    <div class="halves">
      <Column
        heading={say(:granted(proposal.granted.size))}
        listed={proposal.granted}
        untended={untended}
      />
      <Column
        heading={say(:passed_over(proposal.passed_over.size))}
        listed={proposal.passed_over}
        untended={untended}
      />
    </div>
  </section>
}

view Column(heading: Str, listed: List<ShownTurn>, untended: List<Text>) {
  <div>
    <h3 class="column-heading">{heading}</h3>
    <ol class="cards">
      for turn in listed key turn.crop.id {
        <li class="card" tabindex="-1">
          <TurnCard turn={turn}>
            if untended.has(turn.crop.garden_id) {
              <p class="alert warning no-grower"><Icon name={icons.user_x}/>{say(:no_grower)}</p>
            }
          </TurnCard>
        </li>
      }
    </ol>
  </div>
}

// The last day on which all of it can be confirmed.
fn deadline(proposal: SeasonProposal) -> Date? {
  proposal.granted.map(it => it.crop.period.first).min()
}

// Tells a steward, on another screen, that a season is waiting for them.
pub view Reminder(proposal: SeasonProposal) {
  if deadline(proposal) is some(day) {
    <p class="alert warning reminder">
      <Icon name={icons.stamp}/>
      <span>
        {say(:waiting(proposal.granted.size, "{proposal.year}"))}
        " "
        {say(:deadline(locale.date(day, :long)))}
        " "
        <a href="/proposal">{say(:review)}</a>
      </span>
    </p>
  }
}

table Say                          | text: Literal? {
  title                            | `Proposal`
  lead                             | `Requests are taken oldest seed first. Each is granted unless it would cross with a confirmed turn, or with one granted before it.`
  no_requests                      | `No requests are waiting. Confirmed turns are on the calendar.`
  season(year: Text)               | `The {year} season`
  deadline(day: Text)              | `The first starts on {day}, and lapses unless it's confirmed by then.`
  nothing_to_confirm               | `There's nothing to confirm, unless days come free.`
  granted(count: Int)              | `To grant ({count})`
  passed_over(count: Int)          | `Waiting on a clash ({count})`
  no_grower                        | `This garden has no grower left.`
  confirm_season(year: Text)       | `Confirm the {year} season`
  question(count: Int, year: Text) | `Confirm {count, plural, one {# turn} other {# turns}} for {year}?`
  final                            | `After that, only a turn's own growers can give it up. Requests that clash stay in line.`
  confirmed                        | `The turns have been confirmed.`
  confirm                          | `Confirm`
  waiting(count: Int, year: Text)  | `{count, plural, one {# turn is} other {# turns are}} proposed for {year}.`
  review                           | `Review the proposal`
}

Say is translated
