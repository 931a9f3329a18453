// One turn or request: where it stands, and what it clashes with.
import icons { Icon }
import locale
import messages
import ../../share/period { Period }
import ../../src/turns { Clash, Crop, Reason, ShownTurn, Status }
import ./crossed { Crossings }
import ./dates
import ./turn_buttons { TurnButtons }
import ./turn_report { TurnReport }

// `children` is anything else that has to be said of it.
pub view TurnCard(turn: ShownTurn, children: view()) {
  live crop = turn.crop

  <article class="turn {turn.status.name}">
    <header>
      <h3>{@crop.variety}</h3>
      <StatusBadge status={turn.status}/>
      <TurnButtons turn={turn}/>
    </header>
    <p class="when">
      <strong>{dates.span(@crop.period)}</strong>
      <span>{place(@crop)}</span>
      <span class="muted">{say(:seed(@crop.species, "{@crop.harvest_year}"))}</span>
    </p>
    children()
    if turn.lengthened_from is some(day) {
      <p class="muted">{say(:lengthened(locale.date(day, :month_and_day)))}</p>
    }
    if turn.status is :lapsed { <p class="muted">{say(:lapsed)}</p> }
    if turn.status is :declined { <p class="muted">{say(:declined)}</p> }
    if turn.is_cut_short { <p class="muted">{say(:cut_short)}</p> }
    if turn.status is not :clashing and not turn.clashes.is_empty() {
      <p class="muted">{say(:holds_up)}</p>
    }
    <Crossings crossings={turn.crossings}/>
    <Clashes period={@crop.period} clashes={turn.clashes}/>
    if turn.free_period is some(free) { <FreeDates period={free}/> }
    <TurnReport turn={turn}/>
  </article>
}

pub view StatusBadge(status: Status) {
  <span class="badge {tone(status)}">{status_name(status)}</span>
}

pub fn status_name(status: Status) -> Text { say(:status(status)) }

table tone(status: Status) -> Literal {
  :confirmed or :flowering => "success"
  :proposed                => "warning"
  :clashing                => "danger"
  else                     => ""
}

// As in "Eira (Ana and Rui)", so that people know whom to talk to.
pub fn place(crop: Crop) -> Text {
  if crop.growers.is_empty() { crop.garden } else { "{crop.garden} ({locale.list(crop.growers)})" }
}

pub view Clashes(period: Period, clashes: [Clash]) {
  if not clashes.is_empty() {
    <ul class="clashes">
      for clash in clashes key clash.other.id {
        other = clash.other
        days = period.shared_with(other.period) else continue
        <li>
          <Icon name={icons.wind}/>
          <p>
            {say(:crosses(other.variety, place(other), dates.short_span(days)))}
            " "
            <span class="muted">{say(:reason(clash.reason, "{other.harvest_year}"))}</span>
          </p>
        </li>
      }
    </ul>
  }
}

pub view FreeDates(period: Period, children: view()) {
  <p class="free-dates">
    <Icon name={icons.calendar_check}/><span>{say(:free(dates.span(period)))}</span> children()
  </p>
}

table Say                            | text: Literal? {
  free(days: Text)                   | `The nearest free dates are {days}.`
  status(status: Status)             | `{status, select, proposed {Proposed} clashing {Clashes} lapsed {Lapsed} declined {Declined} confirmed {Confirmed} flowering {In flower} over {Over} other {Given back}}`
  seed(species: Text, year: Text)    | `{species}, seed from {year}`
  lapsed                             | `Its first day passed before it was confirmed.`
  declined                           | `A steward has declined this request.`
  lengthened(day: Text)              | `Lengthened from {day}`
  cut_short                          | `It was given back in flower, so it keeps these days.`
  holds_up                           | `A correction to the records is waiting for this turn.`
  crosses(variety: Text, place: Text, days: Text) | `Would cross with {variety} in {place}, {days}.`
  reason(reason: Reason, year: Text) | `{reason, select, confirmed {That turn is already confirmed.} given_back {That turn was given back in flower, and keeps its days through today.} older_seed {Its seed is older, from {year}.} asked_first {Its seed is as old, and it asked first.} other {It comes later in line, and has those days only because of another clash.}}`
}

Say is translated
