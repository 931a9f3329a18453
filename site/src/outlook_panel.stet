// Shows a grower what's flowering nearby, and how their request would fare, as they fill it in.
import icons { Icon }
import locale
import messages
import time { Date }
import ../../share/period { Period }
import ../../src/outlook { Outlook }
import ../../src/requests { Request }
import ./crossed { CrossedNote }
import ./timeline
import ./turn_card { Clashes, FreeDates, place, status_name }

pub view OutlookPanel(
  garden_id: Text,
  variety_id: Text,
  period: Period?,
  moved_id: Text? = none,
  today: Date,
  on.choose: Period,
) {
  if period is some(chosen) {
    request = Request { garden_id, variety_id, period: chosen }
    <Answer request={request} moved_id={moved_id} today={today} on.choose={on.choose(value)}/>
  } else {
    <Nearby
      garden_id={garden_id}
      variety_id={variety_id}
      moved_id={moved_id}
      extent={year_around(today, today)}
      today={today}
    />
  }
}

view Answer(request: Request, moved_id: Text?, today: Date, on.choose: Period) {
  live loaded = Server.outlook.of(request, moved_id)
  live found: Outlook? = @loaded else none
  live extent = year_around(if @found is none { today } else { request.period.first }, today)

  if @found is some(expected) {
    <div role="status" class="stack">
      <Verdict period={request.period} expected={expected} on.choose={on.choose(value)}/>
    </div>
  }
  <Nearby
    garden_id={request.garden_id}
    variety_id={request.variety_id}
    moved_id={moved_id}
    extent={@extent}
    today={today}
  >
    if @found is some(expected) {
      <div class="turn-line mine">
        <timeline.Line
          extent={@extent}
          today={today}
          period={request.period}
          status={if expected.clashes.is_empty() { :proposed } else { :clashing }}
          clashes={expected.clashes}
        >
          <strong>{say(:yours)}</strong>
        </timeline.Line>
      </div>
    }
  </Nearby>
}

view Verdict(period: Period, expected: Outlook, on.choose: Period) {
  if expected.clashes.is_empty() {
    <p class="alert success"><Icon name={icons.circle_check}/>{say(:would_be_proposed)}</p>
  } else {
    <p class="alert warning"><Icon name={icons.hourglass}/>{say(:would_wait)}</p>
    <Clashes period={period} clashes={expected.clashes}/>
  }
  if expected.free_period is some(free) {
    <FreeDates period={free}>
      <button class="small" on.click={on.choose(free)}>{say(:use_dates)}</button>
    </FreeDates>
  }
  if not expected.displaced.is_empty() {
    names = expected.displaced.map(crop => say(:crop(crop.variety, place(crop))))
    <p class="displaced">{say(:displaces(locale.list(names)))}</p>
  }
}

// `children` is a line to draw before the others.
view Nearby(
  garden_id: Text,
  variety_id: Text,
  moved_id: Text?,
  extent: Period,
  today: Date,
  children: view(),
) {
  live loaded = Server.outlook.nearby(garden_id, variety_id)
  live others =
    (@loaded else []).filter(it => it.crop.id != moved_id and it.crop.period.overlaps(extent))

  <div class="chart compact">
    <h2>{say(:title)}</h2>
    <timeline.Months extent={extent}/>
    children()
    for turn in @others key turn.crop.id {
      <timeline.Line extent={extent} today={today} period={turn.crop.period} status={turn.status}>
        <strong>{turn.crop.variety}</strong>
        <small>"{turn.crop.garden} · {status_name(turn.status)}"</small>
        <CrossedNote crossings={turn.crossings}/>
      </timeline.Line>
    }
    if @loaded is not none and @others.is_empty() { <p class="muted">{say(:nothing_nearby)}</p> }
  </div>
}

// Twelve months that have `day` near their middle, unless that would mean showing the past.
fn year_around(day: Date, today: Date) -> Period {
  first = max(day.plus_months(-5) else today, today).with_day(1)
  Period { first, last: (first.plus_months(11) else first).with_day(31) }
}

table Say                          | text: Literal? {
  use_dates                        | `Use these dates`
  title                            | `This species, in your garden and its neighbors`
  yours                            | `Your request`
  nothing_nearby                   | `Nobody else has asked for it in these months.`
  would_be_proposed                | `As things stand, this would be proposed.`
  would_wait                       | `As things stand, this would have to wait. You can still ask, and stay in line.`
  crop(variety: Text, place: Text) | `{variety} in {place}`
  displaces(crops: Text)           | `The proposal would then leave out {crops}.`
}

Say is translated
