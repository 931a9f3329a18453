// The first screen: a year's turns and requests, by species.
import locale
import messages
import time { Date }
import widgets/dialog
import ../../share/period { Period }
import ../../src/account
import ../../src/corrections
import ../../src/gardens { ListedGarden }
import ../../src/seasons { Season }
import ../../src/turns { ShownTurn, Status }
import ./crossed { CrossedNote }
import ./layout { Shell }
import ./steward_notes { StewardNotes }
import ./timeline
import ./turn_buttons { AskLink }
import ./turn_card { TurnCard, status_name }
import ./waiting_corrections { WaitingCorrections }

view CalendarScreen(year: Int? = none, edit nearby: Bool = false) at "/" in Shell {
  live season = await Server.seasons.show(year)
  live all_gardens = await Server.gardens.list()
  live me = await Server.account.me()
  live proposals = await Server.seasons.proposals()
  live waiting = await Server.corrections.list()
  live has_garden = @all_gardens.any(it => it.is_mine)
  live standing = @season.turns.filter(
    it => it.status is not :lapsed | :declined | :given_back or it.is_cut_short
  )
  live shown = @standing.filter(it => not @nearby or is_near_mine(it.crop.garden_id, @all_gardens))

  <title>{say(:title("{@season.year}"))}</title>
  <header>
    <hgroup><h1>{say(:title("{@season.year}"))}</h1><p>{say(:lead)}</p></hgroup>
    if @has_garden { <AskLink/> }
  </header>
  if @me.role is :steward {
    <StewardNotes all_gardens={@all_gardens} proposals={@proposals}/>
  }
  <WaitingCorrections listed={@waiting} may_drop={@me.role is :steward}/>
  <div class="row">
    <nav class="years" aria-label={say(:seasons)}>
      for other in @season.years {
        <a href="/?year={other}" aria-current={if other == @season.year { "page" }}>
          "{other}"
        </a>
      }
    </nav>
    if @has_garden {
      <label class="end">
        <input type="checkbox" role="switch" checked={edit @nearby}/>{say(:nearby)}
      </label>
    }
  </div>
  if @shown.is_empty() {
    <p class="empty">
      {say(if @standing.is_empty() { :nothing_yet } else { :nothing_nearby })}
    </p>
  } else {
    <Totals shown={@shown}/>
    <Calendar season={@season} shown={@shown}/>
  }
}

fn is_near_mine(garden_id: Str, all_gardens: [ListedGarden]) -> Bool {
  all_gardens.any(
    it => it.is_mine and (it.id == garden_id or (it.neighbor_ids + it.waiting_ids).has(garden_id))
  )
}

view Totals(shown: List<ShownTurn>) {
  live confirmed = shown.filter(it => it.terms.stage is :confirmed)

  <dl class="stats">
    <div><dt>{say(:confirmed)}</dt><dd>"{@confirmed.size}"</dd></div>
    <div><dt>{say(:proposed)}</dt><dd>"{shown.count(it => it.status is :proposed)}"</dd></div>
    <div><dt>{say(:clashing)}</dt><dd>"{shown.count(it => it.status is :clashing)}"</dd></div>
    <div>
      <dt>{say(:varieties)}</dt><dd>"{Set.of(@confirmed.map(it => it.crop.variety_id)).size}"</dd>
    </div>
  </dl>
}

view Calendar(season: Season, shown: List<ShownTurn>) {
  live extent = whole_year(season.year)
  var open_id: Text? = none

  <div class="chart">
    <div class="sticky"><timeline.Months extent={@extent}/></div>
    for group in by_species(shown) {
      <h2>{group.name}</h2>
      for turn in group.turns key turn.crop.id {
        <TurnLine
          turn={turn}
          extent={@extent}
          today={season.today}
          on.click={@open_id = turn.crop.id}
        />
      }
    }
  </div>
  <Legend/>
  if season.turns.first_where(it => it.crop.id == @open_id) is some(turn) {
    <dialog.Dialog class="turn-dialog" aria-label={turn.crop.variety} on.close={@open_id = none}>
      <TurnCard turn={turn}/>
      <button class="end" autofocus on.click={@open_id = none}>{say(:close)}</button>
    </dialog.Dialog>
  }
}

view TurnLine(turn: ShownTurn, extent: Period, today: Date, ...button) {
  <button class="plain turn-line" class.mine={turn.is_mine} ...>
    <timeline.Line
      extent={extent}
      today={today}
      period={turn.crop.period}
      status={turn.status}
      clashes={turn.clashes}
    >
      <strong>{turn.crop.variety}</strong>
      <small>"{turn.crop.garden} · {status_name(turn.status)}"</small>
      <CrossedNote crossings={turn.crossings}/>
    </timeline.Line>
  </button>
}

view Legend() {
  <ul class="legend">
    for status in [Status.confirmed, Status.proposed, Status.clashing] {
      <li><span class="swatch {status.name}"></span>{status_name(status)}</li>
    }
    <li><span class="swatch overlap"></span>{say(:overlap)}</li>
    <li><span class="swatch over"></span>{status_name(:over)}</li>
    <li><span class="swatch given_back"></span>{status_name(:given_back)}</li>
    <li><span class="swatch today"></span>{say(:today)}</li>
    <li><span class="swatch own"></span>{say(:yours)}</li>
  </ul>
}

data Group { key id: Text, name: Text, turns: List<ShownTurn> }

fn by_species(shown: [ShownTurn]) -> List<Group> {
  var groups = Map<Text, Group>()
  for turn in shown.sorted_by(it => it.crop.period.first) {
    id = turn.crop.species_id
    groups.get_or_insert(id, Group { id, name: turn.crop.species, turns: [] }).turns.push(turn)
  }

  var listed = groups.values()
  locale.sort_by(edit listed, group => group.name)
  listed
}

fn whole_year(year: Int) -> Period {
  (some(first), some(last)) =
    (Date.of(year, 1, 1), Date.of(year, 12, 31)) else panic("a turn is in this year")
  Period { first, last }
}

table Say           | text: Literal? {
  title(year: Text) | `The {year} season`
  lead              | `Who lets what flower, and when. Choose a line to see where it stands.`
  seasons           | `Seasons`
  nearby            | `Only my gardens and their neighbors`
  nothing_yet       | `There are no turns or requests in this season.`
  nothing_nearby    | `There are no turns or requests in your gardens or their neighbors.`
  confirmed         | `Turns confirmed`
  proposed          | `Proposed`
  clashing          | `Waiting on a clash`
  varieties         | `Varieties with a turn`
  overlap           | `Days that clash`
  today             | `Today`
  yours             | `In your garden`
  close             | `Close`
}

Say is translated
