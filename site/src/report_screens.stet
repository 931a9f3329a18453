// The reports that a steward has to see to, and each variety's.
import messages
import ../../src/reports
import ../../src/turns { ShownTurn }
import ../../src/varieties
import ./layout { Shell }
import ./turn_card { TurnCard }

view ReportsScreen() at "/reports" in Shell {
  live unsettled = await Server.reports.unsettled()
  live to_accept = @unsettled.filter(it => it.report is not none)
  live unreported = @unsettled.filter(it => it.report is none)

  <title>{say(:title)}</title>
  <header><hgroup><h1>{say(:title)}</h1><p>{say(:lead)}</p></hgroup></header>
  <section class="with-heading to-accept">
    <hgroup><h2>{say(:to_accept(@to_accept.size))}</h2><p>{say(:about_accepting)}</p></hgroup>
    <Cards listed={@to_accept} if_empty={say(:none_to_accept)}/>
  </section>
  <section class="with-heading unreported">
    <hgroup><h2>{say(:unreported(@unreported.size))}</h2><p>{say(:about_unreported)}</p></hgroup>
    <Cards listed={@unreported} if_empty={say(:none_unreported)}/>
  </section>
}

view VarietyReportsScreen(id: Text) at "/seeds/{id}" in Shell {
  live reported = await Server.reports.of_variety(id)
  live all_varieties = await Server.varieties.list()

  if @all_varieties.first_where(it => it.id == id) is some(variety) {
    <title>{say(:variety_title(variety.details.name))}</title>
    <header>
      <hgroup>
        <h1>{say(:variety_title(variety.details.name))}</h1>
        <p>{say(:years("{variety.last_harvest}", "{variety.details.harvest_year}"))}</p>
      </hgroup>
    </header>
    <Cards listed={@reported} if_empty={say(:no_reports)}/>
  } else {
    <p class="empty">{say(:no_variety)}</p>
  }
}

view Cards(listed: List<ShownTurn>, if_empty: Str) {
  if listed.is_empty() {
    <p class="empty">{if_empty}</p>
  } else {
    <ul class="cards">
      for turn in listed key turn.crop.id {
        <li class="card" tabindex="-1"><TurnCard turn={turn}/></li>
      }
    </ul>
  }
}

table Say                        | text: Literal? {
  title                          | `Reports`
  lead                           | `A harvest counts once you accept it, unless its turn has crossed.`
  to_accept(count: Int)          | `To accept ({count})`
  about_accepting                | `To reopen an accepted report, choose its variety among the seeds.`
  none_to_accept                 | `No reports are waiting.`
  unreported(count: Int)         | `No report yet ({count})`
  about_unreported               | `These turns have finished. You can report for their growers.`
  none_unreported                | `Every finished turn has a report.`
  variety_title(name: Text)      | `Reports on {name}`
  years(last: Text, typed: Text) | `Its last harvest is {last}. That's the latest of the year that a steward typed, {typed}, and the harvests that count.`
  no_reports                     | `None of its turns has a report yet.`
  no_variety                     | `That variety has been removed.`
}

Say is translated
