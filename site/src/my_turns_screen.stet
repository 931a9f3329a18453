// A grower's own turns and requests, with those that need them first.
import messages
import ../../src/gardens
import ../../src/turns { ShownTurn, Status }
import ./layout { Shell }
import ./turn_buttons { AskLink }
import ./turn_card { TurnCard }

type Group = to_report | needs_you | confirmed | proposed | past

fn group_of(turn: ShownTurn) -> Group {
  if turn.report_actions.has(:make) { :to_report } else { group_by_status(turn.status) }
}

table group_by_status(status: Status) -> Group {
  :clashing or :lapsed or :declined => :needs_you
  :confirmed or :flowering          => :confirmed
  :proposed                         => :proposed
  :over or :given_back              => :past
}

view MyTurnsScreen() at "/turns" in Shell {
  live mine = await Server.turns.mine()
  live all_gardens = await Server.gardens.list()
  live has_garden = @all_gardens.any(it => it.is_mine)

  <title>{say(:title)}</title>
  <header>
    <hgroup><h1>{say(:title)}</h1><p>{say(:lead)}</p></hgroup>
    if @has_garden { <AskLink/> }
  </header>
  if @mine.is_empty() {
    <p class="empty">
      {say(if @has_garden { :no_turns } else { :no_garden })}
    </p>
  }
  for group in Group.all {
    members = @mine.filter(turn => group_of(turn) == group)
    if not members.is_empty() {
      <section class="with-heading {group.name}">
        <hgroup><h2>{say(:heading(group))}</h2><p>{say(:about(group))}</p></hgroup>
        <ul class="cards">
          for turn in if group is :past { members.reversed() } else { members } key turn.crop.id {
            <li class="card" tabindex="-1"><TurnCard turn={turn}/></li>
          }
        </ul>
      </section>
    }
  }
}

table Say               | text: Literal? {
  title                 | `My turns`
  lead                  | `Let a crop flower only once its turn is confirmed.`
  no_turns              | `You haven't asked for a turn yet.`
  no_garden             | `You can ask for a turn once a steward has listed you in a garden.`
  heading(group: Group) | `{group, select, to_report {To report} needs_you {Not granted} confirmed {Yours to flower} proposed {Waiting for the steward} other {Past turns}}`
  about(group: Group)   | `{group, select, to_report {Say what these gave, even if that was no seed.} needs_you {A request that clashes stays in line, in case the days come free. You can also change its dates.} confirmed {No later request can take these, however old its seed.} proposed {Until these are confirmed, older seed can still go ahead of them.} other {These are over, or were given back.}}`
}

Say is translated
