// The map of the gardens, beside what's known of the one that's selected.
import icons { Icon }
import locale
import messages
import ../../src/account
import ../../src/corrections
import ../../src/gardens { ListedGarden }
import ./forms { EditButton }
import ./garden_form { GardenForm }
import ./garden_map { GardenMap }
import ./layout { Shell }
import ./waiting_corrections { WaitingCorrections }

view GardensScreen(edit garden: Text = "") at "/gardens" in Shell {
  live me = await Server.account.me()
  live listed = await Server.gardens.list()
  live waiting = await Server.corrections.list()
  live is_steward = @me.role is :steward
  var is_adding = false

  // This is worked out once, so that a change of growers doesn't swap the garden that's shown.
  var own_id: Text? = copy @listed.first_where(it => it.is_mine)?.id
  live selected = @listed.min_by(it => (it.id != @garden, it.id != @own_id))

  <title>{say(:title)}</title>
  <header>
    <hgroup><h1>{say(:title)}</h1><p>{say(:lead)}</p></hgroup>
    if @is_steward {
      <button class="primary" on.click={@is_adding = true}>
        <Icon name={icons.plus}/>{say(:add)}
      </button>
    }
  </header>
  <WaitingCorrections listed={@waiting} may_drop={@is_steward}/>
  if @selected is some(shown) {
    <div class="with-aside">
      <GardenMap gardens={@listed} selected_id={shown.id} on.select={@garden = value}/>
      <GardenCard
        key={shown.id}
        garden={shown}
        others={others_by_name(@listed, shown.id)}
        may_edit={@is_steward}
      />
    </div>
  } else {
    <p class="empty">{say(:no_gardens)}</p>
  }
  if @is_adding {
    <GardenForm listed={none} on.added={@garden = value} on.close={@is_adding = false}/>
  }
}

fn others_by_name(listed: [ListedGarden], id: Str) -> List<ListedGarden> {
  var others = listed.filter(it => it.id != id)
  locale.sort_by(edit others, it => it.details.name)
  others
}

view GardenCard(garden: ListedGarden, others: List<ListedGarden>, may_edit: Bool) {
  live near = others.filter(it => garden.neighbor_ids.has(it.id)).map(it => Text(it.details.name))
    + others
      .filter(it => garden.waiting_ids.has(it.id))
      .map(it => say(:waiting_for(it.details.name)))
  var is_editing = false

  <aside class="card stack">
    <header class="row">
      <h2>{garden.details.name}</h2>
      if may_edit {
        <EditButton name={garden.details.name} on.click={@is_editing = true}/>
      }
    </header>
    <dl class="facts">
      <Fact label={say(:village)} text={garden.details.village}/>
      if not garden.details.address.is_blank() {
        <Fact label={say(:address)} text={garden.details.address}/>
      }
      <Fact label={say(:growers)} text={list_or(garden.grower_names, say(:nobody))}/>
      if not may_edit {
        <Fact label={say(:close_to)} text={list_or(@near, say(:no_neighbors))}/>
      }
    </dl>
    if may_edit and not others.is_empty() {
      <fieldset>
        <legend>{say(:close_to)}</legend>
        for other in others { <NeighborBox garden={garden} other={other}/> }
      </fieldset>
    }
    if @is_editing {
      <GardenForm listed={copy garden} on.close={@is_editing = false}/>
    }
  </aside>
}

view Fact(label: Str, text: Str) { <div><dt>{label}</dt><dd>{text}</dd></div> }

fn list_or(names: [Text], if_empty: Str) -> Text {
  if names.is_empty() { if_empty } else { locale.list(names) }
}

// The box changes at once, and goes back if the server refuses.
view NeighborBox(garden: ListedGarden, other: ListedGarden) {
  live pair = (garden.id, other.id)
  live is_saved = garden.neighbor_ids.has(other.id) or garden.waiting_ids.has(other.id)
  live is_close = Server.gardens.set_close.pending_for(@pair)?.is_close else @is_saved

  <label>
    <input
      type="checkbox"
      aria-label={say(:is_close(other.details.name))}
      checked={@is_close}
      on.change={Server.gardens.set_close(@pair, checked)}
    />
    <span>
      {other.details.name} <small class="muted">" · {other.details.village} "</small>
      if garden.waiting_ids.has(other.id) { <span class="badge warning">{say(:waiting)}</span> }
    </span>
  </label>
}

table Say                 | text: Literal? {
  title                   | `Gardens`
  lead                    | `A line joins two gardens that are close enough for pollen to pass between them. A red dashed one is a correction that's waiting.`
  add                     | `Add a garden`
  no_gardens              | `No gardens have been recorded yet.`
  village                 | `Village`
  address                 | `Address`
  growers                 | `Growers`
  nobody                  | `Nobody at present`
  close_to                | `Close to`
  no_neighbors            | `No other garden`
  waiting                 | `Waiting`
  waiting_for(name: Text) | `{name} (waiting)`
  is_close(name: Text)    | `Close to {name}`
}

Say is translated
