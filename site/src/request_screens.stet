// Asking for a turn, and changing a request's dates.
import editing { Draft }
import messages
import router
import time { Date }
import widgets/toasts
import ../../share/period { Period }
import ../../src/gardens { ListedGarden }
import ../../src/requests { Request }
import ../../src/seasons
import ../../src/species { ListedSpecies }
import ../../src/turns { Crop }
import ../../src/varieties { ListedVariety }
import ./forms { Field, FormButtons }
import ./layout { Shell }
import ./outlook_panel { OutlookPanel }
import ./species_list { by_common_name, full_name }

view AskScreen() at "/turns/new" in Shell {
  live all_gardens = await Server.gardens.list()
  live all_species = await Server.species.list()
  live all_varieties = await Server.varieties.list()
  live today = await Server.seasons.current_day()
  live own = @all_gardens.filter(it => it.is_mine)

  <title>{say(:ask_title)}</title>
  <header><hgroup><h1>{say(:ask_title)}</h1><p>{say(:ask_lead)}</p></hgroup></header>
  if @own.is_empty() {
    <p class="empty">{say(:no_garden)}</p>
  } else {
    <AskForm own={@own} all_species={@all_species} choices={@all_varieties} today={@today}/>
  }
}

view AskForm(
  own: List<ListedGarden>,
  all_species: List<ListedSpecies>,
  choices: List<ListedVariety>,
  today: Date,
) {
  var draft = Draft<Request>.blank().preset((edit new) => new.garden_id.set(own[0].id))

  <div class="with-form">
    <form
      class="card"
      edits={edit @draft}
      key="new"
      on.submit={
        _ = await Server.requests.add(form)
        toasts.show(say(:asked), kind: :success)
        router.push("/turns")
      }
    >
      <label>
        {say(:garden)}
        <select value={edit @draft.garden_id} required>
          for garden in own { <option value={garden.id}>{garden.details.name}</option> }
        </select>
      </label>
      <VarietySelect id={edit @draft.variety_id} all_species={all_species} choices={choices}/>
      <PeriodFields period={edit @draft.period} today={today}/>
      <FormButtons submit={say(:ask)} on.cancel={router.push("/turns")}/>
    </form>
    <div class="stack">
      if @draft.variety_id.text().is_empty() {
        <p class="empty">{say(:choose_first)}</p>
      } else {
        <OutlookPanel
          garden_id={@draft.garden_id.text()}
          variety_id={@draft.variety_id.text()}
          period={@draft.period.value()}
          on.choose={@draft.period.set(value)}
          today={today}
        />
      }
    </div>
  </div>
}

view VarietySelect(
  edit id: Draft<Text>,
  all_species: List<ListedSpecies>,
  choices: List<ListedVariety>,
) {
  <label>
    {say(:variety)}
    <select value={edit @id} required>
      <option value="">{say(:choose)}</option>
      for kind in by_common_name(all_species) {
        of_kind = choices.filter(it => it.details.species_id == kind.id)
        if of_kind.is_empty() { continue }
        <optgroup label={full_name(kind)}>
          for choice in of_kind {
            <option value={choice.id}>
              {say(:option(choice.details.name, "{choice.last_harvest}"))}
            </option>
          }
        </optgroup>
      }
    </select>
  </label>
}

view PeriodFields(edit period: Draft<Period>, today: Date) {
  <Field label={say(:first)} type="date" min="{today}" value={edit @period.first} required/>
  <Field
    label={say(:last)}
    hint={say(:last_hint)}
    type="date"
    min="{today}"
    value={edit @period.last}
    required
  />
}

view MoveScreen(id: Text) at "/turns/{id}/dates" in Shell {
  live mine = await Server.turns.mine()
  live today = await Server.seasons.current_day()

  <title>{say(:move_title)}</title>
  <header><hgroup><h1>{say(:move_title)}</h1><p>{say(:move_lead)}</p></hgroup></header>
  if @mine.first_where(it => it.crop.id == id and it.actions.has(:move)) is some(turn) {
    <MoveForm crop={turn.crop} today={@today}/>
  } else {
    <p class="empty">{say(:cannot_move)} <a href="/turns">{say(:to_my_turns)}</a></p>
  }
}

view MoveForm(crop: Crop, today: Date) {
  var draft = Draft.of(crop.period)

  <div class="with-form">
    <form
      class="card"
      edits={edit @draft}
      key={crop.id}
      on.submit={
        await Server.requests.move(crop.id, form)
        router.push("/turns")
      }
    >
      <hgroup><h2>{crop.variety}</h2><p>{crop.garden}</p></hgroup>
      <PeriodFields period={edit @draft} today={today}/>
      <FormButtons on.cancel={router.push("/turns")}/>
    </form>
    <div class="stack">
      <OutlookPanel
        garden_id={crop.garden_id}
        variety_id={crop.variety_id}
        period={@draft.value()}
        on.choose={@draft.set(value)}
        moved_id={crop.id}
        today={today}
      />
    </div>
  </div>
}

table Say                        | text: Literal? {
  ask_title                      | `Ask for a turn`
  ask_lead                       | `Say what you'd like to let flower for seed, and when.`
  no_garden                      | `You can ask for a turn once a steward has listed you in a garden.`
  garden                         | `Garden`
  variety                        | `Variety`
  choose                         | `Choose…`
  option(name: Text, year: Text) | `{name} (seed from {year})`
  choose_first                   | `Choose a variety to see who else is growing its species nearby.`
  first                          | `First flowers`
  last                           | `Last flowers`
  last_hint                      | `Allow a few days to spare. Both days are part of the turn.`
  ask                            | `Ask`
  asked                          | `Your request has been saved.`
  move_title                     | `Change the dates`
  move_lead                      | `With new dates, a request goes behind others whose seed is just as old.`
  cannot_move                    | `This request's dates can't be changed. It may have been confirmed or withdrawn.`
  to_my_turns                    | `Go to my turns`
}

Say is translated
