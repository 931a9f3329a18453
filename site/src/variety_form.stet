// Adds a variety, or edits one.
import calls
import editing { Draft }
import messages
import ../../src/species { ListedSpecies }
import ../../src/varieties { ListedVariety }
import ./forms { Field, FormButtons, FormDialog, RemoveButton }
import ./species_list { by_common_name, full_name }

pub view VarietyForm(listed: ListedVariety?, all_species: List<ListedSpecies>, on.close) {
  var draft = Draft.of(listed?.details)

  <FormDialog
    title={say(if listed is none { :new_title } else { :edit_title })}
    on.close={on.close()}
  >
    <form
      edits={edit @draft}
      key={listed?.id else "new"}
      on.submit={
        if listed is some(saved) {
          await Server.varieties.update(saved.id, form)
        } else {
          _ = await Server.varieties.add(form)
        }
        on.close()
      }
    >
      <Field label={say(:name)} value={edit @draft.name} required autocomplete="off"/>
      <label>
        {say(:species)}
        <select value={edit @draft.species_id} required>
          <option value="">{say(:choose)}</option>
          for choice in by_common_name(all_species) {
            <option value={choice.id}>{full_name(choice)}</option>
          }
        </select>
      </label>
      <Field
        label={say(:harvest_year)}
        hint={say(:harvest_hint)}
        inputmode="numeric"
        value={edit @draft.harvest_year}
        required
      />
      if listed is some(saved) {
        <p class="last-harvest">{say(:last_harvest("{saved.last_harvest}"))}</p>
      }
      <label>{say(:note)} <textarea value={edit @draft.note}></textarea></label>
      <FormButtons on.cancel={on.close()}>
        if listed is some(saved) { <RemoveVariety listed={saved}/> }
      </FormButtons>
    </form>
  </FormDialog>
}

view RemoveVariety(listed: ListedVariety) {
  live decision = calls.deciding_on(listed.details)

  <RemoveButton
    name={listed.details.name}
    on.remove={await Server.varieties.remove(listed.id, @decision.seen)}
  />
}

table Say                  | text: Literal? {
  new_title                | `New variety`
  edit_title               | `Edit variety`
  name                     | `Name`
  species                  | `Its species`
  choose                   | `Choose…`
  harvest_year             | `Year of the last harvest`
  harvest_hint             | `When the circle's newest seed of it was saved, leaving out the reports.`
  last_harvest(year: Text) | `With the reports that count, its last harvest is {year}.`
  note                     | `Where it came from (optional)`
}

Say is translated
