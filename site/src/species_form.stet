// Adds a species or edits one, and suggests those that a Portuguese garden usually has.
import calls
import editing { Draft }
import messages
import widgets/combobox
import ../../src/species { ListedSpecies, SpeciesDetails }
import ./forms { Field, FormButtons, FormDialog, RemoveButton }
import ./usual_species

pub view SpeciesForm(listed: ListedSpecies?, on.close) {
  var draft = Draft.of(listed?.details)

  <FormDialog
    title={say(if listed is none { :new_title } else { :edit_title })}
    on.close={on.close()}
  >
    <form
      edits={edit @draft}
      key={listed?.id else "new"}
      on.submit={
        if listed is some(saved) {
          await Server.species.update(saved.id, form)
        } else {
          _ = await Server.species.add(form)
        }
        on.close()
      }
    >
      <div>
        <label for="botanical-name">{say(:botanical_name)}</label>
        <combobox.Combobox
          id="botanical-name"
          form-part={edit @draft.botanical_name}
          text={@draft.botanical_name.text()}
          options={usual_species.matching(@draft.botanical_name.text())}
          no_options=""
          required
          on.input={editing.enter(edit @draft.botanical_name, value)}
          on.pick={
            editing.enter(edit @draft.botanical_name, value.botanical_name)
            editing.enter(edit @draft.common_name, value.common_name)
          }
        >
          view row(usual) {
            <i>{usual.botanical_name}</i> <small class="muted">{usual.common_name}</small>
          }
        </combobox.Combobox>
      </div>
      <Field label={say(:common_name)} value={edit @draft.common_name} required/>
      <FormButtons on.cancel={on.close()}>
        if listed is some(saved) { <RemoveSpecies listed={saved}/> }
      </FormButtons>
    </form>
  </FormDialog>
}

view RemoveSpecies(listed: ListedSpecies) {
  live decision = calls.deciding_on(listed)

  <RemoveButton
    name={listed.details.common_name}
    on.remove={await Server.species.remove(@decision.seen)}
  />
}

table Say        | text: Literal? {
  new_title      | `New species`
  edit_title     | `Edit species`
  botanical_name | `Botanical name`
  common_name    | `Common name`
}

Say is translated
