// Adds a garden, or edits one.
import calls
import editing { Draft }
import messages
import text_search
import widgets/combobox
import ../../src/gardens { ListedGarden }
import ../../src/people { Person }
import ./forms { Field, FormButtons, FormDialog, RemoveButton }

pub view GardenForm(listed: ListedGarden?, on.added: Text, on.close) {
  var draft = Draft.of(copy listed?.details)

  <FormDialog
    title={say(if listed is none { :new_title } else { :edit_title })}
    on.close={on.close()}
  >
    <form
      edits={edit @draft}
      key={listed?.id else "new"}
      on.submit={
        if listed is some(saved) {
          await Server.gardens.update(saved.id, form)
        } else {
          id = await Server.gardens.add(form)
          on.added(id)
        }
        on.close()
      }
    >
      <Field label={say(:name)} value={edit @draft.name} required autocomplete="off"/>
      <Field label={say(:village)} value={edit @draft.village} required/>
      <Field
        label={say(:address)}
        hint={say(:address_hint)}
        value={edit @draft.address}
        autocomplete="off"
      />
      <GrowerPicker ids={edit @draft.grower_ids}/>
      <FormButtons on.cancel={on.close()}>
        if listed is some(saved) { <RemoveGarden listed={saved}/> }
      </FormButtons>
    </form>
  </FormDialog>
}

view GrowerPicker(edit ids: Draft<List<Text>>) {
  live loaded = Server.people.list()
  live everyone = @loaded else []
  live chosen = (@ids.value() else []).filter_map(id => @everyone.first_where(it => it.id == id))
  var search = ""

  <div>
    <label for="growers">{say(:growers)}</label>
    if @loaded is not none {
      <combobox.MultiSelect
        id="growers"
        form-part={edit @ids}
        chosen={@chosen.map(option_for)}
        options={@everyone.filter(may_grow)
          .map(option_for)
          .filter(it => text_search.contains(it.label, @search))}
        on.search={@search = value}
        on.change={@ids.set(value.map(it => it.value))}
      />
    }
    <small class="muted">{say(:growers_hint)}</small>
  </div>
}

fn may_grow(person: Person) -> Bool { person.role is not :newcomer and not person.is_disabled }

// People choose their own names, so only the email address tells two of them apart.
fn option_for(person: Person) -> combobox.Option {
  combobox.Option { value: person.id, label: "{person.name} ({person.email})" }
}

view RemoveGarden(listed: ListedGarden) {
  live decision = calls.deciding_on(listed.details)

  <RemoveButton
    name={listed.details.name}
    on.remove={await Server.gardens.remove(listed.id, @decision.seen)}
  />
}

table Say      | text: Literal? {
  new_title    | `New garden`
  edit_title   | `Edit garden`
  name         | `Name`
  village      | `Village`
  address      | `Address (optional)`
  address_hint | `Only its growers and the stewards see this.`
  growers      | `Who grows here`
  growers_hint | `They can ask for turns in this garden, and give them back.`
}

Say is translated
