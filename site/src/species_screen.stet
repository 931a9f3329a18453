// The circle's species, which a steward keeps.
import icons { Icon }
import locale
import messages
import ../../src/account
import ../../src/species { ListedSpecies }
import ./forms { EditButton }
import ./layout { Shell }
import ./species_form { SpeciesForm }

view Home() at "/" in Shell {}

view SpeciesScreen() at "/species" in Shell {
  live me = await Server.account.me()
  live all_species = await Server.species.list()
  var is_adding = false

  <title>{say(:title)}</title>
  <header>
    <hgroup><h1>{say(:title)}</h1><p>{say(:lead)}</p></hgroup>
    if @me.role is :steward {
      <button class="primary" on.click={@is_adding = true}>
        <Icon name={icons.plus}/>{say(:add)}
      </button>
    }
  </header>
  if @all_species.is_empty() { <p class="empty">{say(:no_species)}</p> }
  <ul class="list">
    for listed in by_common_name(@all_species) {
      <SpeciesRow listed={listed} may_edit={@me.role is :steward}/>
    }
  </ul>
  if @is_adding {
    <SpeciesForm listed={none} on.close={@is_adding = false}/>
  }
}

view SpeciesRow(listed: ListedSpecies, may_edit: Bool) {
  var is_editing = false

  <li>
    <div>
      <strong>{listed.details.common_name}</strong>
      <small><i>{listed.details.botanical_name}</i></small>
    </div>
    if may_edit {
      <EditButton name={listed.details.common_name} on.click={@is_editing = true}/>
    }
    if @is_editing {
      <SpeciesForm listed={listed} on.close={@is_editing = false}/>
    }
  </li>
}

pub fn by_common_name(take all_species: List<ListedSpecies>) -> List<ListedSpecies> {
  locale.sort_by(edit all_species, listed => listed.details.common_name)
  all_species
}

table Say    | text: Literal? {
  title      | `Species`
  lead       | `Varieties of one species can cross, however different they look.`
  add        | `Add a species`
  no_species | `No species have been recorded yet.`
}

Say is translated
