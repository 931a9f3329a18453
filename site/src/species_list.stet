// The circle's species, which a steward keeps.
import icons { Icon }
import locale
import messages
import ../../src/species { ListedSpecies }
import ./forms { EditButton }
import ./species_form { SpeciesForm }

pub view SpeciesList(all_species: List<ListedSpecies>, may_edit: Bool) {
  var is_adding = false

  <section>
    <header>
      <hgroup><h2>{say(:title)}</h2><p>{say(:lead)}</p></hgroup>
      if may_edit {
        <button on.click={@is_adding = true}><Icon name={icons.plus}/>{say(:add)}</button>
      }
    </header>
    if all_species.is_empty() { <p class="empty">{say(:no_species)}</p> }
    <ul class="list species">
      for listed in by_common_name(all_species) {
        <SpeciesRow listed={listed} may_edit={may_edit}/>
      }
    </ul>
    if @is_adding {
      <SpeciesForm listed={none} on.close={@is_adding = false}/>
    }
  </section>
}

view SpeciesRow(listed: ListedSpecies, may_edit: Bool) {
  var is_editing = false

  <li>
    <div>
      <strong>{listed.details.common_name}</strong>
      <small><i>{listed.details.botanical_name}</i></small>
    </div>
    if may_edit {
      <EditButton name={listed.details.common_name} on.click={@is_editing = true}/>
    }
    if @is_editing {
      <SpeciesForm listed={listed} on.close={@is_editing = false}/>
    }
  </li>
}

// For choosing one, since two species can have the same common name.
pub fn full_name(listed: ListedSpecies) -> Text {
  "{listed.details.common_name} ({listed.details.botanical_name})"
}

pub fn by_common_name(take all_species: List<ListedSpecies>) -> List<ListedSpecies> {
  locale.sort_by(edit all_species, listed => listed.details.common_name)
  all_species
}

table Say    | text: Literal? {
  title      | `Species`
  lead       | `Varieties of one species can cross, however different they look.`
  add        | `Add a species`
  no_species | `No species have been recorded yet.`
}

Say is translated
