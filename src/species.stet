// The species that the circle grows. Only varieties of one species can cross.
import calls { Edit, Seen }
import server/backend { Staff, Tx, User }
import ./access
import ./spelling { is_same_species }
import ./state { Name, Species, State }

pub data SpeciesDetails { botanical_name: Name, common_name: Name }
pub data ListedSpecies { key id: Text, details: SpeciesDetails }

export query list(user: User, db: State) -> List<ListedSpecies> {
  access.all_species(db, access.member(user))
    .map((id, saved) => ListedSpecies { id, details: details_of(saved) })
}

export mutation add(_: Staff, edit db: State, edit tx: Tx, details: SpeciesDetails) -> Text {
  id = tx.new_id()
  save(edit db, id, details)
  id
}

export mutation update(
  _: Staff,
  edit db: State,
  id: Text,
  change: Edit<SpeciesDetails>,
) -> SpeciesDetails {
  saved = db.species.get(id) else fail calls.not_found("That species has been removed.")
  details = change.over(details_of(saved))
  save(edit db, id, details)
  details
}

export mutation remove(_: Staff, edit db: State, seen: Seen<ListedSpecies>) {
  id = seen.value.id
  saved = db.species.get(id) else return
  seen.check_unchanged(ListedSpecies { id, details: details_of(saved) })
  if db.species_has_varieties(id) {
    fail calls.invalid("This species still has varieties, so it can't be removed.")
  }

  db.species.remove(id)
}

fn details_of(saved: Species) -> SpeciesDetails {
  SpeciesDetails { botanical_name: saved.botanical_name, common_name: saved.common_name }
}

fn save(edit db: State, id: Str, details: SpeciesDetails) {
  SpeciesDetails { botanical_name, common_name } = details

  // An earlier release may have listed it twice, which is no reason to refuse other edits.
  if db.species.get(id)?.botanical_name != botanical_name { check_name(db, id, botanical_name) }
  db.species.put(id, Species { botanical_name, common_name })
}

// If a species were listed twice, the varieties under each entry would be let flower together.
fn check_name(db: State, id: Str, botanical_name: Str) {
  for other_id, other in db.species.all().to_map() {
    if other_id != id and is_same_species(other.botanical_name, botanical_name) {
      fail calls.invalid(`{name} is already listed, and all its forms can cross.`, "botanical_name")
        .with_value("name", other.botanical_name)
    }
  }
}
