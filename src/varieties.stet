// The varieties that the circle keeps, and how old each one's seed is.
import calls { Edit, Seen }
import time { Date }
import server/backend { Now, Staff, Tx, User }
import ../share/period { Period }
import ./access
import ./access { Member }
import ./correction_spec { is_settled }
import ./corrections
import ./harvest_spec { are_last_harvests }
import ./harvests { Crossing, Flowering, Years, last_harvests, year_of }
import ./plan
import ./plan_spec { is_of }
import ./reports
import ./shown_spec { has_true_years }
import ./spelling { is_same_name }
import ./state { HarvestYear, Name, Note, State, Variety }
import ./today { today }

// `species_id` is what a steward last chose, even if that correction is waiting. `harvest_year`
// is what a steward typed.
pub data VarietyDetails { name: Name, species_id: Text, harvest_year: HarvestYear, note: Note = "" }

pub data ListedVariety {
  key id: Text,
  details: VarietyDetails,
  species: Text,  // The one that's in effect.
  last_harvest: Int,
  seed_age: Int,
  next_turn: Period?,  // The first confirmed turn that isn't over.
  next_crossings: List<Crossing>,  // That turn's.
  flowered_in: Int?,  // When a turn with no accepted report ended, if after the last harvest.
}

// The oldest seed comes first.
export query list(user: User, db: State, now: Now) -> List<ListedVariety> {
  claim if succeeds {
    every variety in result { has_true_years(db, today(now), variety) }
  }

  (member, this_day) = (access.member(user), today(now))
  listing = Listing {
    member,
    this_day,
    years: last_harvests(db),
    flowering: harvests.flowering(db),
  }

  listed =
    access.all_varieties(db, member).map((id, saved) => listed_variety(db, listing, id, saved))
  prove every variety in listed { has_true_years(db, this_day, variety) }
  listed.sorted_by(it => it.last_harvest)
}

// Who is looking and when, and what's worked out once for the whole list.
data Listing { member: Member, this_day: Date, years: Years, flowering: Flowering }

fn listed_variety(db: State, listing: Listing, id: Text, saved: Variety) -> ListedVariety {
  proved require are_last_harvests(db, listing.years) and db.varieties.row(id) == saved
  claim has_true_years(db, listing.this_day, result)

  Listing { member, this_day, years, flowering } = listing
  (turns, last_harvest) = (access.turns_of_variety(db, member, id), year_of(years, id))
  next = turns
    .filter(((_, it)) => it.stage is :confirmed and this_day <= it.period.last)
    .map(((turn_id, it)) => plan.bloom_of(db, years, turn_id, it))
    .min_by(it => it.period.first)
  ended_in = turns
    .filter(((turn_id, it)) => reports.is_unsettled(db, turn_id, it, this_day))
    .map(((_, it)) => Int(it.period.last.year))
  ListedVariety {
    id,
    details: details_of(saved),
    species: db.known_species(saved.species_id).common_name,
    last_harvest,
    seed_age: this_day.year - last_harvest,
    next_turn: next?.period,
    next_crossings: next.map(it => flowering.crossings(db, it, this_day)) else [],
    flowered_in: ended_in.filter(year => year > last_harvest).max(),
  }
}

export mutation add(_: Staff, edit db: State, edit tx: Tx, details: VarietyDetails) -> Text {
  id = tx.new_id()
  if db.variety_has_turns(id) { panic("no turn has a new variety's id") }
  save(edit db, edit tx, id, details)
  id
}

export mutation update(
  _: Staff,
  edit db: State,
  edit tx: Tx,
  id: Text,
  change: Edit<VarietyDetails>,
) -> VarietyDetails {
  claim if succeeds {
    db.varieties.row(id) is some(variety) and is_of(variety, result.species_id)
  }

  claim identical(db.turns, old db.turns)
  claim if succeeds { is_settled(db, today(old tx.now)) }

  saved = db.varieties.get(id) else fail calls.not_found("That variety has been removed.")
  details = change.over(details_of(saved))
  save(edit db, edit tx, id, details)
  details
}

export mutation remove(_: Staff, edit db: State, id: Text, seen: Seen<VarietyDetails>) {
  saved = db.varieties.get(id) else return
  seen.check_unchanged(details_of(saved))
  if db.variety_has_turns(id) {
    fail calls.invalid("This variety has turns or requests on record, so it can't be removed.")
  }

  db.varieties.remove(id)
}

fn details_of(saved: Variety) -> VarietyDetails {
  Variety { name, harvest_year, note, .. } = saved
  VarietyDetails { name, species_id: saved.chosen_species_id(), harvest_year, note }
}

fn save(edit db: State, edit tx: Tx, id: Text, details: VarietyDetails) {
  VarietyDetails { name, species_id, harvest_year, note } = details
  if not db.species.has(species_id) {
    fail calls.invalid("Choose one of the circle's species.", "species_id")
  }

  if harvest_year > today(tx.now).year {
    fail calls.invalid("That year hasn't come yet.", "harvest_year")
  }

  was = db.varieties.get(id)
  check_name(db, id, was, name, species_id)

  // Only a correction changes the species of a variety that's already saved.
  variety = was else Variety { name, species_id, harvest_year, note }
  db.varieties.put(id, Variety { ..variety, name, harvest_year, note })
  if species_id != variety.chosen_species_id() {
    corrections.make(edit db, edit tx, :species(id, species_id))
  } else {
    corrections.settle(edit db, today(tx.now))
  }

  // While a correction waits, it may end up in either species.
  in_effect = db.known_variety(id).species_id
  if in_effect != species_id { check_name(db, id, was, name, in_effect) }
}

// A variety that was listed twice would be kept apart from itself.
fn check_name(db: State, id: Str, was: Variety?, name: Str, species_id: Text) {
  // An earlier release may have listed it twice, which is no reason to refuse other edits.
  if was is some(saved) and saved.name == name and saved.species_ids().has(species_id) { return }

  siblings = db.varieties.all_with_key(it => it.species, species_id).to_map()
  if siblings.any((other_id, other) => other_id != id and is_same_name(other.name, name)) {
    fail calls.invalid("That species already has a variety of this name.", "name")
  }
}
