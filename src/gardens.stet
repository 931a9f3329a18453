// The circle's gardens, who grows in each, and which are close together.
import calls { Edit, Seen }
import server/backend { Staff, Tx, User }
import server/private_rows { Private }
import ./access
import ./access { Member }
import ./account
import ./correction_spec { is_settled }
import ./corrections
import ./crossing { are_close }
import ./roles
import ./roles { Role }
import ./spelling { is_same_name }
import ./state { Garden, Name, Note, State, database, pair_of }
import ./today { today }

pub data GardenDetails {
  name: Name,
  village: Name,
  grower_ids: List<Text> = [],
  address: Note = "",
}

// The address in `details` is blank for someone who may not see it.
pub data ListedGarden {
  key id: Text,
  details: GardenDetails,
  grower_names: List<Text>,
  neighbor_ids: List<Text>,
  waiting_ids: List<Text>,  // Those that a waiting correction says are close too.
  is_mine: Bool,
}

export query list(user: User, db: State) -> List<ListedGarden> {
  member = access.member(user)
  (gardens, neighbors) = (access.all_gardens(db, member), access.neighbors(db, member))
  in_effect = access.neighbors_in_effect(db, member)
  gardens.map((id, saved) => {
    near = gardens.keys().filter(other => other != id and are_close(neighbors, id, other))
    ListedGarden {
      id,
      details: details_of(db, member, id, saved),
      grower_names: saved.grower_ids.map(grower_id => account.name_of(db, grower_id)),
      neighbor_ids: near.filter(other => are_close(in_effect, id, other)),
      waiting_ids: near.filter(other => not are_close(in_effect, id, other)),
      is_mine: db.grows_in(member.id, id),
    }
  })
}

// The ids of the gardens that have no grower left who is let in and not disabled.
export query untended(user: User) -> List<Text> {
  var gardens = access.all_gardens(database.state(), access.member(user))
  accounts = database.members()
  gardens.retain((_, garden) => {
    not garden.grower_ids.filter_map(id => accounts.get(id)).any(roles.is_in_the_circle)
  })

  gardens.keys()
}

export mutation add(_: Staff, edit db: State, edit tx: Tx, details: GardenDetails) -> Text {
  id = tx.new_id()
  save(edit db, tx, id, details)
  id
}

export mutation update(
  staff: Staff,
  edit db: State,
  edit tx: Tx,
  id: Text,
  change: Edit<GardenDetails>,
) -> GardenDetails {
  saved = find(db, id)
  details = change.over(details_of(db, access.member(User.of_staff(staff)), id, saved))
  save(edit db, tx, id, details)
  details
}

export mutation remove(staff: Staff, edit db: State, id: Text, seen: Seen<GardenDetails>) {
  saved = db.gardens.get(id) else return
  seen.check_unchanged(details_of(db, access.member(User.of_staff(staff)), id, saved))
  if db.garden_has_turns(id) {
    fail calls.invalid("This garden has turns or requests on record, so it can't be removed.")
  }

  db.gardens.remove(id)
  db.addresses.remove(id)
  for pair in db.neighbors.all().keys() {
    if pair.0 == id or pair.1 == id { db.neighbors.remove(pair) }
  }
}

export mutation set_close(
  _: Staff,
  edit db: State,
  edit tx: Tx,
  ids: (Text, Text),
  is_close: Bool,
) {
  // Whatever turns there are, what a steward says of two gardens is kept.
  claim succeeds
    == (ids.0 != ids.1
      and (old db).gardens.row(ids.0) is not none
      and (old db).gardens.row(ids.1) is not none)
  claim if succeeds {
    (db.neighbors.row(if ids.0 < ids.1 { ids } else { (ids.1, ids.0) }) is not none) == is_close
  }

  claim identical(db.turns, old db.turns)
  claim if succeeds { is_settled(db, today(old tx.now)) }

  (id, other_id) = ids
  _ = (find(db, id), find(db, other_id))
  if id == other_id { fail calls.invalid("Choose two different gardens.") }

  pair = pair_of(id, other_id)
  if not is_close { db.neighbors.remove(pair) }
  if is_close and not db.neighbors.has(pair) {
    corrections.make(edit db, edit tx, :close(pair))
  } else {
    corrections.settle(edit db, today(tx.now))
  }
}

// Takes someone whose account is going off the list of each garden that they're in.
pub fn forget_grower(edit db: State, grower_id: Str) {
  for id in db.gardens.all().keys() {
    if not db.grows_in(grower_id, id) { continue }
    remember_growers(edit db, id)
    _ = db.gardens.update(id, garden => garden.grower_ids.retain(it => it != grower_id))
  }
}

// Call this before changing a garden's growers, so that they still hear if a turn is given back.
fn remember_growers(edit db: State, garden_id: Text) {
  for (id, turn) in db.confirmed_turns_in(garden_id) {
    db.confirmed_for.put(id, db.growers_when_confirmed(id, turn))
  }
}

fn find(db: State, id: Text) -> Garden {
  db.gardens.get(id) else fail calls.not_found("That garden has been removed.")
}

fn details_of(db: State, member: Member, id: Text, saved: Garden) -> GardenDetails {
  Garden { name, village, grower_ids } = saved
  GardenDetails { name, village, grower_ids, address: access.address(db, member, id) else "" }
}

fn save(edit db: State, tx: Tx, id: Str, details: GardenDetails) {
  GardenDetails { name, village, grower_ids, address } = details

  // An earlier release may have listed it twice, which is no reason to refuse other edits.
  if db.gardens.get(id)?.name != name { check_name(db, id, name) }

  are_members = grower_ids.all(it => (tx.members.get(it)?.role else 0) >= Role.grower.rank())
  if not are_members or Set.of(grower_ids).size < grower_ids.size {
    fail calls.invalid("Choose each grower once, from the people who have been let in.")
  }

  remember_growers(edit db, id)
  db.gardens.put(id, Garden { name, village, grower_ids })
  db.addresses.put(id, Private(id, address))
}

fn check_name(db: State, id: Str, name: Str) {
  gardens = db.gardens.all().to_map()
  if gardens.any((other_id, other) => other_id != id and is_same_name(other.name, name)) {
    fail calls.invalid("Another garden has this name.", "name")
  }
}
