// Who may see and do what. Queries and mutations get their rows from these functions, and don't
// test the user themselves. Those that only a steward may call take a `Staff`.
import calls
import server/backend { User }
import server/private_rows
import ./crossing { Neighbors }
import ./roles { Role }
import ./state { Garden, Note, Species, State, Variety }

// A caller who has been let in. Only `member` makes one, so whatever takes one can't skip the test.
pub check Member { pub readonly id: Text, pub readonly is_steward: Bool }

pub fn member(user: User) -> Member {
  claim succeeds == (user.role >= Role.grower.rank())

  if user.role < Role.grower.rank() {
    fail calls.forbidden("A steward hasn't let you into the circle yet.")
  }

  Member { id: user.id, is_steward: user.role >= Role.steward.rank() }
}

pub fn all_species(db: State, _: Member) -> Map<Text, Species> { db.species.all().to_map() }
pub fn all_varieties(db: State, _: Member) -> Map<Text, Variety> { db.varieties.all().to_map() }
pub fn all_gardens(db: State, _: Member) -> Map<Text, Garden> { db.gardens.all().to_map() }
pub fn neighbors(db: State, _: Member) -> Neighbors { db.neighbor_pairs() }

pub fn address(db: State, member: Member, garden_id: Text) -> Note? {
  claim if result is not none { member.is_steward or db.grows_in(member.id, garden_id) }

  if not (member.is_steward or db.grows_in(member.id, garden_id)) { return none }
  stored = try db.addresses.get(garden_id)
  copy try stored.read(private_rows.read_as(garden_id))
}
