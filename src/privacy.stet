// Proves that the list of gardens gives nothing away about an address. Nothing calls this code.
// A claim in main.stet says that no other query reads an address.
import server/backend { User }
import server/private_rows { Private }
import ./gardens
import ./roles { Role }
import ./state { Note, State }

type Outcome<T, E> = replied(T) | refused(E)

fn outcome<T, E>(query: fn() -> T fails E) -> Outcome<T, E> {
  :replied(query() catch refusal { return :refused(refusal) })
}

// Changing a garden's address makes no difference to anyone but its growers and the stewards.
pub fn hidden_address_changes_no_reply(
  edit db: State,
  user: User,
  garden_id: Text,
  other_address: Note,
) -> ProofOnly<Bool> fails nothing {
  claim result

  // This doesn't ask src/access.stet, or a slip there would change the rule along with the code.
  is_grower = db.gardens.get(garden_id)?.grower_ids.has(user.id) else false
  if is_grower or user.role >= Role.steward.rank() { return proof_only(true) }

  before = outcome(() => gardens.list(user, db))
  db.addresses.put(garden_id, Private(garden_id, other_address))
  after = outcome(() => gardens.list(user, db))
  proof_only(identical(before, after))
}
