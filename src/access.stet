// Who may see and do what. Queries and mutations get their rows from these functions, and don't
// test the user themselves. Those that only a steward may call take a `Staff`.
import server/backend { User }
import ./state { Species, State }

pub fn all_species(db: State, _user: User) -> Map<Text, Species> { db.species.all().to_map() }
