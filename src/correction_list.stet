// The corrections that are waiting, as the page lists them. It's a part of corrections.stet so that
// its address stays /_calls/corrections/list.
part of corrections

import server/backend { Now, User }
import ./access
import ./harvests { Crossing }
import ./turns { Crop, crop_of }

// A correction by the names that people know. A species has its botanical name, which is its own.
pub type Named = close(garden: Text, other: Text) | species(variety: Text, species: Text)

pub fn names_in(db: State, correction: Correction) -> Named {
  match correction {
    :close((a, b)) => :close(db.known_garden(a).name, db.known_garden(b).name)
    :species(variety_id, species_id) =>
      :species(db.known_variety(variety_id).name, db.known_species(species_id).botanical_name)
  }
}

pub data Holdup { crop: Crop, crossings: List<Crossing> }

pub data ListedCorrection {
  correction: Correction,
  named: Named,
  turns: List<Holdup>,  // Those that hold it up, in the order of their first days.
}

export query list(user: User, db: State, now: Now) -> List<ListedCorrection> {
  _ = access.member(user)
  all_waiting = waiting(db)
  if all_waiting.is_empty() { return [] }
  (held, neighbors) = (plan.held_turns(db, today(now)), db.neighbor_pairs())
  flowering = harvests.flowering(db)
  all_waiting.map(correction => {
    ids = Set.of(correction.crossing_pairs(held, neighbors).flat_map(((a, b)) => [a.id, b.id]))
    listed = held.filter(it => ids.has(it.id)).map(it => Holdup {
      crop: crop_of(db, it),
      crossings: flowering.crossings(db, it, today(now)),
    })

    ListedCorrection {
      correction,
      named: names_in(db, correction),
      turns: listed.sorted_by(it => it.crop.period.first),
    }
  })
}
