// These tests break each rule in `State.rules` on purpose. The mutations never do, so nothing else
// would notice if a rule were weakened or removed.

const pigarro = Variety { name: "Pigarro", species_id: "zea", harvest_year: 2020, note: "" }

fn garden_of(grower_id: Text) -> Garden {
  Garden { name: "Eira", village: "Soajo", grower_ids: [grower_id] }
}

fn is_allowed(user_id: Str, role: Role, make_edit: fn(edit State)) -> Bool {
  var before = State {}
  before.species.put("zea", Species { botanical_name: "Zea mays", common_name: "Maize" })
  var after = copy before, tx = saved_state.fake_tx(user_id, Moment.epoch(), role.rank())
  make_edit(edit after)
  saved_state.run_rules(before, after, edit tx)
  tx.broken_rule is none
}

test "only a steward can set someone else's name" {
  expect is_allowed("rui", :grower, db => db.names.put("rui", "Rui"))
  expect not is_allowed("ana", :grower, db => db.names.put("rui", "Rui"))
  expect is_allowed("ana", :steward, db => db.names.put("rui", "Rui"))
}

test "only a steward changes the circle's records" {
  maize = Species { botanical_name: "Zea mays", common_name: "Maize" }
  expect is_allowed("ana", :steward, db => db.species.put("maize", maize))
  expect not is_allowed("rui", :grower, db => db.species.put("maize", maize))
  expect not is_allowed("rui", :grower, db => db.varieties.put("pigarro", pigarro))
  expect not is_allowed("rui", :grower, db => db.gardens.put("eira", garden_of("rui")))
  expect not is_allowed("rui", :grower, db => db.addresses.put("eira", Private("eira", "Here")))
  expect not is_allowed("rui", :grower, db => db.neighbors.put(("eira", "horta"), true))
}
