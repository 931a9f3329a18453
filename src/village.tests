// A circle of a realistic size, for the scenes that read whole screens, and for screenshots.
import server/scenarios { TestClient }
import ./gardens { GardenDetails }
import ./people { first_steward, invited }
import ./species { add_species }
import ./varieties { VarietyDetails }
import ./state { HarvestYear, Name, Note }

// `ids` has each species', variety's and garden's id, by its name.
pub data Village {
  steward: TestClient,
  ana: TestClient,
  rui: TestClient,
  ines: TestClient,
  ids: Map<Text, Text> = Map(),
}

pub fn Village.id(self, name: Str) -> Text { @ids.get(name) else panic("nothing is called {name}") }

// Ana grows in Eira, Rui in Lameiro and Moinho, and Ines in Socalcos and Fonte. Lameiro is close to
// Eira and to Socalcos, but those two aren't close to each other. Moinho is close only to Fonte.
pub fn village() -> Village {
  ((ana, ana_id), (rui, rui_id), (ines, ines_id)) =
    (invited("Ana"), invited("Rui"), invited("Ines"))
  var circle = Village { steward: first_steward(), ana, rui, ines }
  circle.add_seeds()
  circle.add_garden("Eira", "Soajo", ana_id)
  circle.add_garden("Lameiro", "Soajo", rui_id)
  circle.add_garden("Socalcos", "Soajo", ines_id)
  circle.add_garden("Moinho", "Lindoso", rui_id)
  circle.add_garden("Fonte", "Lindoso", ines_id)
  for (a, b) in [("Eira", "Lameiro"), ("Socalcos", "Lameiro"), ("Moinho", "Fonte")] {
    circle.steward.send(Server.gardens.set_close((circle.id(a), circle.id(b)), true))
  }

  circle
}

fn Village.add_garden(edit self, name: Name, place: Name, grower_id: Text) {
  details = GardenDetails {
    name,
    village: place,
    grower_ids: [grower_id],
    address: "Rua da Igreja {@ids.size}",
  }

  @ids[name] = @steward.send(Server.gardens.add(details))
}

fn Village.add_seeds(edit self) {
  @ids["Cabbages"] = add_species(@steward, "Brassica oleracea", "Cabbages")
  @ids["Maize"] = add_species(@steward, "Zea mays", "Maize")
  @add_variety("Penca de Chaves", "Cabbages", 2019, "From Dona Amélia's garden in Chaves")
  @add_variety("Couve-galega", "Cabbages", 2024, "")
  @add_variety("Tronchuda", "Cabbages", 2024, "Swapped at the fair in Ponte de Lima")
  @add_variety("Pigarro", "Maize", 2022, "White flint, for broa")
  @add_variety("Verdeal", "Maize", 2026, "")
}

fn Village.add_variety(edit self, name: Name, kind: Str, harvest_year: HarvestYear, note: Note) {
  details = VarietyDetails { name, species_id: @id(kind), harvest_year, note }
  @ids[name] = @steward.send(Server.varieties.add(details))
}
