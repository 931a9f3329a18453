// A circle of a realistic size, for the scenes that read whole screens, and for screenshots.
import calls { Edit, Seen }
import time { Date }
import server/scenarios { TestClient, day, move_clock, wait }
import ./account { signed_in }
import ../share/period { Period }
import ./gardens { GardenDetails, add_garden }
import ./lengthening
import ./people { first_steward, id_of, invited }
import ./reports { Filed, ReportDetails }
import ./requests { Request }
import ./seasons
import ./species { add_species }
import ./turns { Reason, ShownTurn, Terms }
import ./varieties { ListedVariety, VarietyDetails, add_variety }
import ./state { Grams, Harvest, HarvestYear, Name, Note }

// `ids` has each species', variety's and garden's id, by its name.
pub data Village {
  steward: TestClient,
  ana: TestClient,
  rui: TestClient,
  ines: TestClient,
  ids: Map<Text, Text> = Map(),
}

pub fn Village.id(self, name: Str) -> Text { @ids.get(name) else panic("nothing is called {name}") }

// Ana grows in Eira, Rui in Lameiro and Moinho, and Ines in Socalcos and Fonte. Lameiro is close to
// Eira and to Socalcos, but those two aren't close to each other. Moinho is close only to Fonte.
pub fn village() -> Village {
  ((ana, ana_id), (rui, rui_id), (ines, ines_id)) =
    (invited("Ana"), invited("Rui"), invited("Ines"))
  var circle = Village { steward: first_steward(), ana, rui, ines }
  circle.record_seeds("Brassica oleracea", "Cabbages", [
    ("Penca de Chaves", 2019, "From Dona Amélia's garden in Chaves"),
    ("Couve-galega", 2024, ""),
    ("Tronchuda", 2024, "Swapped at the fair in Ponte de Lima"),
  ])
  circle.record_seeds("Zea mays", "Maize", [
    ("Pigarro", 2022, "White flint, for broa"),
    ("Verdeal", 2026, ""),
  ])
  circle.record_gardens("Soajo", [("Eira", ana_id), ("Lameiro", rui_id), ("Socalcos", ines_id)])
  circle.record_gardens("Lindoso", [("Moinho", rui_id), ("Fonte", ines_id)])
  for (a, b) in [("Eira", "Lameiro"), ("Socalcos", "Lameiro"), ("Moinho", "Fonte")] {
    circle.set_close(a, b)
  }

  circle
}

// A smaller circle, in which Ana grows in Eira, Rui in Lameiro, and Ines nowhere.
pub fn two_gardens(are_close: Bool = true) -> Village {
  ((ana, ana_id), (rui, rui_id), (ines, _)) = (invited("Ana"), invited("Rui"), invited("Ines"))
  var circle = Village { steward: first_steward(), ana, rui, ines }
  circle.record_seeds("Brassica oleracea", "Cabbages", [("Penca", 2019, ""), ("Galega", 2024, "")])
  circle.record_seeds("Brassica rapa", "Turnips", [("Nabo", 2022, ""), ("Nabiça", 2023, "")])
  circle.record_gardens("Soajo", [("Eira", ana_id), ("Lameiro", rui_id)])
  if are_close { circle.set_close("Eira", "Lameiro") }
  circle
}

// A species and its varieties.
fn Village.record_seeds(
  edit self,
  botanical_name: Name,
  kind: Name,
  varieties: [(Name, HarvestYear, Note)],
) {
  @ids[kind] = add_species(@steward, botanical_name, kind)
  for (name, harvest_year, note) in varieties {
    @ids[name] = add_variety(@steward, name, @id(kind), harvest_year, note)
  }
}

// A village's gardens, each with its grower's id.
fn Village.record_gardens(edit self, place: Name, gardens: [(Name, Text)]) {
  for (name, grower_id) in gardens {
    address: Note = "Rua da Igreja {@ids.size}"
    @ids[name] = add_garden(@steward, name, [grower_id], address, village: place)
  }
}

pub fn Village.set_close(self, garden: Str, other: Str, is_close: Bool = true) {
  @steward.send(Server.gardens.set_close((@id(garden), @id(other)), is_close))
}

pub fn Village.variety(self, name: Str) -> ListedVariety {
  copy @steward.send(Server.varieties.list()).filter(it => it.id == @id(name))[0]
}

pub fn Village.edit_variety(self, name: Str, change: fn(VarietyDetails) -> VarietyDetails) {
  was = @variety(name).details
  _ = @steward.send(Server.varieties.update(@id(name), Edit.of(was, change(was))))
}

pub fn Village.set_species(self, variety: Str, kind: Str) {
  @edit_variety(variety, was => VarietyDetails { ..was, species_id: @id(kind) })
}

// `accounts` are what comes before the @ in their addresses.
pub fn Village.set_growers(self, garden: Str, accounts: [Str]) {
  was = copy @steward.send(Server.gardens.list()).filter(it => it.id == @id(garden))[0].details
  grower_ids = accounts.map(name => id_of(@steward, name))
  _ = @steward.send(
    Server.gardens.update(@id(garden), Edit.of(was, GardenDetails { ..was, grower_ids }))
  )
}

// Everyone signs in again, since a session only lasts a month.
pub fn Village.pass_days(edit self, count: Int) {
  move_clock(day * count)
  wait(3s)  // The server's jobs notice the date in this time.
  @steward = signed_in("admin")
  @ana = signed_in("ana")
  @rui = signed_in("rui")
  @ines = signed_in("ines")
}

// The clock is that many days ahead for five seconds, and is then put right.
pub fn Village.jolt_clock(edit self, count: Int) {
  move_clock(day * count)
  wait(5s)
  @pass_days(-count)
}

pub fn Village.go_to(edit self, wanted_day: Str) {
  this_day = @steward.send(Server.seasons.current_day())
  @pass_days(date(wanted_day).day_number() - this_day.day_number())
}

// ## Turns

// A day such as "04-01" is in 2027. A scene starts on March 1 of that year.
pub fn days(first: Str, last: Str) -> Period { Period { first: date(first), last: date(last) } }

pub fn date(text: Str) -> Date {
  Date.parse(text) else Date.parse("2027-{text}") else panic("not a date")
}

fn Village.grower_of(self, garden: Str) -> TestClient {
  match garden {
    "Eira" => @ana
    "Lameiro" | "Moinho" => @rui
    else => @ines
  }
}

// The garden's grower asks, and this returns the request's id.
pub fn Village.ask(self, variety: Str, garden: Str, first: Str, last: Str) -> Text {
  request = Request { garden_id: @id(garden), variety_id: @id(variety), period: days(first, last) }
  @grower_of(garden).send(Server.requests.add(request))
}

// The turn as its grower sees it.
pub fn Village.turn(self, id: Str) -> ShownTurn {
  all_turns = [@ana, @rui, @ines].flat_map(grower => grower.send(Server.turns.mine()))
  copy (all_turns.first_where(it => it.crop.id == id) else panic("there's no such turn"))
}

pub fn Village.seen(self, id: Str) -> Seen<Terms> { Seen.of(@turn(id).terms) }

pub fn Village.reasons(self, id: Str) -> List<(Text, Reason)> {
  @turn(id).clashes.map(clash => (clash.other.id, clash.reason))
}

pub fn Village.proposal(self, year: Int) -> Seen<List<Terms>> {
  proposals = @steward.send(Server.seasons.proposals())
  Seen.of(proposals.first_where(it => it.year == year)?.to_confirm else [])
}

pub fn Village.confirm(self, year: Int) {
  @steward.send(Server.seasons.confirm(year, @proposal(year)))
}

// Asks, confirms the season, and waits for its mail to go.
pub fn Village.grant(self, variety: Str, garden: Str, first: Str, last: Str) -> Text {
  id = @ask(variety, garden, first, last)
  @confirm(date(first).year)
  wait(5s)
  id
}

pub fn Village.lengthen(self, id: Str, last: Str) {
  @grower_of(@turn(id).crop.garden).send(Server.lengthening.lengthen(@seen(id), date(last)))
}

// ## Reports

pub fn seed(grams: Grams, harvested_on: Str) -> ReportDetails {
  ReportDetails { outcome: :seed(Harvest { grams, day: date(harvested_on) }) }
}

pub const no_seed = ReportDetails { outcome: :no_seed, note: "The pigeons had it" }

pub fn Village.seen_report(self, id: Str) -> Seen<Filed> {
  Seen.of(@turn(id).report?.filed else panic("it has no report"))
}

pub fn Village.accept(self, id: Str) { @steward.send(Server.reports.accept(@seen_report(id))) }
pub fn Village.reopen(self, id: Str) { @steward.send(Server.reports.reopen(@seen_report(id))) }

// The garden's grower reports seed that was harvested on that day, and a steward accepts it.
pub fn Village.harvest(self, id: Str, harvested_on: Str) {
  @grower_of(@turn(id).crop.garden).send(Server.reports.add(id, seed(120, harvested_on)))
  @accept(id)
}

// ## A circle that's under way

// A season that has been confirmed once, and has had more requests since.
pub fn busy_village() -> Village {
  circle = village()
  _ = circle.ask("Couve-galega", "Eira", "03-01", "04-20")
  _ = circle.ask("Couve-galega", "Lameiro", "03-20", "04-30")
  spare = circle.ask("Pigarro", "Fonte", "06-15", "07-20")
  circle.confirm(2027)
  circle.ines.send(Server.turns.give_back(circle.seen(spare)))
  _ = circle.ask("Tronchuda", "Moinho", "05-01", "06-10")
  _ = circle.ask("Penca de Chaves", "Socalcos", "04-15", "05-31")
  _ = circle.ask("Penca de Chaves", "Fonte", "04-20", "05-20")
  _ = circle.ask("Verdeal", "Eira", "07-01", "07-25")
  _ = circle.ask("Pigarro", "Lameiro", "07-21", "08-31")
  _ = circle.ask("Tronchuda", "Eira", "12-01", "2028-01-31")
  circle
}
