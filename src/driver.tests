// Takes the model's steps on the real server, and compares what the two then say.
import calls { CallError, Edit, Seen }
import server/scenarios { Checkpoint, TestClient, checkpoint, wait }
import ./corrections { Correction }
import ./gardens { GardenDetails }
import ./helpers { mails_to }
import ./lengthening
import ./model { Model, Person, Preview, Seed, Step, Told, Waiting, Wish }
import ./outlook
import ./people { id_of }
import ./reports
import ./requests { Request }
import ./seasons
import ./state { HarvestYear, Name }
import ./turns { Clash, Reason, ShownTurn }
import ./varieties { VarietyDetails }
import ./village { Village, days, village }

// Each Person's, in order.
const accounts = ["admin", "ana", "rui", "ines"]

// The lists have the details that the model leaves out, and that no step changes.
pub data Driver {
  circle: Village,
  person_ids: List<Text>,
  gardens: List<GardenDetails>,
  varieties: List<VarietyDetails>,
}

pub fn Driver.new() -> Driver {
  circle = village()
  Driver {
    person_ids: accounts.map(name => id_of(circle.steward, name)),
    gardens: circle.steward.send(Server.gardens.list()).map(it => it.details),
    varieties: circle.steward.send(Server.varieties.list()).map(it => it.details),
    circle,
  }
}

// The circle that `village` sets up.
pub fn village_model() -> Model {
  seeds: List<(Text, Seed)> = [
    ("Penca de Chaves", Seed { species: "Cabbages", harvest_year: 2019 }),
    ("Couve-galega", Seed { species: "Cabbages", harvest_year: 2024 }),
    ("Tronchuda", Seed { species: "Cabbages", harvest_year: 2024 }),
    ("Pigarro", Seed { species: "Maize", harvest_year: 2022 }),
    ("Verdeal", Seed { species: "Maize", harvest_year: 2026 }),
  ]

  growers: List<(Text, List<Person>)> = [
    ("Eira", [:ana]),
    ("Lameiro", [:rui]),
    ("Socalcos", [:ines]),
    ("Moinho", [:rui]),
    ("Fonte", [:ines]),
  ]

  Model {
    today: days("03-01", "03-01").first,
    seeds: Map.of(seeds, it => it),
    growers: Map.of(growers, it => it),
    close: [("Eira", "Lameiro"), ("Socalcos", "Lameiro"), ("Moinho", "Fonte")],
  }
}

pub fn Driver.client(self, who: Person) -> TestClient {
  match who {
    :steward => @circle.steward
    :ana => @circle.ana
    :rui => @circle.rui
    :ines => @circle.ines
  }
}

// Also checks that the only mail in those days is the reminders that fall due.
pub fn Driver.pass_days(edit self, edit model: Model, count: Int) {
  (earlier, since) = (model.today, checkpoint())
  model.pass_days(count)
  @circle.pass_days(count)
  wait(20s)
  for to in Person.all {
    sent = mails_to(accounts[Int(to)], since).map(lines => lines[..lines.size - 2].join("\n"))
    expect (to, sent.sorted())
      == (to, model.reminders(to, earlier).map(it => it.join("\n")).sorted())
  }
}

pub fn Driver.jolt_clock(edit self, edit model: Model, count: Int) {
  model.jolt_clock(count)
  @circle.jolt_clock(count)
}

// Returns none if the server refuses the step, and otherwise a new request's id, or "".
pub fn Driver.take_step(self, who: Person, step: Step) -> Text? {
  @send(@client(who), step) catch CallError(refusal) {
    // A 500 would mean that one of `State.rules` had to step in.
    expect refusal.status is some(status) and 400 <= status < 500 and status != 401
    return none
  }
}

fn Driver.send(self, client: TestClient, step: Step) -> Text {
  match step {
    :ask(wish) => return client.send(Server.requests.add(@request(wish)))
    :move(id, was, period) => _ = client.send(Server.requests.move(id, Edit.of(was, period)))
    :withdraw(seen) => client.send(Server.requests.withdraw(Seen.of(seen)))
    :decline(seen) => client.send(Server.requests.decline(Seen.of(seen)))
    :lengthen(seen, last) => client.send(Server.lengthening.lengthen(Seen.of(seen), last))
    :give_back(seen) => client.send(Server.turns.give_back(Seen.of(seen)))
    :confirm(year, seen) => client.send(Server.seasons.confirm(year, Seen.of(seen)))
    :set_close((a, b), is_close) =>
      client.send(Server.gardens.set_close((@circle.id(a), @circle.id(b)), is_close))
    :set_seed(name, was, seed) => {
      change = Edit.of(@variety(name, was), @variety(name, seed))
      _ = client.send(Server.varieties.update(@circle.id(name), change))
    }
    :set_growers(name, was, growers) => {
      change = Edit.of(@garden(name, was), @garden(name, growers))
      _ = client.send(Server.gardens.update(@circle.id(name), change))
    }
    :drop(seen) => client.send(Server.corrections.drop(@correction(seen)))
    :report(id, details) => client.send(Server.reports.add(id, details))
    :change_report(id, was, details) =>
      _ = client.send(Server.reports.update(id, Edit.of(was, details)))
    :withdraw_report(seen) => client.send(Server.reports.withdraw(Seen.of(seen)))
    :accept(seen) => client.send(Server.reports.accept(Seen.of(seen)))
    :reopen(seen) => client.send(Server.reports.reopen(Seen.of(seen)))
  }

  ""
}

fn Driver.correction(self, waiting: Waiting) -> Correction {
  match waiting {
    :close((a, b)) => :close((@circle.id(a), @circle.id(b)))
    :species(variety, _, species) => :species(@circle.id(variety), @circle.id(species))
  }
}

fn Driver.request(self, wish: Wish) -> Request {
  Wish { garden, variety, period } = wish
  Request { garden_id: @circle.id(garden), variety_id: @circle.id(variety), period }
}

fn Driver.variety(self, name: Str, seed: Seed) -> VarietyDetails {
  VarietyDetails {
    ..@varieties.filter(it => it.name == name)[0],
    species_id: @circle.id(seed.species),
    harvest_year: HarvestYear.of(seed.harvest_year) else panic("not a year"),
  }
}

fn Driver.garden(self, name: Str, growers: [Person]) -> GardenDetails {
  grower_ids = growers.map(who => @person_ids[Int(who)])
  GardenDetails { ..@gardens.filter(it => it.name == name)[0], grower_ids }
}

// Checks this person's turns, one year's calendar and the proposals.
pub fn Driver.check_screens(self, model: Model, who: Person, year: Int) {
  (client, told) = (@client(who), model.told(who))
  mine = told.filter(it => model.grows(who, it.wish.garden)).sorted_by(it => it.wish.period.first)
  expect client.send(Server.turns.mine()).map(as_told) == mine
  expect client.send(Server.seasons.show(year)).turns.map(as_told) == model.calendar(who, year)

  proposals = client.send(Server.seasons.proposals())
  years = Set.of(model.open_requests().map(it => Int(it.wish.period.first.year)))
  expect proposals.map(it => it.year) == years.keys().sorted()
  for proposal in proposals {
    in_season = told.filter(it => it.wish.period.first.year == proposal.year)
    expect proposal.granted.map(as_told) == in_season.filter(it => it.status is :proposed)
    expect proposal.passed_over.map(as_told) == in_season.filter(it => it.status is :clashing)
    expect proposal.to_confirm == model.to_confirm(proposal.year)
  }
}

// Checks the steward's screen of reports, and one variety's reports.
pub fn Driver.check_reports(self, model: Model, who: Person, variety: Str) {
  ids = model.unsettled().map(it => it.id)
  unsettled = model.told(:steward).filter(it => ids.has(it.id)).sorted_by(it => it.wish.period.last)
  expect @client(:steward).send(Server.reports.unsettled()).map(as_told) == unsettled

  reported = model.told(who).filter(it => it.wish.variety == variety and it.report is not none)
  expect @client(who).send(Server.reports.of_variety(@circle.id(variety))).map(as_told)
    == reported.reversed().sorted_by(it => (it.wish.period.first, it.wish.period.last)).reversed()
}

// Checks the corrections that wait, which gardens are close, and each variety's species and years.
pub fn Driver.check_records(self, model: Model, who: Person) {
  shown = @client(who).send(Server.corrections.list())
  expect shown.size == model.corrections.size
  for waiting in model.corrections {
    ids = Set.of(model.holding_up(waiting).flat_map(((a, b)) => [a.id, b.id])).keys().sorted()
    found = shown.first_where(it => it.correction == @correction(waiting))
    expect found?.turns.map(it => it.crop.id).sorted() == ids
  }

  listed = @client(who).send(Server.gardens.list())
  for (a, b) in listed.flat_map(a => listed.map(b => (a, b))) {
    pairs: List<(Text, Text)> = [(a.details.name, b.details.name), (b.details.name, a.details.name)]
    is_waiting = pairs.any(pair => model.corrections.has(:close(pair)))
    expect a.waiting_ids.has(b.id) == is_waiting
    expect a.neighbor_ids.has(b.id) == (pairs.any(pair => model.close.has(pair)) and not is_waiting)
  }

  for variety in @client(who).send(Server.varieties.list()) {
    expect variety.last_harvest == model.last_harvests().get(variety.details.name)
    expect variety.flowered_in == model.flowered_in(variety.details.name)
    expect variety.species == model.species_of(variety.details.name)[0]
    expect variety.details == @variety(variety.details.name, model.seed(variety.details.name))
  }
}

// Checks what a grower is shown in the form, before they ask or move.
pub fn Driver.check_preview(self, model: Model, who: Person, step: Step) {
  (wish, moved_id): (Wish, Text?) = match step {
    :ask(wish) => (wish, none)
    :move(id, was, period) if model.entry(id) is some(entry) and entry.wish.period == was =>
      (Wish { ..entry.wish, period }, id)
    else => return
  }

  asking = Server.outlook.of(@request(wish), moved_id)
  if not model.grows(who, wish.garden) {
    expect @client(who).send(asking) fails e and e.kind is :forbidden
    return
  }

  shown = @client(who).send(asking).map(outlook => Preview {
    clashes: reasons(outlook.clashes),
    pushed_out: outlook.displaced.map(it => it.id),
    free_period: outlook.free_period,
  })

  expect (step, shown) == (step, model.preview(who, step))
}

// Checks all the mail that an accepted step has caused, apart from the order of its lines.
pub fn check_mail(before: Model, after: Model, by: Person, step: Step, since: Checkpoint) {
  wait(5s)
  for to in Person.all {
    sent = mails_to(accounts[Int(to)], since).map(lines => lines[..lines.size - 2].sorted())
    expect (step, to, sent) == (step, to, after.mail(to, before, by, step).map(it => it.sorted()))
  }
}

pub fn as_told(turn: ShownTurn) -> Told {
  ShownTurn { crop, status, is_cut_short, clashes, free_period, actions, .. } = turn
  wish = Wish { garden: crop.garden, variety: crop.variety, period: crop.period }
  Told {
    id: crop.id,
    wish,
    status,
    is_cut_short,
    lengthened_from: turn.lengthened_from,
    clashes: reasons(clashes),
    free_period,
    actions,
    seed_year: crop.harvest_year,
    crossings: turn.crossings
      .sorted_by(it => it.turn_id)
      .map(it => (it.variety, it.garden, it.days)),
    report: turn.report?.filed,
    verdict: turn.report?.verdict,
    report_actions: turn.report_actions,
  }
}

fn reasons(clashes: [Clash]) -> List<(Text, Reason)> {
  clashes.sorted_by(it => it.other.id).map(it => (it.other.id, it.reason))
}
