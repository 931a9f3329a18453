// These tests break each rule in `State.rules` on purpose. The mutations never do, so nothing else
// would notice if a rule were weakened or removed.
import ./village { date, days }

fn variety(species_id: Text, harvest_year: HarvestYear) -> Variety {
  Variety { name: "A variety", species_id, harvest_year, note: "" }
}

fn turn(variety_id: Text, garden_id: Text, stage: Stage = :requested) -> Turn {
  Turn { garden_id, variety_id, period: days("04-01", "04-30"), asked_at: Moment.epoch(), stage }
}

fn new_request(variety_id: Text, garden_id: Text) -> Turn {
  Turn { ..turn(variety_id, garden_id), asked_at: Moment.epoch() + 1ms }
}

fn in_flower() -> Turn {
  Turn { ..turn("galega", "ana", :confirmed), period: days("02-20", "03-10") }
}

fn lengthened(last: Str) -> Turn {
  Turn { ..in_flower(), period: days("02-20", last), lengthened_from: date("03-10") }
}

fn report(harvested_on: Str, is_accepted: Bool = false) -> Report {
  Report { outcome: :seed(Harvest { grams: 120, day: date(harvested_on) }), note: "", is_accepted }
}

// Each garden has its grower's name, and only Ana's and Rui's are close. That Ines's is close to
// both is waiting, and so is the fava's species.
fn circle() -> State {
  var db = State {}
  for id in ["kale", "maize"] {
    db.species.put(id, Species { botanical_name: "Planta", common_name: "Plant" })
  }

  for id in ["ana", "rui", "ines"] {
    db.gardens.put(id, Garden { name: "Horta", village: "Soajo", grower_ids: [id] })
  }

  db.neighbors.put(("ana", "rui"), close_in_effect)
  db.neighbors.put(("ana", "ines"), close_and_waiting)
  db.neighbors.put(("ines", "rui"), close_and_waiting)
  db.species.put("bean", Species { botanical_name: "Vicia faba", common_name: "Favas" })
  db.varieties.put("fava", Variety { ..variety("maize", 2020), waiting_species_id: "bean" })
  db.varieties.put("galega", variety("kale", 2024))
  db.varieties.put("penca", variety("kale", 2019))
  db.varieties.put("pigarro", variety("maize", 2022))
  db.varieties.put("verdeal", variety("maize", 2026))
  db.turns.put("held", turn("galega", "ana", :confirmed))
  db.turns.put("far", turn("penca", "ines", :confirmed))
  db.confirmed_for.put("far", ["maria"])
  db.turns.put("held maize", turn("pigarro", "ines", :confirmed))
  db.turns.put("in flower", in_flower())
  db.turns.put("cut", in_flower().given_back(in_flower().period.first))
  for id in ["unreported", "reported", "accepted"] {
    db.turns.put(id, Turn { ..in_flower(), period: days("02-01", "02-10") })
  }

  db.reports.put("reported", report("02-20"))
  db.reports.put("accepted", report("02-20", is_accepted: true))
  db.turns.put("older", turn("pigarro", "rui"))
  db.turns.put("newer", turn("verdeal", "ana"))
  db
}

// Returns the first rule that stops this edit on March 1, or "" if none does.
fn broken_by(user_id: Str, make_edit: fn(edit State)) -> Text {
  broken_from(circle(), user_id, make_edit)
}

fn broken_from(before: State, user_id: Str, make_edit: fn(edit State)) -> Text {
  role: Role = if user_id == "steward" { :steward } else { :grower }
  now = days("03-01", "03-01").first.start_of_day()
  var after = copy before, tx = saved_state.fake_tx(user_id, now, role.rank())
  make_edit(edit after)
  saved_state.run_rules(before, after, edit tx)
  if tx.broken_rule is some(rule) { "{rule.text()}" } else { "" }
}

// Swapping these would misread what's saved, and no other check would notice.
expect close_in_effect and not close_and_waiting
expect for_good and not while_due

test "only a steward can set someone else's name" {
  expect broken_by(each("rui", "steward"), db => db.names.put("rui", "Rui")) == ""
  expect broken_by("ana", db => db.names.put("rui", "Rui")).contains("someone else's name")
}

test "only a steward changes the circle's records" {
  (user_id, table_number) = (each("rui", "steward"), each(0..5))
  broken = broken_by(user_id, db => match table_number {
    0 => db.species.put("pea", Species { botanical_name: "Pisum sativum", common_name: "Peas" })
    1 => db.varieties.put("verdeal", variety("maize", 1990))
    2 => db.gardens.put("rui", Garden { name: "Horta", village: "Soajo", grower_ids: ["ana"] })
    3 => db.addresses.put("ana", Private("ana", "Here"))
    else => db.neighbors.remove(("ana", "rui"))
  })

  expect if user_id == "steward" { broken == "" } else { broken.contains("the circle's records") }
}

test "anyone's change may put a waiting correction into effect, but not make or drop one" {
  expect broken_by("", db => db.neighbors.put(("ines", "rui"), close_in_effect)) == ""
  expect broken_by("", db => db.varieties.put("fava", variety("bean", 2020))) == ""
  kind = each(0..4)
  broken = broken_by("rui", db => match kind {
    0 => db.neighbors.remove(("ines", "rui"))
    1 => db.neighbors.put(("ana", "rui"), close_and_waiting)
    2 => db.varieties.put("fava", variety("maize", 2020))
    else => db.varieties.put("fava", variety("bean", 1990))
  })

  expect broken.contains("the circle's records")
}

test "anyone's change may make one wait again, but only if it took effect after today" {
  (since, is_early) = each(("03-02", true), ("03-01", false))
  var before = circle()
  before.close_since.put(("ana", "rui"), date(since))
  before.former_species.put("verdeal", FormerSpecies { species_id: "bean", until: date(since) })
  undone = Variety { ..variety("bean", 2026), waiting_species_id: "maize" }
  expect (broken_from(before, "", db => db.neighbors.put(("ana", "rui"), close_and_waiting)) == "")
    == is_early
  expect (broken_from(before, "", db => db.varieties.put("verdeal", undone)) == "") == is_early
  wrong =
    each(Variety { ..undone, species_id: "kale" }, Variety { ..undone, waiting_species_id: none })
  expect broken_from(before, "", db => db.varieties.put("verdeal", wrong))
    .contains("the circle's records")
}

test "only a garden's growers ask for it, and only a steward decides" {
  rule = "only a steward decides"
  expect broken_by("rui", db => db.turns.put("new", new_request("penca", "rui"))) == ""
  expect broken_by(each("ana", "steward"), db => db.turns.put("new", new_request("penca", "rui")))
    .contains(rule)
  expect broken_by("ana", db => db.turns.remove("older")).contains(rule)
  expect broken_by("ana", db => db.turns.put("older", turn("pigarro", "ana"))).contains(rule)
  decided = turn("pigarro", "rui", each(:confirmed, :declined))
  expect broken_by("steward", db => db.turns.put("older", decided)) == ""
  expect broken_by("rui", db => db.turns.put("older", decided)).contains(rule)
  expect broken_by("steward", db => db.turns.put("new", decided)).contains(rule)
}

test "a confirmed turn can only be ended by its growers giving it back" {
  rule = "a confirmed turn stays"
  given_back = turn("galega", "ana", :given_back)
  expect broken_by("ana", db => db.turns.put("held", given_back)) == ""
  expect broken_by(each("rui", "steward"), db => db.turns.put("held", given_back)).contains(rule)
  expect broken_by("ana", db => db.turns.put("held", turn("galega", "ana"))).contains(rule)
  expect broken_by("ana", db => db.turns.remove("held")).contains(rule)
}

test "a turn that's given back in flower keeps its days up to that one, for good" {
  rule = "a confirmed turn stays"
  freed = Turn { ..in_flower(), stage: :given_back }
  kept = Turn { ..freed, period: days("02-20", "03-01"), cut_from: freed.period }
  expect broken_by("ana", db => db.turns.put("in flower", kept)) == ""
  expect broken_by("ana", db => db.turns.put("in flower", freed)).contains(rule)
  expect broken_by("ana", db => db.turns.remove("cut")).contains(rule)
}

// The same, for Ana's change to her turn from `was`.
fn broken_by_change(was: Turn, is_now: Turn) -> Text {
  var before = circle()
  before.turns.put("in flower", was)
  broken_from(before, "ana", db => db.turns.put("in flower", is_now))
}

test "only its growers lengthen a turn, and by at most 21 days in all" {
  rule = "a confirmed turn stays"
  was = each(in_flower(), lengthened("03-20"))
  expect broken_by_change(was, lengthened("03-31")) == ""
  expect broken_by_change(was, lengthened("04-01")).contains(rule)
  expect broken_by(each("rui", "steward"), db => db.turns.put("in flower", lengthened("03-11")))
    .contains(rule)
}

test "lengthening makes the last day later, and changes nothing else" {
  longer = lengthened("03-25")
  changed = each(
    lengthened("03-19"),
    Turn { ..longer, period: days("02-21", "03-25") },
    Turn { ..longer, garden_id: "rui" },
    Turn { ..longer, variety_id: "penca" },
    Turn { ..longer, lengthened_from: none },
    Turn { ..longer, lengthened_from: date("03-20") },
  )

  expect broken_by_change(lengthened("03-20"), changed).contains("a confirmed turn stays")
}

test "a turn is lengthened only in flower, and to at most 366 days" {
  (first, last, is_fair) = each(
    ("03-01", "03-01", true),
    ("03-02", "03-04", false),
    ("02-20", "02-28", false),
    ("2026-03-05", "03-04", true),
    ("2026-03-04", "03-04", false),
  )

  was = Turn { ..in_flower(), period: days(first, last) }
  longer = Turn { ..was, period: days(first, "03-05"), lengthened_from: date(last) }
  broken = broken_by_change(was, longer)
  expect if is_fair { broken == "" } else { broken.contains("a confirmed turn stays") }
}

test "a request can't be marked as lengthened" {
  marked = Turn { ..new_request("penca", "rui"), lengthened_from: date("06-30") }
  expect broken_by("rui", db => db.turns.put("new", marked)).contains("is lengthened")
}

test "a turn can't be lengthened into one that it would cross with" {
  var before = circle()
  before.turns.put("next", Turn {
    ..turn("penca", "rui", :confirmed),
    period: days("03-15", "03-20"),
  })

  expect broken_from(before, "ana", db => db.turns.put("in flower", lengthened("03-14"))) == ""
  expect broken_from(before, "ana", db => db.turns.put("in flower", lengthened("03-15")))
    .contains("brings together")
}

test "those for whom a turn was confirmed aren't forgotten" {
  (rule, emptied) = ("aren't forgotten", Garden { name: "Horta", village: "Soajo", grower_ids: [] })
  expect broken_by("steward", db => db.gardens.put("ines", emptied)).contains(rule)
  expect broken_by("steward", db => db.confirmed_for.remove("far")).contains(rule)
  remembering = broken_by("steward", db => {
    db.confirmed_for.put("held maize", ["ines"])
    db.gardens.put("ines", emptied)
  })

  expect remembering == ""
}

test "varieties that would cross can't be brought together" {
  rule = "brings together"
  expect broken_by("steward", db => db.neighbors.put(("ana", "ines"), close_in_effect))
    .contains(rule)
  expect broken_by("steward", db => db.varieties.put("pigarro", variety("kale", 2022)))
    .contains(rule)
  confirming_both = broken_by("steward", db => {
    db.turns.put("older", turn("pigarro", "rui", :confirmed))
    db.turns.put("newer", turn("verdeal", "ana", :confirmed))
  })

  expect confirming_both.contains(rule)
}

test "two that a wrong clock brought together stop no other turn, and excuse none" {
  var before = circle()
  before.neighbors.put(("ana", "ines"), close_in_effect)
  expect broken_from(
    before,
    "steward",
    db => db.turns.put("older", turn("pigarro", "rui", :confirmed)),
  ) == ""
  expect broken_from(
    before,
    "steward",
    db => db.turns.put("newer", turn("verdeal", "ana", :confirmed)),
  ).contains("brings together")
}

test "newer seed can't be confirmed in place of older" {
  expect broken_by("steward", db => db.turns.put("newer", turn("verdeal", "ana", :confirmed)))
    .contains("what's proposed")
}

test "no turn starts in the past" {
  late = Turn { ..turn("penca", "rui"), period: days("02-28", "03-31") }
  expect broken_by("rui", db => db.turns.put("new", late)).contains("after its first day")
}

test "a request can't be put ahead of an earlier one, or keep its place with new dates" {
  (rule, may) = ("the back of the line", days("05-01", "05-31"))
  expect broken_by("rui", db => db.turns.put("new", turn("penca", "rui"))).contains(rule)
  moved = Turn { ..new_request("pigarro", "rui"), period: may }
  expect broken_by("rui", db => db.turns.put("older", moved)) == ""
  expect broken_by("rui", db => db.turns.put("older", Turn { ..moved, asked_at: Moment.epoch() }))
    .contains(rule)
}

test "only its garden's growers or a steward make, change or withdraw a report" {
  (user_id, kind) = (each("ana", "rui", "steward"), each(0..3))
  broken = broken_by(user_id, db => match kind {
    0 => db.reports.put("unreported", report("02-20"))
    1 => db.reports.put("reported", report("02-21"))
    else => db.reports.remove("reported")
  })

  expect if user_id == "rui" { broken.contains("growers report on it") } else { broken == "" }
}

test "only a steward accepts or reopens a report, and as it stands" {
  rule = "only a steward accepts"
  (id, is_accepted) = each(("reported", true), ("accepted", false))
  expect broken_by("steward", db => db.reports.put(id, report("02-20", is_accepted))) == ""
  expect broken_by("ana", db => db.reports.put(id, report("02-20", is_accepted))).contains(rule)
  expect broken_by("steward", db => db.reports.put(id, report("02-21", is_accepted))).contains(rule)
  expect broken_by("steward", db => db.reports.put("accepted", report("02-21", true)))
    .contains(rule)
  expect broken_by("steward", db => db.reports.put("unreported", report("02-21", true)))
    .contains(rule)
  expect broken_by("steward", db => db.reports.remove("accepted")).contains(rule)
}

test "a report is of a finished turn, with a harvest from its first day to today" {
  rule = "a finished turn"
  expect broken_by("ana", db => db.reports.put("reported", report(each("02-01", "03-01")))) == ""
  expect broken_by("ana", db => db.reports.put("reported", report(each("01-31", "03-02"))))
    .contains(rule)
  expect broken_by("steward", db => db.reports.put(each("in flower", "gone"), report("03-01")))
    .contains(rule)
}

test "a change to a report changes no turn or variety" {
  is_of_a_turn = each(true, false)
  broken = broken_by("steward", db => {
    db.reports.put("reported", report("02-20", is_accepted: true))
    if is_of_a_turn {
      db.turns.put("older", turn("pigarro", "rui", :declined))
    } else {
      db.varieties.put("galega", variety("kale", 2027))
    }
  })

  expect broken.contains("a report changes no turn")
}

test "nothing refers to what's gone" {
  expect broken_by("steward", db => db.species.remove(each("kale", "bean")))
    .contains("species exists")
  expect broken_by("steward", db => db.varieties.remove("verdeal")).contains("variety exists")
  expect broken_by("steward", db => db.gardens.remove("rui")).contains("garden exists")
}
