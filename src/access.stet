// Who may see and do what. Queries and mutations get their rows from these functions, and don't
// test the user themselves. Those that only a steward may call take a `Staff`.
import calls
import time { Date }
import server/backend { User }
import server/private_rows
import ./crossing { Neighbors }
import ./roles { Role }
import ./state { Garden, Note, Report, Species, Stage, State, Turn, Variety }

// A caller who has been let in. Only `member` makes one, so whatever takes one can't skip the test.
pub check Member { pub readonly id: Text, pub readonly is_steward: Bool }

pub fn member(user: User) -> Member {
  claim succeeds == (user.role >= Role.grower.rank())
  claim if succeeds {
    result.id == user.id and result.is_steward == (user.role >= Role.steward.rank())
  }

  if user.role < Role.grower.rank() {
    fail calls.forbidden("A steward hasn't let you into the circle yet.").with_code("newcomer")
  }

  Member { id: user.id, is_steward: user.role >= Role.steward.rank() }
}

pub fn all_species(db: State, _: Member) -> Map<Text, Species> { db.species.all().to_map() }
pub fn all_varieties(db: State, _: Member) -> Map<Text, Variety> { db.varieties.all().to_map() }
pub fn all_gardens(db: State, _: Member) -> Map<Text, Garden> { db.gardens.all().to_map() }
pub fn all_turns(db: State, _: Member) -> List<(Text, Turn)> { db.turns.all().to_list() }
pub fn neighbors(db: State, _: Member) -> Neighbors { db.neighbor_pairs() }
pub fn neighbors_in_effect(db: State, _: Member) -> Neighbors { db.neighbor_pairs_in_effect() }

pub fn turns_of_variety(db: State, _: Member, id: Text) -> List<(Text, Turn)> {
  db.turns.all_with_key(it => it.variety, id).to_list()
}

pub fn address(db: State, member: Member, garden_id: Text) -> Note? {
  claim if result is not none { member.is_steward or db.grows_in(member.id, garden_id) }

  if not (member.is_steward or db.grows_in(member.id, garden_id)) { return none }
  stored = try db.addresses.get(garden_id)
  copy try stored.read(private_rows.read_as(garden_id))
}

// ## Turns

pub fn check_grows_in(db: State, member: Member, garden_id: Text) {
  if not db.grows_in(member.id, garden_id) {
    fail calls.forbidden("You can only ask for a turn in your own garden.")
  }
}

pub type TurnAction = move | withdraw | lengthen | give_back | decline

// Returns the turn if `member` may do `action` to it. Otherwise the page shows why they may not.
pub fn turn(db: State, member: Member, id: Text, action: TurnAction, today: Date) -> Turn {
  saved = db.turns.get(id) else fail calls.not_found("That request has been withdrawn.")
  if refusal(db, member, saved, action, today) is some(why) { fail why }
  saved
}

// The page offers just these.
pub fn turn_actions(db: State, member: Member, saved: Turn, today: Date) -> List<TurnAction> {
  TurnAction.all.filter(action => refusal(db, member, saved, action, today) is none)
}

fn refusal(
  db: State,
  member: Member,
  saved: Turn,
  action: TurnAction,
  today: Date,
) -> calls.CallError? {
  if action is :decline {
    if not member.is_steward {
      return calls.forbidden("Only a steward can decline a request.")
    }
  } else if not db.grows_in(member.id, saved.garden_id) {
    return calls.forbidden("Only that garden's growers can do this.")
  }

  if saved.stage is :confirmed and saved.period.last < today {
    return calls.invalid("That turn is over.")
  }

  if action is :lengthen and saved.stage is :confirmed and today < saved.period.first {
    return calls.invalid("A turn can only be lengthened once it's in flower.")
  }

  stage_refusal(action, saved.stage)
}

// The first row that matches wins.
table stage_refusal(action: TurnAction, stage: Stage) -> calls.CallError? {
  :lengthen or :give_back | :requested  => calls.invalid("That request hasn't been confirmed.")
  _                       | :requested  => none
  :lengthen or :give_back | :confirmed  => none
  :move                   | :confirmed  => calls.invalid("That turn has been confirmed, so it can't be moved.")
  :withdraw               | :confirmed  => calls.invalid("That turn has been confirmed, so it can't be withdrawn.")
  :decline                | :confirmed  => calls.invalid("That turn has been confirmed, so it can't be declined.")
  :withdraw               | :declined   => none
  _                       | :declined   => calls.invalid("A steward has declined that request.")
  _                       | :given_back => calls.invalid("That turn has been given back.")
}

// ## Reports

pub type ReportAction = make | change | withdraw | accept | reopen

pub fn report(db: State, _: Member, turn_id: Text) -> Report? { db.reports.get(turn_id) }

// Returns the turn if `member` may do `action` about its report.
pub fn turn_to_report(
  db: State,
  member: Member,
  id: Text,
  action: ReportAction,
  today: Date,
) -> Turn {
  saved = db.turns.get(id) else fail calls.not_found("That request has been withdrawn.")
  if report_refusal(db, member, id, saved, action, today) is some(why) { fail why }
  saved
}

// The page offers just these.
pub fn report_actions(
  db: State,
  member: Member,
  id: Text,
  saved: Turn,
  today: Date,
) -> List<ReportAction> {
  if not saved.is_finished(today) { return [] }
  ReportAction.all.filter(action => report_refusal(db, member, id, saved, action, today) is none)
}

fn report_refusal(
  db: State,
  member: Member,
  id: Text,
  saved: Turn,
  action: ReportAction,
  today: Date,
) -> calls.CallError? {
  if not member.is_steward {
    if action is :accept | :reopen {
      return calls.forbidden("Only a steward can accept or reopen a report.")
    }

    if not db.grows_in(member.id, saved.garden_id) {
      return calls.forbidden("Only that garden's growers or a steward can report on it.")
    }
  }

  if not saved.is_finished(today) {
    return calls.invalid("A turn can only be reported once it has finished flowering.")
  }

  report = db.reports.get(id) else {
    return if action is :make { none } else { calls.invalid("That turn has no report.") }
  }

  standing_refusal(action, report.is_accepted)
}

// The first row that matches wins.
table standing_refusal(action: ReportAction, is_accepted: Bool) -> calls.CallError? {
  :make   | _     => calls.invalid("That turn has already been reported.")
  :reopen | true  => none
  :reopen | false => calls.invalid("That report hasn't been accepted.")
  _       | true  => calls.invalid("That report has been accepted, and only a steward can reopen it.")
  _       | false => none
}
