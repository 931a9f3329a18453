// What the server saves, and the rules that it follows. Rows are held in memory, and each change is
// synced to a log on disk before the reply is sent.
import time { Date }
import unicode
import server/members
import server/private_rows { Private }
import server/saved_state
import server/store
import ../share/period { Period }
import ./crossing { Neighbors }
import ./roles { Role }
import ./rules
import ./today { today }

// A form shows the message that follows each `where`.
pub type UserName = Text
  where not it.is_blank() and it.char_count() <= 100, "Enter a name of up to 100 characters."

pub type Name = Text
  where not unicode.trim(it).is_empty() and it.char_count() <= 60,
    "Enter a name of up to 60 characters."

pub type Note = Text where it.char_count() <= 300, "Keep this to 300 characters."
pub type HarvestYear = Int where 1900 <= it <= 9999, "Enter a year in full, such as 2021."
pub type Grams = Int where 1 <= it <= 100_000, "Enter whole grams, from 1 to 100,000."

// Varieties refer to a species by its id, so that a slip in spelling can't hide a clash.
pub data Species { botanical_name: Name, common_name: Name }

pub data Variety {
  name: Name,
  species_id: Text,
  harvest_year: HarvestYear,
  note: Note,
  waiting_species_id: Text? = none,  // While a correction to this is waiting, it's of both species.
}

pub fn Variety.species_ids(self) -> List<Text> {
  if @waiting_species_id is some(id) { [@species_id, id] } else { [@species_id] }
}

// What a steward last chose, even if that correction is waiting.
pub fn Variety.chosen_species_id(self) -> Text { @waiting_species_id else @species_id }

// A variety's species until the day on which a correction took effect.
pub data FormerSpecies { species_id: Text, until: Date }

pub data VarietyIndexes { species: store.Index<Text> }

pub VarietyIndexes is store.Indexes<Text, Variety> {
  fn add_keys(edit self, _id: Text, variety: Variety) {
    @species.add(variety.species_id)
    if variety.waiting_species_id is some(id) { @species.add(id) }
  }
}

pub data Garden { name: Name, village: Name, grower_ids: List<Text> }

// Two gardens' key in `State.neighbors`.
pub fn pair_of(id: Text, other_id: Text) -> (Text, Text) {
  if id < other_id { (id, other_id) } else { (other_id, id) }
}

// The values in that table. They're Bools because that's how every release has saved them.
pub const close_and_waiting = false
pub const close_in_effect = true

// A turn begins as a request. Whether it's proposed isn't saved, since any change can alter that.
pub type Stage = requested | declined | confirmed | given_back

pub data Turn {
  garden_id: Text,
  variety_id: Text,
  period: Period,
  asked_at: Moment,  // Later than that of every turn that was saved before it.
  stage: Stage = :requested,

  // The dates that it had, if it was given back in flower. `period` then ends on the day that it
  // was given back.
  cut_from: Period? = none,
  lengthened_from: Date? = none,  // The last day that was confirmed, if it has been lengthened.
}

pub fn Turn.confirmed_last(self) -> Date { @lengthened_from else @period.last }

// Whether it's a request that can still be granted.
pub fn Turn.is_open(self, this_day: Date) -> Bool {
  @stage is :requested and this_day <= @period.first
}

// What's left of it if it's given back on this day.
pub fn Turn.given_back(self, this_day: Date) -> Turn {
  claim result
    == Turn { ..self, stage: :given_back, period: result.period, cut_from: result.cut_from }
  claim if @period.first <= this_day <= @period.last {
    result.is_cut_short() and result.period == Period { first: @period.first, last: this_day }
  }

  claim if this_day < @period.first { not result.is_cut_short() }
  claim if this_day < @period.first or @period.last < this_day { result.period == @period }

  if this_day < @period.first { return Turn { ..self, stage: :given_back, cut_from: none } }
  period = Period { first: @period.first, last: min(this_day, @period.last) }
  Turn { ..self, stage: :given_back, period, cut_from: @period }
}

// Whether it was given back in flower.
pub fn Turn.is_cut_short(self) -> Bool { @stage is :given_back and @cut_from is not none }

// Whether its crop flowers in its period, be that past or still to come.
pub fn Turn.flowers(self) -> Bool { @stage is :confirmed or @is_cut_short() }

// Whether it keeps other varieties away, today or later.
pub fn Turn.holds_days(self, this_day: Date) -> Bool { @flowers() and this_day <= @period.last }

pub fn Turn.is_finished(self, this_day: Date) -> Bool { @flowers() and @period.last < this_day }

pub data TurnIndexes { garden: store.Index<Text>, variety: store.Index<Text> }

pub TurnIndexes is store.Indexes<Text, Turn> {
  fn add_keys(edit self, _id: Text, turn: Turn) {
    @garden.add(turn.garden_id)
    @variety.add(turn.variety_id)
  }
}

pub data Harvest { grams: Grams, day: Date }
pub type Outcome = seed(Harvest) | no_seed

// What a finished turn gave.
pub data Report { outcome: Outcome, note: Note, is_accepted: Bool = false }

// The values in `State.reminded`, which are also saved as Bools.
pub const for_good = true    // Its reminder has been queued, or an upgrade let it off.
pub const while_due = false  // It needed none when that fell due, which a wrong clock may undo.

pub type State {
  // By user id. Show these to others, and not email addresses.
  pub names: store.Table<Text, UserName> = store.Table(),
  pub species: store.Table<Text, Species> = store.Table(),
  pub varieties: store.Table<Text, Variety, store.InMemory, VarietyIndexes> = store.Table(),
  pub gardens: store.Table<Text, Garden> = store.Table(),

  // A garden is often someone's home. Each address is kept under its garden's id, which owns it.
  pub addresses: store.Table<Text, Private<Note>> = store.Table(),

  // Each pair of gardens that are close, as `close_and_waiting` or `close_in_effect`. Those that
  // are far apart have no row.
  pub neighbors: store.Table<(Text, Text), Bool> = store.Table(),

  // When each correction that any turns crossed by took effect, in case the clock was ahead.
  pub close_since: store.Table<(Text, Text), Date> = store.Table(),
  pub former_species: store.Table<Text, FormerSpecies> = store.Table(),  // by variety id

  pub turns: store.Table<Text, Turn, store.InMemory, TurnIndexes> = store.Table(),

  // By turn id, who grew in its garden when it was confirmed. A row is only added when the garden
  // is next edited, which also serves for turns that an earlier release confirmed.
  pub confirmed_for: store.Table<Text, List<Text>> = store.Table(),
  pub reports: store.Table<Text, Report> = store.Table(),  // by turn id

  // By turn id, each turn that's to get no further reminder to report, `for_good` or `while_due`.
  pub reminded: store.Table<Text, Bool> = store.Table(),

  // Only src/upgrades.stet uses these. The first says that it has run. An earlier release had
  // reminded each turn whose last day was the second or earlier.
  pub has_let_off_finished: Bool = false,
  pub reminded_through: Date? = none,
}

pub State is store.Tables

pub const database = saved_state.Database<State>.new()

// Users sign in with an email address that they've shown is theirs. Their session is in a cookie.
pub const store_options: saved_state.Options = saved_state.Options {
  members: members.Options {
    token_transport: :cookie,
    names: :confirmed_emails,
    // So that a steward who leaves can be demoted or disabled by another.
    top_role: Role.steward.rank(),
  },
}

pub State is saved_state.Stored {
  keeps_members = true
  keeps_jobs = true
  staff_role = Role.steward.rank()  // The lowest rank for an export that takes `Staff`.

  // This runs after every change. If a rule is broken, nothing is saved.
  fn rules(before: State, after: State, edit tx: saved_state.Tx) {
    // A new table won't compile until it's listed here, as a reminder to give it a rule.
    State {
      names: _,
      species: _,
      varieties: _,
      gardens: _,
      addresses: _,
      neighbors: _,
      close_since: _,
      former_species: _,
      turns: _,
      confirmed_for: _,
      reports: _,
      reminded: _,
      has_let_off_finished: _,
      reminded_through: _,
    } = after

    this_day = today(tx.now)

    // The circle's records
    rules.people_choose_their_names(before, after, edit tx)
    rules.stewards_change_the_records(before, after, edit tx, this_day)

    // Confirmed turns
    rules.confirmed_turns_stay(before, after, edit tx, this_day)
    rules.no_request_is_lengthened(before, after, edit tx)
    rules.growers_are_remembered(before, after, edit tx)

    // Requests
    rules.turns_are_changed_by_right(before, after, edit tx)
    rules.none_start_in_the_past(before, after, edit tx, this_day)
    rules.nobody_jumps_the_line(before, after, edit tx)

    // Crossing and the proposal
    rules.none_are_brought_together(before, after, edit tx, this_day)
    rules.only_the_proposal_is_confirmed(before, after, edit tx, this_day)

    // Reports
    rules.reports_are_changed_by_right(before, after, edit tx)
    rules.reports_fit_their_turns(before, after, edit tx, this_day)
    rules.reports_change_nothing_else(before, after, edit tx)

    // Having such a line of its own is what passes theirs on, for each change to prove. Without it,
    // they'd have to be true of any two States.
    proved require true
  }

  fn invariants(before: State, after: State, edit checks: saved_state.Checks) {
    checks.guard_rule("a variety's species exists", rules.species_exist(before, after))
    checks.guard_rule("a turn's variety exists", rules.varieties_exist(before, after))
    checks.guard_rule("a turn's garden exists", rules.gardens_exist(before, after))
  }
}

// ## Rows that are known to be there
// These take an id from another saved row, and never one that a caller has sent.

pub fn State.known_species(self, id: Text) -> Species {
  @species.get(id) else panic("a species that's referred to is never removed")
}

pub fn State.known_variety(self, id: Text) -> Variety {
  @varieties.get(id) else panic("a variety that's referred to is never removed")
}

pub fn State.known_garden(self, id: Text) -> Garden {
  @gardens.get(id) else panic("a garden that's referred to is never removed")
}

// Only for one that has been confirmed, since a request can be withdrawn.
pub fn State.known_turn(self, id: Text) -> Turn {
  @turns.get(id) else panic("a turn that was confirmed is never removed")
}

// ## Other questions

pub fn State.species_has_varieties(self, species_id: Text) -> Bool {
  @varieties.count_by(it => it.species, species_id) > 0
}

pub fn State.variety_has_turns(self, id: Text) -> Bool { @turns.count_by(it => it.variety, id) > 0 }
pub fn State.garden_has_turns(self, id: Text) -> Bool { @turns.count_by(it => it.garden, id) > 0 }

pub fn State.grows_in(self, user_id: Str, garden_id: Text) -> Bool {
  claim result == (@gardens.row(garden_id) is some(garden) and garden.grower_ids.has(user_id))

  @gardens.get(garden_id)?.grower_ids.has(user_id) else false
}

pub fn State.growers_of(self, garden_id: Text) -> List<Text> { @known_garden(garden_id).grower_ids }

pub fn State.growers_when_confirmed(self, id: Text, turn: Turn) -> List<Text> {
  @confirmed_for.get(id) else @growers_of(turn.garden_id)
}

pub fn State.confirmed_turns_in(self, garden_id: Text) -> List<(Text, Turn)> {
  @turns
    .all_with_key(it => it.garden, garden_id)
    .to_list()
    .filter(((_, turn)) => turn.stage is :confirmed)
}

// This includes the pairs that are waiting.
pub fn State.neighbor_pairs(self) -> Neighbors {
  claim every pair: (Text, Text) { result.has(pair) == (@neighbors.row(pair) is not none) }

  Set.of(@neighbors.all().keys())
}

pub fn State.neighbor_pairs_in_effect(self) -> Neighbors {
  claim every pair: (Text, Text) {
    result.has(pair) == (@neighbors.row(pair) == close_in_effect)
  }

  Set.of(@neighbors.all().keys().filter(pair => @neighbors.get(pair) == close_in_effect))
}
