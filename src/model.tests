// The rules of SPEC.md and NOTES.md, written as plainly as possible, for tests to compare the
// server with. It uses the server's types, and must never call its functions.
import time { Date }
import ../share/period { Period }
import ./access { ReportAction, TurnAction }
import ./harvests { Verdict }
import ./reports { Filed, ReportDetails }
import ./state { Stage }
import ./turns { Reason, Status, Terms }

pub type Person = steward | ana | rui | ines
pub data Seed { species: Text, harvest_year: Int }

// Gardens, varieties and species go by their names.
pub data Wish { garden: Text, variety: Text, period: Period }

pub data Entry {
  id: Text,
  wish: Wish,
  stage: Stage = :requested,
  has_flowered: Bool = false,  // Only for one that's given back.
  confirmed_for: List<Person> = [],
  report: Filed? = none,
  added_days: Int = 0,  // By lengthening, in all.
}

// A correction that hasn't taken effect. Until it does, the variety is of its `old_species` too.
// The gardens come in the order in which they were added.
pub type Waiting =
  | close(gardens: (Text, Text))
  | species(variety: Text, old_species: Text, species: Text)

// `seeds` and `close` are what the steward has said, including the `corrections` that wait.
pub data Model {
  today: Date,
  seeds: Map<Text, Seed>,
  growers: Map<Text, List<Person>>,
  close: List<(Text, Text)>,
  corrections: List<Waiting> = [],
  line: List<Entry> = [],           // In the order in which they were asked for, or last moved.
  reminded_early: List<Text> = [],  // By a clock that was ahead.
}

// What someone can ask the server to do. Each `seen` and `was` is what they had on their screen.
pub type Step =
  | ask(wish: Wish)
  | move(id: Text, was: Period, period: Period)
  | withdraw(seen: Terms)
  | decline(seen: Terms)
  | lengthen(seen: Terms, last: Date)
  | give_back(seen: Terms)
  | confirm(year: Int, seen: List<Terms>)
  | set_close(gardens: (Text, Text), is_close: Bool)
  | set_seed(variety: Text, was: Seed, seed: Seed)
  | set_growers(garden: Text, was: List<Person>, growers: List<Person>)
  | drop(seen: Waiting)
  | report(id: Text, details: ReportDetails)
  | change_report(id: Text, was: ReportDetails, details: ReportDetails)
  | withdraw_report(seen: Filed)
  | accept(seen: Filed)
  | reopen(seen: Filed)

// ## The proposal

pub fn Model.seed(self, variety: Str) -> Seed { @seeds.get(variety) else panic("no such variety") }
pub fn Model.entry(self, id: Str) -> Entry? { copy try @line.first_where(it => it.id == id) }
pub fn Entry.terms(self) -> Terms { Terms { id: @id, period: @wish.period, stage: @stage } }

pub fn Model.grows(self, who: Person, garden: Str) -> Bool {
  @growers.get(garden)?.has(who) else false
}

// The one that's in effect comes first.
pub fn Model.species_of(self, variety: Str) -> List<Text> {
  @corrections.filter_map(it => if it is :species(name, was, _) and name == variety {
    some(was)
  } else {
    none
  }) + [@seed(variety).species]
}

pub fn Model.cross(self, a: Wish, b: Wish) -> Bool {
  max(a.period.first, b.period.first) <= min(a.period.last, b.period.last)
    and a.variety != b.variety
    and @species_of(a.variety).any(it => @species_of(b.variety).has(it))
    and (a.garden == b.garden
      or @close.has((a.garden, b.garden))
      or @close.has((b.garden, a.garden)))
}

pub fn Model.held(self) -> List<Entry> {
  @line.filter(
    it => (it.stage is :confirmed or it.has_flowered) and not (it.wish.period.last < @today)
  )
}

pub fn Model.open_requests(self) -> List<Entry> {
  @line.filter(it => it.stage is :requested and not (it.wish.period.first < @today))
}

// Takes the oldest seed that's still possible, strikes out all that it would cross, and repeats.
pub fn Model.proposed(self) -> List<Entry> {
  (held, years) = (@held(), @last_harvests())
  var left = @open_requests().filter(it => not held.any(turn => @cross(it.wish, turn.wish)))
  var chosen = List<Entry>()
  while left.map(it => it.seed_year(years)).min() is some(oldest) {
    next = copy left.filter(it => it.seed_year(years) == oldest)[0]
    left.retain(it => it.id != next.id and not @cross(it.wish, next.wish))
    chosen.push(next)
  }

  chosen
}

pub fn Model.to_confirm(self, year: Int) -> List<Terms> {
  @proposed()
    .filter(it => it.wish.period.first.year == year)
    .map(it => it.terms())
    .sorted_by(it => it.id)
}

// ## Harvests

fn Entry.is_granted(self) -> Bool { @stage is :confirmed or @has_flowered }

pub fn Model.finished(self) -> List<Entry> {
  @line.filter(it => it.is_granted() and it.wish.period.last < @today)
}

// Each turn that it has crossed with, in the order of their ids, and the days that they've shared.
pub fn Model.crossed_with(self, entry: Entry) -> List<(Entry, Period)> {
  others =
    @line.filter(it => entry.is_granted() and it.is_granted() and @cross(entry.wish, it.wish))
  others.sorted_by(it => it.id).filter_map(other => {
    shared = entry.wish.period.first.through(entry.wish.period.last)
      .filter(day => day <= @today and other.wish.period.first <= day <= other.wish.period.last)
    (other, Period { first: try shared.min(), last: try shared.max() })
  })
}

pub fn Model.verdict(self, entry: Entry) -> Verdict? {
  report = try entry.report
  if report.details.outcome is :no_seed { return :no_seed }
  if not @crossed_with(entry).is_empty() { return :crossed }
  if report.is_accepted { :counts } else { :not_accepted }
}

pub fn Model.last_harvests(self) -> Map<Text, Int> {
  var years = Map.of(@seeds.keys(), name => (name, @seed(name).harvest_year))
  for entry in @line {
    if @verdict(entry) == :counts and entry.report?.details.outcome is some(:seed(harvest)) {
      years[entry.wish.variety] = max(entry.seed_year(years), harvest.day.year)
    }
  }

  years
}

fn Entry.seed_year(self, years: Map<Text, Int>) -> Int {
  years.get(@wish.variety) else panic("no such variety")
}

pub fn Model.unsettled(self) -> List<Entry> {
  @finished().filter(it => it.report?.is_accepted != true)
}

pub fn Model.flowered_in(self, variety: Str) -> Int? {
  years = @last_harvests()
  @unsettled()
    .filter(it => it.wish.variety == variety and it.wish.period.last.year > it.seed_year(years))
    .map(it => Int(it.wish.period.last.year))
    .max()
}

fn Model.report_actions(self, who: Person, entry: Entry) -> List<ReportAction> {
  may_report = @finished().has(entry) and (who is :steward or @grows(who, entry.wish.garden))
  is_accepted = entry.report?.is_accepted
  ReportAction.all.filter(action => match action {
    :make => may_report and is_accepted is none
    :change | :withdraw => may_report and is_accepted == false
    :accept => who is :steward and is_accepted == false
    :reopen => who is :steward and is_accepted == true
  })
}

fn Model.may_report(
  self,
  who: Person,
  action: ReportAction,
  id: Str,
  details: ReportDetails,
) -> Bool {
  entry = @entry(id) else return false
  @report_actions(who, entry).has(action) and match details.outcome {
    :seed(harvest) => entry.wish.period.first.through(@today).has(harvest.day)
    :no_seed => true
  }
}

fn Model.may_decide(self, who: Person, action: ReportAction, seen: Filed) -> Bool {
  @entry(seen.turn_id) is some(entry)
    and entry.report == seen
    and @report_actions(who, entry).has(action)
}

// ## Corrections

// The held turns that would cross by it.
pub fn Model.holding_up(self, correction: Waiting) -> List<(Entry, Entry)> {
  held = @held()
  held.flat_map(a => held.map(b => (a, b))).filter(((a, b)) => {
    @cross(a.wish, b.wish) and match correction {
      :close(gardens) => (a.wish.garden, b.wish.garden) == gardens
      :species(variety, _, species) =>
        a.wish.variety == variety and @species_of(b.wish.variety).has(species)
    }
  })
}

fn Model.settle(edit self) {
  while @corrections.find_where(it => @holding_up(it).is_empty()) is some(at) {
    _ = @corrections.remove(at)
  }
}

// ## Steps

pub fn Model.pass_days(edit self, count: Int) {
  @today = plus(@today, count)
  @settle()
}

// The clock is that many days ahead for a moment. Only reminders show that afterward.
pub fn Model.jolt_clock(edit self, count: Int) {
  due = @line.filter(it => it.is_granted() and plus(it.wish.period.last, 60) <= plus(@today, count))
  @reminded_early += due
    .filter(it => it.report is none and @growers.get(it.wish.garden)?.size != 0)
    .map(it => it.id)
}

// Returns whether the step is accepted. A new request is given `new_id`.
pub fn Model.take_step(edit self, who: Person, step: Step, new_id: Text) -> Bool {
  self = @after(who, step, new_id) else return false
  @settle()
  true
}

// The model after the step, or none if that's refused. The functions that it calls answer likewise.
fn Model.after(self, who: Person, step: Step, new_id: Text) -> Model? {
  match step {
    :ask(wish) => @ask(who, wish, new_id)
    :move(id, was, period) => @move(who, id, was, period)
    :withdraw(seen) => @withdraw(who, seen)
    :decline(seen) => @decline(who, seen)
    :lengthen(seen, last) => @lengthen(who, seen, last)
    :give_back(seen) => @give_back(who, seen)
    :confirm(year, seen) => @confirm(who, year, seen)
    :set_close(gardens, is_close) => @set_close(who, gardens, is_close)
    :set_seed(variety, was, seed) => @set_seed(who, variety, was, seed)
    :set_growers(garden, was, growers) => @set_growers(who, garden, was, growers)
    :drop(seen) => @drop(who, seen)
    :report(id, details) => @report(who, :make, id, details)
    :change_report(id, was, details) => @change_report(who, id, was, details)
    :withdraw_report(seen) => @decide(who, :withdraw, seen, none)
    :accept(seen) => @decide(who, :accept, seen, Filed { ..seen, is_accepted: true })
    :reopen(seen) => @decide(who, :reopen, seen, Filed { ..seen, is_accepted: false })
  }
}

// ## Steps about turns

fn Model.ask(self, who: Person, wish: Wish, id: Text) -> Model? {
  if not @may_ask(who, wish, id) { return none }
  Model { ..self, line: @line + [Entry { id, wish }] }
}

fn Model.move(self, who: Person, id: Text, was: Period, period: Period) -> Model? {
  entry = try @entry(id)
  if entry.wish.period != was or not @actions(who, entry).has(:move) { return none }
  if period == was { return copy self }
  wish = Wish { ..entry.wish, period }
  if not @may_ask(who, wish, id) { return none }
  Model { ..self, line: @line.filter(it => it.id != id) + [Entry { id, wish }] }
}

fn Model.withdraw(self, who: Person, seen: Terms) -> Model? {
  if not @may(who, :withdraw, seen) { return none }
  Model { ..self, line: @line.filter(it => it.id != seen.id) }
}

fn Model.decline(self, who: Person, seen: Terms) -> Model? {
  if not @may(who, :decline, seen) { return none }
  var next = copy self
  next.set_stage(seen.id, :declined)
  next
}

fn Model.lengthen(self, who: Person, seen: Terms, last: Date) -> Model? {
  if not @may(who, :lengthen, seen) or last <= seen.period.last { return none }
  added = seen.period.last.through(last).filter(day => day != seen.period.last)
  var next = copy self
  for edit entry in next.line {
    if entry.id != seen.id { continue }
    entry.wish.period = Period { first: seen.period.first, last }
    entry.added_days += added.size
    if entry.added_days > 21 or seen.period.first.through(last).size > 366 { return none }
    taken = @goes_ahead_of(entry)
    if not added.all(day => @is_free_on(day, entry.wish, taken)) { return none }
  }

  next
}

fn Model.give_back(self, who: Person, seen: Terms) -> Model? {
  if not @may(who, :give_back, seen) { return none }
  var next = copy self
  next.set_stage(seen.id, :given_back)
  for edit entry in next.line {
    if entry.id != seen.id or @today < seen.period.first { continue }
    entry.wish.period = Period { first: seen.period.first, last: @today }
    entry.has_flowered = true
  }

  next
}

fn Model.confirm(self, who: Person, year: Int, seen: List<Terms>) -> Model? {
  if who is not :steward or seen != @to_confirm(year) { return none }
  var next = copy self
  for terms in seen { next.set_stage(terms.id, :confirmed) }
  next
}

fn Model.set_stage(edit self, id: Str, stage: Stage) {
  for edit entry in @line {
    if entry.id != id { continue }
    entry.stage = stage
    if stage is :confirmed {
      entry.confirmed_for = @growers.get(entry.wish.garden) else []
    }
  }
}

fn Model.may(self, who: Person, action: TurnAction, seen: Terms) -> Bool {
  @entry(seen.id) is some(entry) and entry.terms() == seen and @actions(who, entry).has(action)
}

pub fn Model.actions(self, who: Person, entry: Entry) -> List<TurnAction> {
  is_theirs = @grows(who, entry.wish.garden)
  TurnAction.all.filter(action => match action {
    :move => is_theirs and entry.stage is :requested
    :withdraw => is_theirs and entry.stage is :requested | :declined
    :lengthen => is_theirs
      and entry.stage is :confirmed
      and entry.wish.period.first <= @today <= entry.wish.period.last
    :give_back => is_theirs and entry.stage is :confirmed and @today <= entry.wish.period.last
    :decline => who is :steward and entry.stage is :requested
  })
}

fn Model.may_ask(self, who: Person, wish: Wish, id: Text) -> Bool {
  others = (@open_requests() + @held()).filter(it => it.id != id and it.wish.garden == wish.garden)
  @grows(who, wish.garden)
    and @may_start(wish.period)
    and wish.period.first.through(wish.period.last).size <= 366
    and others.all(it => it.wish != wish or it.stage is :given_back)
    and others.count(it => it.stage is :requested) < 50
}

// What a turn can't be lengthened into.
fn Model.goes_ahead_of(self, turn: Entry) -> List<Entry> {
  years = @last_harvests()
  @held() + @proposed().filter(it => it.seed_year(years) < turn.seed_year(years))
}

fn Model.is_free_on(self, day: Date, wish: Wish, taken: [Entry]) -> Bool {
  that_day = Wish { ..wish, period: Period { first: day, last: day } }
  not taken.any(it => @cross(that_day, it.wish))
}

fn Model.may_start(self, period: Period) -> Bool {
  @today <= period.first and [@today.year, @today.year + 1].has(period.first.year)
}

// ## Steps about the records

fn Model.set_close(self, who: Person, gardens: (Text, Text), is_close: Bool) -> Model? {
  (a, b) = gardens
  if who is not :steward or a == b { return none }
  var next = copy self
  if is_close == (@close.has((a, b)) or @close.has((b, a))) { return next }
  next.close.retain(pair => pair != (a, b) and pair != (b, a))
  next.corrections.retain(it => it != :close((a, b)) and it != :close((b, a)))
  if is_close {
    next.close.push((a, b))
    in_order = @growers.keys().filter(it => it == a or it == b)
    next.corrections.push(:close((in_order[0], in_order[1])))
  }

  next
}

fn Model.set_seed(self, who: Person, variety: Text, was: Seed, seed: Seed) -> Model? {
  if who is not :steward or was != @seed(variety) { return none }
  if seed.harvest_year > @today.year { return none }
  var next = copy self
  next.seeds[variety] = seed
  in_effect = copy @species_of(variety)[0]
  next.corrections.retain(it => it != :species(variety, in_effect, was.species))
  if seed.species != in_effect {
    next.corrections.push(:species(variety, in_effect, seed.species))
  }

  next
}

fn Model.set_growers(
  self,
  who: Person,
  garden: Text,
  was: List<Person>,
  growers: List<Person>,
) -> Model? {
  if who is not :steward or @growers.get(garden) != was { return none }
  var next = copy self
  next.growers[garden] = growers
  next
}

fn Model.drop(self, who: Person, seen: Waiting) -> Model? {
  if who is not :steward or not @corrections.has(seen) { return none }
  var next = copy self
  next.corrections.retain(it => it != seen)
  match seen {
    :close((a, b)) => next.close.retain(pair => pair != (a, b) and pair != (b, a))
    :species(variety, old_species, _) => next.seeds[variety] = Seed {
      ..@seed(variety),
      species: old_species,
    }
  }

  next
}

// ## Steps about reports

fn Model.report(
  self,
  who: Person,
  action: ReportAction,
  id: Text,
  details: ReportDetails,
) -> Model? {
  if not @may_report(who, action, id, details) { return none }
  @with_report(id, Filed { turn_id: id, details, is_accepted: false })
}

fn Model.change_report(
  self,
  who: Person,
  id: Text,
  was: ReportDetails,
  details: ReportDetails,
) -> Model? {
  if @entry(id)?.report?.details != was { return none }
  @report(who, :change, id, details)
}

// `decided` is what the action leaves of the report.
fn Model.decide(self, who: Person, action: ReportAction, seen: Filed, decided: Filed?) -> Model? {
  if not @may_decide(who, action, seen) { return none }
  @with_report(seen.turn_id, decided)
}

fn Model.with_report(self, id: Str, report: Filed?) -> Model {
  Model { ..self, line: @line.map(it => if it.id == id { Entry { ..it, report } } else { it }) }
}

// ## What people are told

// The clashes and the crossings are in the order of their ids.
pub data Told {
  id: Text,
  wish: Wish,
  status: Status,
  is_cut_short: Bool,
  lengthened_from: Date?,
  clashes: List<(Text, Reason)>,
  free_period: Period?,
  actions: List<TurnAction>,
  seed_year: Int,
  crossings: List<(Text, Text, Period)>,  // The other's variety and garden, and the shared days.
  report: Filed?,
  verdict: Verdict?,
  report_actions: List<ReportAction>,
}

// Every turn and request as this person sees it, with the oldest seed first.
pub fn Model.told(self, who: Person) -> List<Told> {
  (taken, years) = (@held() + @proposed(), @last_harvests())
  @line.sorted_by(it => it.seed_year(years)).map(entry => {
    Entry { id, wish, .. } = entry
    status = @status(entry, taken)
    in_the_way =
      taken.filter(it => (status is :clashing or taken.has(entry)) and @cross(wish, it.wish))
    is_offered_dates = status is :clashing and @grows(who, wish.garden)
    Told {
      id,
      wish,
      status,
      is_cut_short: entry.has_flowered,
      lengthened_from: if entry.added_days > 0 and entry.stage is not :given_back {
        plus(wish.period.last, -entry.added_days)
      } else {
        none
      },
      clashes: in_the_way.sorted_by(it => it.id).map(it => (it.id, @reason(it, entry, years))),
      free_period: if is_offered_dates { @free_period(who, entry, taken) } else { none },
      actions: @actions(who, entry),
      seed_year: entry.seed_year(years),
      crossings: @crossed_with(entry).map(((it, days)) => (it.wish.variety, it.wish.garden, days)),
      report: entry.report,
      verdict: @verdict(entry),
      report_actions: @report_actions(who, entry),
    }
  })
}

pub fn Model.calendar(self, who: Person, year: Int) -> List<Told> {
  @told(who).filter(it => it.wish.period.first.year == year or it.wish.period.last.year == year)
}

fn Model.status(self, entry: Entry, taken: [Entry]) -> Status {
  Period { first, last } = entry.wish.period
  match entry.stage {
    :declined => :declined
    :given_back => :given_back
    :requested if first < @today => :lapsed
    :requested => if taken.has(entry) { :proposed } else { :clashing }
    :confirmed if @today < first => :confirmed
    :confirmed => if @today <= last { :flowering } else { :over }
  }
}

fn Model.reason(self, winner: Entry, loser: Entry, years: Map<Text, Int>) -> Reason {
  if winner.stage is :confirmed { return :confirmed }
  if winner.stage is :given_back { return :given_back }
  years_older = loser.seed_year(years) - winner.seed_year(years)
  asked_first = @line.first_where(it => it.id == winner.id or it.id == loser.id)?.id == winner.id
  if years_older > 0 { return :older_seed }
  if years_older == 0 and asked_first { :asked_first } else { :next_in_line }
}

// The nearest dates that the request could be moved to, and on which nothing would be in its way.
fn Model.free_period(self, who: Person, entry: Entry, taken: [Entry]) -> Period? {
  Entry { id, wish, .. } = entry
  for shift in List.filled_by(121, i => i - 60).sorted_by(days => (days.abs(), -days)) {
    period = Period { first: plus(wish.period.first, shift), last: plus(wish.period.last, shift) }
    moved = Wish { ..wish, period }
    if not taken.any(it => @cross(moved, it.wish)) and @may_ask(who, moved, id) { return period }
  }

  none
}

// `pushed_out` has the ids of those that are proposed now and wouldn't be then.
pub data Preview { clashes: List<(Text, Reason)>, pushed_out: List<Text>, free_period: Period? }

// What would really come of asking or moving, or none if that would be refused.
pub fn Model.preview(self, who: Person, step: Step) -> Preview? {
  id = if step is :move(moved_id, _, _) { moved_id } else { "new" }
  after = try @after(who, step, id)
  told = after.told(who)
  own = try told.first_where(it => it.id == id and it.status is not :lapsed)
  Preview {
    clashes: own.clashes,
    pushed_out: @proposed()
      .map(it => it.id)
      .filter(other => other != id and told.any(it => it.id == other and it.status is :clashing)),
    free_period: own.free_period,
  }
}

// ## Mail

// Each mail's lines, for someone who has a reason to hear of the step that led here from `before`.
pub fn Model.mail(self, to: Person, before: Model, by: Person, step: Step) -> List<List<Text>> {
  confirmation = if step is :confirm(year, seen) { @confirmation_mail(to, year, seen) } else { [] }
  [confirmation, @give_back_mail(to, before, by), @correction_mail(to, before, step)].filter(
    lines => not lines.is_empty()
  )
}

fn Model.confirmation_mail(self, to: Person, year: Int, confirmed: [Terms]) -> List<Text> {
  ids = confirmed.map(it => it.id)
  theirs = @told(to).filter(it => {
    has_just_lost = it.clashes.any(((id, _)) => ids.has(id))
    @grows(to, it.wish.garden) and (it.wish.period.first.year == year or has_just_lost)
  })

  if ids.is_empty() or not theirs.any(it => ids.has(it.id) or it.status is :clashing) { return [] }
  theirs.flat_map(turn => match turn.status {
    :confirmed | :flowering => ["Confirmado / Confirmed: {in_words(turn.wish)}"]
    :clashing => ["Em espera / Not granted: {in_words(turn.wish)}"] + @clash_lines(turn)
    else => []
  })
}

// This goes by what has happened to the turns, whichever step did it.
fn Model.give_back_mail(self, to: Person, before: Model, by: Person) -> List<Text> {
  before.line
    .filter(it => it.stage is :confirmed and @entry(it.id)?.stage != :confirmed)
    .filter(it => to != by and (@grows(to, it.wish.garden) or it.confirmed_for.has(to)))
    .flat_map(it => [
      "Devolvido / Given back: {in_words(it.wish)}",
      "  Por / By: {["Steward", "Ana", "Rui", "Ines"][Int(by)]}",
      "Já não pode deixar florir esta cultura. / This crop may no longer flower.",
    ])
}

fn Model.correction_mail(self, to: Person, before: Model, step: Step) -> List<Text> {
  lines = @crossed_lines(to, before) + @holdup_lines(to, before)
  if lines.is_empty() { [] } else { [@heading(step)] + lines }
}

// This goes by which turns have become crossed, whichever step did it.
fn Model.crossed_lines(self, to: Person, before: Model) -> List<Text> {
  was_clean =
    @line.filter(it => before.entry(it.id) is some(was) and before.crossed_with(was).is_empty())
  lines = was_clean.filter(it => @grows(to, it.wish.garden)).flat_map(own => {
    @crossed_with(own).flat_map(((other, days)) => [
      "O seu turno / Your turn: {in_words(own.wish)}",
      "  Cruzou com / Crossed with: {in_words(other.wish)}",
      "  Dias em comum / Shared days: {days.first} – {days.last}",
    ])
  })

  closing = "A semente cruzada não conta como colheita. / Crossed seed doesn't count as a harvest."
  if lines.is_empty() { [] } else { lines + [closing] }
}

// This goes by what has begun to wait, whichever step did it.
fn Model.holdup_lines(self, to: Person, before: Model) -> List<Text> {
  @corrections.filter(it => not before.corrections.has(it)).flat_map(correction => {
    var lines = List<Text>()
    for (a, b) in @holding_up(correction) {
      (own, other) =
        copy [(a, b), (b, a)].first_where(it => @grows(to, it.0.wish.garden)) else continue
      lines.push("O seu turno / Your turn: {in_words(own.wish)}")
      lines.push("  Cruzaria com / Would cross with: {in_words(other.wish)}")
    }

    closing = "Os turnos confirmados mantêm-se, a menos que sejam devolvidos. / Confirmed turns stay unless they're given back."
    if lines.is_empty() { [] } else { lines + [closing] }
  })
}

fn Model.heading(self, step: Step) -> Text {
  match step {
    :set_close((a, b), true) => {
      in_order = @growers.keys().filter(it => it == a or it == b)
      "Afinal estão perto / These are close after all: {in_order.join(", ")}"
    }
    :set_seed(variety, _, seed) => {
      species = if seed.species == "Maize" { "Zea mays" } else { "Brassica oleracea" }
      "Afinal é de outra espécie / This is of another species after all: {variety}, {species}"
    }
    else => panic("only a correction brings turns together")
  }
}

// Each reminder's lines, for the days that have passed since `earlier`.
pub fn Model.reminders(self, to: Person, earlier: Date) -> List<List<Text>> {
  @finished()
    .filter(it => it.report is none and @grows(to, it.wish.garden))
    .filter(it => earlier < plus(it.wish.period.last, 60) <= @today)
    .filter(it => not @reminded_early.has(it.id))
    .map(it => [
      "Sem relatório / Not reported: {in_words(it.wish)}",
      "Diga se guardou semente ou não. / Please say whether or not you saved seed.",
    ])
}

fn Model.clash_lines(self, turn: Told) -> List<Text> {
  others = turn.clashes.filter_map(((id, _)) => @entry(id))
  others.map(it => "  Cruzaria com / Would cross with: {in_words(it.wish)}")
}

fn in_words(wish: Wish) -> Text {
  "{wish.variety}, {wish.garden}, {wish.period.first} – {wish.period.last}"
}

pub fn plus(day: Date, days: Int) -> Date { day.plus_days(days) else panic("out of range") }
