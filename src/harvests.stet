// Which turns have crossed, and so which harvests count. None of this is saved, so it always goes
// by the records as they stand.
import time { Date }
import ../share/period { Period }
import ./crossing { Bloom, Neighbors, would_cross }
import ./harvest_spec {
  are_all_crossings, are_last_harvests, are_typed_or_counted, does_flower, latest_is_last_harvest,
  lists_flowering, meets_any,
}
import ./plan
import ./plan_spec { is_bloom_of }
import ./state { Report, State }

// A year for each variety, by its id.
pub type Years = Map<Text, Int>

// The latest of each variety's typed year and the years of its harvests that count.
pub fn last_harvests(db: State) -> Years {
  claim are_last_harvests(db, result)
  claim are_typed_or_counted(db, result)

  var years = typed_years(db)
  all = flowering(db)

  // The newest come first, so that few have to be compared with every other turn.
  for at, bloom in reverse all.blooms {
    invariant are_typed_or_counted(db, years)
    invariant every done in all.blooms[at..] {
      if accepted_year(db, done.id) is some(year) and not all.is_crossed(done) {
        years.get(done.variety_id) is some(latest) and year <= latest
      }
    }

    year = accepted_year(db, bloom.id) else continue
    if year > year_of(years, bloom.variety_id) and not all.is_crossed(bloom) {
      years[bloom.variety_id] = year
    }
  }

  proof latest_is_last_harvest(db, years)
  years
}

pub fn year_of(years: Years, variety_id: Text) -> Int {
  years.get(variety_id) else panic("every variety has a year")
}

fn typed_years(db: State) -> Years {
  Map.of(db.varieties.all().to_list(), ((id, variety)) => (id, Int(variety.harvest_year)))
}

fn accepted_year(db: State, turn_id: Text) -> Int? {
  report = try db.reports.get(turn_id)
  if report.is_accepted and report.outcome is :seed(harvest) { harvest.day.year } else { none }
}

// Whether a report's harvest counts, or else the first reason why not.
pub type Verdict = counts | no_seed | crossed | not_accepted

// Another turn that one has crossed with, and the days that they've shared so far.
pub data Crossing { key turn_id: Text, variety: Text, garden: Text, days: Period }

// Every turn that's confirmed or was given back in flower, in any year. The last harvests depend on
// these, so their blooms have the typed years, and mustn't be shown or ranked.
pub type Flowering { pub readonly blooms: List<Bloom>, pub readonly neighbors: Neighbors }

pub spec fn Flowering.is_of(self, db: State) -> Bool { lists_flowering(db, @blooms, @neighbors) }

pub fn flowering(db: State) -> Flowering {
  claim result.is_of(db)

  blooms = plan.blooms(db, typed_years(db), turn => turn.flowers())
  Flowering { blooms, neighbors: db.neighbor_pairs() }
}

// A turn that has a report is over, so any day that it shares has come.
fn Flowering.is_crossed(self, reported: Bloom) -> Bool {
  claim every db: State {
    if @is_of(db)
        and db.turns.row(reported.id) is some(turn)
        and does_flower(turn)
        and is_bloom_of(db, reported, turn) {
      result == meets_any(db, turn)
    }
  }

  @blooms.any(other => would_cross(reported, other, @neighbors))
}

pub fn Flowering.verdict(self, reported: Bloom, report: Report) -> Verdict {
  if report.outcome is :no_seed { return :no_seed }
  if @is_crossed(reported) { return :crossed }
  if report.is_accepted { :counts } else { :not_accepted }
}

// `bloom` has to be one of those turns.
pub fn Flowering.crossings(self, db: State, bloom: Bloom, today: Date) -> List<Crossing> {
  claim if @is_of(db)
      and db.turns.row(bloom.id) is some(turn)
      and does_flower(turn)
      and is_bloom_of(db, bloom, turn) {
    are_all_crossings(db, today, turn, result)
  }

  if today < bloom.period.first { return [] }
  crossing.clashes(bloom, @blooms, @neighbors)
    .filter(other => other.period.first <= today)
    .map(other => crossing_with(db, bloom, other, today))
}

// The two have to overlap, and to have begun.
fn crossing_with(db: State, bloom: Bloom, other: Bloom, today: Date) -> Crossing {
  claim result.turn_id == other.id
  claim db.varieties.row(other.variety_id)?.name == result.variety
  claim db.gardens.row(other.garden_id)?.name == result.garden
  claim result.days.first == max(bloom.period.first, other.period.first)
  claim result.days.last == min(today, min(bloom.period.last, other.period.last))

  shared = bloom.period.shared_with(other.period) else panic("turns that clash overlap")
  Crossing {
    turn_id: other.id,
    variety: db.known_variety(other.variety_id).name,
    garden: db.known_garden(other.garden_id).name,
    days: Period { ..shared, last: min(shared.last, today) },
  }
}

// The ids of the wanted turns that have crossed.
pub fn crossed_turns(db: State, today: Date, is_wanted: fn(Bloom) -> Bool) -> Set<Text> {
  all = flowering(db)
  begun = all.blooms.filter(it => it.period.first <= today)
  crossed =
    begun.filter(it => is_wanted(it) and begun.any(other => would_cross(it, other, all.neighbors)))

  Set.of(crossed.map(it => it.id))
}
