import calls { Edit, Seen }
import server/access_test { Customer }
import server/request_search
import server/scenarios { TestClient, anonymous, day, move_clock }
import server/two_worlds
import ./account { joined }
import ../share/period { Period }
import ./corrections
import ./gardens { GardenDetails, add_garden }
import ./lengthening
import ./main { play }
import ./people { first_steward, invited }
import ./reports { Filed, ReportDetails }
import ./requests { Request }
import ./seasons
import ./species { add_species }
import ./state { Name }
import ./turns { Terms }
import ./varieties { VarietyDetails, add_variety }
import ./village { date, days }

// This fails if a newcomer can use anything but their own account, or a grower what's only for a
// steward or for another garden. It finds each export by itself.
test "each route keeps users apart" with scenarios {
  set_time_limit(5m)
  access_test.run(play, set_up_users, [
    :shared("/_calls/account/join"),
    :shared("/_calls/reset/*"),
    :shared("/_calls/corrections/list"),
    :shared("/_calls/gardens/list"),
    :shared("/_calls/gardens/untended"),
    :shared("/_calls/outlook/*"),
    :shared("/_calls/reports/of_variety"),
    :shared("/_calls/seasons/proposals"),
    :shared("/_calls/seasons/show"),
    :shared("/_calls/species/list"),
    :shared("/_calls/varieties/list"),
    :shared_input("/_calls/requests/*", "variety_id"),
  ])
}

test "no request panics, or gets as far as breaking a rule" (seed: request_search.Seed)
    with scenarios {
  set_time_limit(5m)
  request_search.run(play, seed, set_up_users)
}

// The first test lets a `:shared` route send anything. This one plays a scene twice, changing only
// a secret, and fails if any route then sends an outsider something different.
test "only a steward can tell what a member's email address is" with scenarios {
  set_time_limit(5m)
  two_worlds.run(play, worlds => {
    (steward, (bo, _)) = (first_steward(), invited("bo"))
    _ = worlds.secretly_either(
      owner: steward,
      outsiders: [bo, anonymous()],
      () => steward.post_call(Server.people.invite("Ann", "ann@example.com")),
      () => steward.post_call(Server.people.invite("Ann", "amy@example.com")),
    )
    try_for_stewards(bo)
  })
}

test "a neighbor can't tell what a garden's address is" with scenarios {
  set_time_limit(5m)
  two_worlds.run(play, worlds => {
    (steward, (rui, rui_id)) = (first_steward(), invited("rui"))
    _ = add_garden(steward, "Eira", [rui_id])
    garden = GardenDetails { name: "Lameiro", village: "Soajo", address: "Rua da Fonte 3" }
    _ = worlds.secretly_either(
      owner: steward,
      outsiders: [rui, anonymous()],
      () => steward.post_call(Server.gardens.add(garden)),
      () => steward.post_call(Server.gardens.add(GardenDetails {
        ..garden,
        address: "Largo do Eiró 12",
      })),
    )
    try_for_stewards(rui)
  })
}

// `two_worlds` can't make up the arguments for these.
fn try_for_stewards(outsider: TestClient) {
  variety = VarietyDetails { name: "Penca", species_id: "any", harvest_year: 2020 }
  for client in [outsider, anonymous()] {
    _ = client.post_call(Server.corrections.drop(:species("any", "any")))
    _ = client.post_call(Server.seasons.confirm(2027, Seen.of([])))
    _ = client.post_call(Server.varieties.update("any", Edit.of(variety, variety)))
  }
}

// What a lower role may use comes after `except`, so that a route that's added later is refused
// too.
const only_for_members =
  "/_calls/* except /_calls/account/* /_calls/reset/* /_calls/session /_calls/sign_out"

const only_for_stewards: List<Text> = [
  "/_calls/corrections/* except /_calls/corrections/list",
  "/_calls/gardens/* except /_calls/gardens/list /_calls/gardens/untended",
  "/_calls/people/*",
  "/_calls/reports/accept",
  "/_calls/reports/reopen",
  "/_calls/reports/unsettled",
  "/_calls/requests/decline",
  "/_calls/seasons/confirm",
  "/_calls/species/* except /_calls/species/list",
  "/_calls/varieties/* except /_calls/varieties/list",
]

// This is called for each of two growers, on one server.
fn set_up_users(name: Str) -> Customer {
  (steward, (grower, grower_id)) = (first_steward(), invited(name))
  (newcomer, signed_out) = (joined("new-{name}"), joined("old-{name}"))
  expect signed_out.post("/_calls/sign_out", "").status() == 204
  (leaver, leaver_id) = invited("left-{name}", :steward)
  steward.send(Server.people.set_disabled(leaver_id, true))
  steward.send(Server.people.invite("invited-{name}", "invited-{name}@example.com"))
  (partner, partner_id) = invited("with-{name}")
  set_up_garden(steward, grower, [grower_id, partner_id], name)
  Customer {
    people: [grower, partner],
    staff: [copy steward],
    staff_only: only_for_stewards,
    refused: [
      (signed_out, "/_calls/account/me"),
      (newcomer, only_for_members),
      (leaver, only_for_members),
    ],
  }
}

// Each grower's species is different, so that neither is told of a clash with the other.
fn set_up_garden(steward: TestClient, grower: TestClient, grower_ids: List<Text>, name: Str) {
  label = Name.of(name) else panic("it's short enough")
  garden_id = add_garden(steward, label, grower_ids, address: "Rua da Fonte 3")
  species_id = add_species(steward, label, label)
  variety_id = add_variety(steward, label, species_id, 2020)
  request = Request { garden_id, variety_id, period: days("04-01", "04-30") }
  set_up_reports(steward, grower, request)
  set_up_lengthening(steward, grower, request)
  _ = grower.send(Server.requests.add(request))
  other = Name.of("Other {name}") else panic("it's short enough")
  details = VarietyDetails {
    name: other,
    species_id: add_species(steward, other, other),
    harvest_year: 2020,
  }

  other_id = steward.send(Server.varieties.add(details))
  turn_id = grower.send(Server.requests.add(Request { ..request, variety_id: other_id }))
  proposal = Seen.of(steward.send(Server.seasons.proposals())[0].to_confirm)
  steward.send(Server.seasons.confirm(2027, proposal))

  // A correction waits and is dropped, and then one of the turns that held it up is given back.
  _ = steward.send(Server.varieties.update(other_id, Edit.of(details, VarietyDetails {
    ..details,
    species_id,
  })))

  steward.send(Server.corrections.drop(:species(other_id, species_id)))
  grower.send(Server.turns.give_back(Seen.of(Terms {
    id: turn_id,
    period: request.period,
    stage: :confirmed,
  })))

  // The access test copies a request from the top of the proposals, which list everyone's. So the
  // second customer asks for an earlier season, and finds its own there.
  year = if name == access_test.names[0] { 2028 } else { 2027 }
  (may, june) = (days("{year}-05-01", "{year}-05-31"), days("{year}-06-01", "{year}-06-30"))
  id = grower.send(Server.requests.add(Request { ..request, period: may }))
  _ = grower.send(Server.requests.move(id, Edit.of(may, june)))
  for is_declined in [false, true] {
    spare_id = grower.send(Server.requests.add(Request { ..request, period: may }))
    spare = Seen.of(Terms { id: spare_id, period: may, stage: :requested })
    if is_declined {
      steward.send(Server.requests.decline(spare))
    } else {
      grower.send(Server.requests.withdraw(spare))
    }
  }
}

// Leaves a turn in flower that can be lengthened again.
fn set_up_lengthening(steward: TestClient, grower: TestClient, request: Request) {
  period = Period { first: grower.send(Server.seasons.current_day()), last: date("03-20") }
  id = grower.send(Server.requests.add(Request { ..request, period }))
  proposal = Seen.of(steward.send(Server.seasons.proposals())[0].to_confirm)
  steward.send(Server.seasons.confirm(2027, proposal))
  seen = Seen.of(Terms { id, period, stage: :confirmed })
  grower.send(Server.lengthening.lengthen(seen, date("03-21")))
}

// Leaves three finished turns. One has no report, one a report that waits, and one an accepted one.
fn set_up_reports(steward: TestClient, grower: TestClient, request: Request) {
  today = grower.send(Server.seasons.current_day())
  var ids = List<Text>()
  for days_ahead in 0..3 {
    period = Period { first: today, last: today }.shifted(days_ahead) else panic("out of range")
    ids.push(grower.send(Server.requests.add(Request { ..request, period })))
  }

  proposal = Seen.of(steward.send(Server.seasons.proposals())[0].to_confirm)
  steward.send(Server.seasons.confirm(2027, proposal))
  move_clock(day * 3)

  details = ReportDetails { outcome: :no_seed }
  for id in ids { grower.send(Server.reports.add(id, details)) }
  filed = ids.map(turn_id => Filed { turn_id, details, is_accepted: false })
  grower.send(Server.reports.withdraw(Seen.of(filed[0])))
  for report in filed[1..] { steward.send(Server.reports.accept(Seen.of(report))) }
  steward.send(Server.reports.reopen(Seen.of(Filed { ..filed[1], is_accepted: true })))
  noted = ReportDetails { ..details, note: "Frost" }
  _ = grower.send(Server.reports.update(ids[1], Edit.of(details, noted)))
}
