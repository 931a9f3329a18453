import server/scenarios { day }
import ./reminder_mail { fall_due }
import ./state { Garden, Turn }
import ./village { date, days }

// Each turn has its last day as its id.
fn turns_ending(last_days: [Str]) -> State {
  var db = State {}
  db.gardens.put("eira", Garden { name: "Eira", village: "Soajo", grower_ids: ["ana"] })
  for last in last_days {
    db.turns.put(last, Turn {
      garden_id: "eira",
      variety_id: "",
      period: days("01-01", last),
      asked_at: Moment.epoch(),
      stage: :confirmed,
    })
  }

  db
}

test "turns that had finished before the first start with reports get none" {
  first_start = date("07-10").start_of_day() + 12h
  var db = turns_ending(["01-31", "07-09", "07-10", "07-11"])
  let_off_finished(edit db, first_start)
  expect fall_due(edit db, first_start + day).is_empty()
  expect fall_due(edit db, first_start + day * 365) == ["07-10", "07-11"]
}

test "it goes on from where an earlier release was, even if that one's clock had been ahead" {
  upgrade = date("07-10").start_of_day() + 12h
  var db = turns_ending(["01-31", "05-11", "05-12", "08-31"])
  db.reminded_through = date(each("05-11", "2028-01-01"))
  let_off_finished(edit db, upgrade)
  expect fall_due(edit db, upgrade).is_empty()
  expect fall_due(edit db, upgrade + day) == ["05-12"]
  expect fall_due(edit db, upgrade + day * 365) == ["08-31"]
}
