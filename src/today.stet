import time { Date }
import tzdata
import zone

// The date in mainland Portugal, which every member goes by, wherever they are.
pub fn today(now: Moment) -> Date { lisbon().to_local(now).date }

fn lisbon() -> zone.Zone {
  tzdata.load("Europe/Lisbon") else panic("the zone is built in")
}

fn today_at(moment: Str) -> Text { "{today(time.parse(moment) else panic("not a time"))}" }

expect today_at("2027-01-31T23:30:00Z") == "2027-01-31"
expect today_at("2027-06-30T23:30:00Z") == "2027-07-01"
