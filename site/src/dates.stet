import locale
import ../../share/period { Period }

// As in "Apr 1 – May 10".
pub fn short_span(period: Period) -> Text {
  (first, last) =
    (locale.date(period.first, :month_and_day), locale.date(period.last, :month_and_day))
  if period.days() == 1 { first } else { "{first} – {last}" }
}

// As in "Apr 1 – May 10, 2027". The first day has a year only if that's different.
pub fn span(period: Period) -> Text {
  last = locale.date(period.last)
  if period.days() == 1 { return last }
  is_one_year = period.first.year == period.last.year
  "{locale.date(period.first, if is_one_year { :month_and_day } else { :medium })} – {last}"
}
