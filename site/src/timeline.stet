// Periods drawn as bars, under a row of months.
import locale
import time { Date }
import ../../share/period { Period }
import ../../src/turns { Clash, Status }
import ./dates

// `extent` is the days from the left edge to the right, and should be whole months.
pub view Months(extent: Period) {
  <div class="line months" aria-hidden="true">
    <span class="label"></span>
    <span class="track">
      for month in months_of(extent) key month.first {
        <span
          class="month"
          style.left="{left(extent, month)}%"
          style.width="{width(extent, month)}%"
        >
          {locale.month_name(month.first.month, short: true)}
        </span>
      }
    </span>
  </div>
}

// One bar, after a label that's given as `children`. The days on which it clashes are darker.
pub view Line(
  extent: Period,
  today: Date,
  period: Period,
  status: Status,
  clashes: [Clash] = [],
  children: view(),
) {
  <span class="line">
    <span class="label">children()</span>
    <span class="track">
      for month in months_of(extent) key month.first {
        <span class="gridline" style.left="{left(extent, month)}%"></span>
      }
      if extent.shared_with(Period { first: today, last: today }) is some(day) {
        <span class="today" style.left="{left(extent, day)}%"></span>
      }
      if extent.shared_with(period) is some(shown) {
        <span
          class="bar swatch {status.name}"
          style.left="{left(extent, shown)}%"
          style.width="{width(extent, shown)}%"
        >
          for clash in clashes key clash.other.id {
            days = shown.shared_with(clash.other.period) else continue
            <span
              class="overlap"
              style.left="{left(shown, days)}%"
              style.width="{width(shown, days)}%"
            ></span>
          }
          <span class="dates {side_for_dates(extent, shown)}">{dates.short_span(period)}</span>
        </span>
      }
    </span>
  </span>
}

// The dates go wherever there's room for them.
fn side_for_dates(extent: Period, bar: Period) -> Literal {
  room_before = left(extent, bar)
  room_after = 100.0 - room_before - width(extent, bar)
  if room_before < 30.0 and room_after < 30.0 { return "inside" }
  if room_after >= 40.0 or room_after >= room_before { "after" } else { "before" }
}

// These two are percentages of the extent.
fn left(extent: Period, part: Period) -> F64 {
  percent(part.first.day_number() - extent.first.day_number(), extent)
}

fn width(extent: Period, part: Period) -> F64 { percent(part.days(), extent) }

fn percent(days: Int, extent: Period) -> F64 {
  (F64(days) * 10_000.0 / F64(extent.days())).round() / 100.0
}

fn months_of(extent: Period) -> List<Period> {
  count = extent.first.months_until(extent.last) + 1
  List.filled_by(count, i => {
    first = extent.first.plus_months(i) else panic("it's within the extent")
    Period { first, last: first.with_day(31) }
  })
}
