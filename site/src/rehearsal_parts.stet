// Small views of a rehearsal, which several screens draw.
import locale
import time { Date }
import ../../src/rehearsals { RehearsalInfo }

// As in "Thursday, Mar 4".
pub fn day_name(day: Date) -> Text {
  "{locale.date(day, :weekday)}, {locale.date(day, :month_and_day)}"
}

// The rehearsal's time zone, if it has one and that isn't this device's.
pub fn other_zone(rehearsal: RehearsalInfo) -> Text? {
  if rehearsal.zone == locale.zone_name() { none } else { rehearsal.zone }
}

// As in "7:00 PM · St Nino's hall", or "7:00 PM (America/New_York)" for someone who is elsewhere.
pub fn time_and_place(rehearsal: RehearsalInfo) -> Text {
  details = rehearsal.details
  var starts = locale.time(details.starts)
  if other_zone(rehearsal) is some(zone) { starts.add(" ({zone})") }
  if details.place.is_blank() { starts } else { "{starts} · {details.place}" }
}

// A leaf from a calendar. The words beside it say the same, so a screen reader skips it.
pub view DayTile(day: Date) {
  <span class="day-tile" aria-hidden="true">
    <small>{locale.date(day, :short_month)}</small>
    <strong>"{day.day}"</strong>
  </span>
}

pub view TimingBadge(rehearsal: RehearsalInfo) {
  if rehearsal.is_canceled {
    <span class="badge danger timing">"Canceled"</span>
  } else if rehearsal.timing is :today {
    <span class="badge primary timing">"Today"</span>
  } else if rehearsal.timing is :past {
    <span class="badge timing">"Over"</span>
  }
}
