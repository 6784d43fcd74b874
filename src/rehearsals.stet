// When and where the choir meets. A teacher sets that.
import calls { Edit }
import time { Date }
import tzdata
import server/backend { Now, Staff }
import ./state { Rehearsal, State }

pub type RehearsalDetails = state.RehearsalDetails
pub type Timing = upcoming | today | past

pub fn timing_of(rehearsal: Rehearsal, now: Moment) -> Timing {
  if now >= rehearsal.day_ends { return :past }
  if now >= rehearsal.day_begins { :today } else { :upcoming }
}

pub data RehearsalInfo {
  key day: Date,
  details: RehearsalDetails,
  zone: Text?,
  timing: Timing,
  is_canceled: Bool,
}

pub fn RehearsalInfo.new(day: Date, saved: Rehearsal, now: Moment) -> RehearsalInfo {
  RehearsalInfo {
    day,
    details: saved.details,
    zone: saved.zone,
    timing: timing_of(saved, now),
    is_canceled: saved.is_canceled,
  }
}

pub fn saved_rehearsal(db: State, day: Date) -> Rehearsal {
  db.rehearsals.get(day) else fail calls.not_found("There's no rehearsal on that day.")
}

// Refuses a rehearsal that's missing or canceled.
pub fn uncanceled_rehearsal(db: State, day: Date) -> Rehearsal {
  rehearsal = saved_rehearsal(db, day)
  if rehearsal.is_canceled { fail calls.invalid("That rehearsal has been canceled.") }
  rehearsal
}

// A rehearsal is open to singers' answers, and to changes of its order, until it's canceled or
// over.
pub fn check_is_open(db: State, day: Date, now: Moment) {
  if timing_of(uncanceled_rehearsal(db, day), now) is :past {
    fail calls.invalid("That rehearsal is over.")
  }
}

// Today's and the later ones, soonest first.
pub fn coming_up(db: State, now: Moment) -> List<RehearsalInfo> {
  claim if succeeds {
    every info in result { db.rehearsals.row(info.day)?.is_canceled == info.is_canceled }
  }

  // No time zone is a whole day behind UTC, so this start misses none.
  walk = db.rehearsals.all().from(time.date(now - 24h))
  walk.map(row => RehearsalInfo(row.key(), row.value(), now)).filter(it => it.timing is not :past)
}

// What the scheduling form offers. `last` is the zone in which any teacher last scheduled.
pub data Zones { last: Text?, listed: List<Text> }

// The list leaves out names such as EST, which has no summer time, and Etc/GMT+5, which is behind
// Greenwich.
const areas: List<Text> = [
  "Africa", "America", "Antarctica", "Arctic", "Asia", "Atlantic", "Australia", "Europe", "Indian",
  "Pacific", "UTC",
]

export query zones(_: Staff, db: State) -> Zones {
  Zones { last: db.last_zone, listed: tzdata.names().filter(name => areas.has(name.cut('/').0)) }
}

pub type Weeks = Int where 1 <= it <= 26, "Choose from 1 to 26 weeks."

// Adds a rehearsal on `day`, and on the same weekday for `weeks` weeks in all. `zone` is the name
// of the class's time zone, which says when each of those days begins and ends.
export mutation schedule(
  _: Staff,
  edit db: State,
  now: Now,
  zone: Text,
  day: Date,
  weeks: Weeks,
  details: RehearsalDetails,
) {
  // Scheduling never changes another rehearsal, and what it adds is in the zone that was chosen.
  claim every other: Date {
    if (old db).rehearsals.row(other) is some(was) {
      db.rehearsals.row(other) == some(was)
    } else if db.rehearsals.row(other) is some(added) {
      added.zone == zone and db.last_zone == zone
    }
  }

  clocks = tzdata.load(zone)
    else fail calls.invalid("That time zone isn't one that we know. Choose another.", field: "zone")

  check_day(day, today: clocks.to_local(now).date)
  db.last_zone = zone
  for week in 0..weeks {
    date = days_after(day, 7 * week)
    if db.rehearsals.get(date) is some(there) {
      fail calls.invalid(why_taken(date, there), field: "day")
    }

    (day_begins, day_ends) = (clocks.start_of_day(date), clocks.start_of_day(days_after(date, 1)))
    db.rehearsals.insert(date, Rehearsal { details, day_begins, day_ends, zone })
  }
}

fn why_taken(day: Date, there: Rehearsal) -> Text {
  name = "{time.month_names[day.month - 1]} {day.day}"
  if there.is_canceled {
    "There's a canceled rehearsal on {name}. It can be removed, to free that day."
  } else {
    "There's already a rehearsal on {name}."
  }
}

fn check_day(day: Date, today: Date) {
  if day < today {
    fail calls.invalid("That day has already passed.", field: "day")
  }

  if time.days_between(today, day) > 366 {
    fail calls.invalid("That's more than a year away. Is the year right?", field: "day")
  }
}

fn days_after(day: Date, count: Int) -> Date {
  day.plus_days(count) else fail calls.invalid("That's too far ahead.", field: "day")
}

// The day can't be edited, since the singers' answers are about that day.
export mutation update(
  _: Staff,
  edit db: State,
  day: Date,
  change: Edit<RehearsalDetails>,
) -> RehearsalDetails {
  var rehearsal = saved_rehearsal(db, day)
  rehearsal.details = change.over(rehearsal.details)
  db.rehearsals.put(day, rehearsal)
  rehearsal.details
}

// A canceled rehearsal stays on the list, so that those who were coming find out.
export mutation set_canceled(_: Staff, edit db: State, day: Date, is_canceled: Bool) {
  if is_canceled and db.turn_count(day) > 0 {
    fail calls.invalid("Turns have been sung at that rehearsal, so it can't be canceled.")
  }

  db.rehearsals.put(day, Rehearsal { ..saved_rehearsal(db, day), is_canceled })
}

export mutation remove(_: Staff, edit db: State, day: Date) {
  rehearsal = db.rehearsals.get(day) else return
  if not rehearsal.is_canceled { fail calls.invalid("That rehearsal is on. Cancel it first.") }
  db.rehearsals.remove(day)
  db.remove_attendances(day)
  db.remove_order(day)
}
