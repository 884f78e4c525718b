// When it's 9:00 for the family. Each `zone_name` is one that `is_zone` has passed.
import time { Date, TimeOfDay }
import tzdata
import zone { LocalTime, Zone }

pub fn is_zone(name: Str) -> Bool { tzdata.load(name) is not none }

fn zone_named(name: Str) -> Zone { tzdata.load(name) else panic("only a known zone is saved") }

pub fn date_at(moment: Moment, zone_name: Str) -> Date {
  zone_named(zone_name).to_local(moment).date
}

// If the clocks show 9:00 twice that day, it's the first. If they skip it, it's after the jump.
pub fn nine_on(day: Date, zone_name: Str) -> Moment {
  nine = TimeOfDay { hour: 9, minute: 0, second: 0, ms: 0 }
  match zone_named(zone_name).to_moment(LocalTime { date: day, time: nine }) {
    :unique(moment) | :ambiguous(moment, _) | :skipped(_, moment) => moment
  }
}

pub fn day_after(day: Date) -> Date { day.plus_days(1) else panic("the year 9999 is far off") }

// The first day whose 9:00 is still to come.
pub fn day_of_next_nine(now: Moment, zone_name: Str) -> Date {
  today = date_at(now, zone_name)
  if now < nine_on(today, zone_name) { today } else { day_after(today) }
}
