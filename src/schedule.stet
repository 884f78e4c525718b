// The days that organizers give riddles, to be dealt on.
import calls { Edit, Seen }
import time { Date }
import server/backend { Staff, Tx, User }
import ./access { Viewer }
import ./bookings { Booking }
import ./mornings
import ./state { State }

pub fn family_zone(db: State) -> Text {
  db.party?.zone
    else fail calls.invalid("Save the family's time zone first. It's in the birthday's form.")
}

pub fn check_is_to_come(day: Date, zone: Str, now: Moment) {
  if mornings.nine_on(day, zone) <= now {
    fail calls.invalid(
      "It's already past 9:00 on {day.day} {time.month_names[day.month - 1]} {day.year}, in the family's time zone."
    )
  }
}

fn check_is_draft(db: State, organizer: Viewer, number: Int) {
  if access.riddle(db, organizer, number).stage() != :draft {
    fail calls.invalid("That riddle has already been dealt.")
  }
}

export mutation set_day(
  user: User,
  edit db: State,
  edit tx: Tx,
  number: Int,
  change: Edit<Date?>,
) -> Date? {
  organizer = access.organizer_for(db, user)
  check_is_draft(db, organizer, number)
  zone = family_zone(db)
  day = change.over(access.bookings(db, organizer).get(number)?.day)
    else fail calls.invalid("Choose a day.")
  check_is_to_come(day, zone, tx.now)
  db.bookings.put(number, Booking(day, zone))
  day
}

export mutation clear_day(user: User, edit db: State, number: Int, seen: Seen<Date?>) {
  organizer = access.organizer_for(db, user)
  check_is_draft(db, organizer, number)
  seen.check_unchanged(access.bookings(db, organizer).get(number)?.day)
  db.bookings.remove(number)
}

export mutation clear_all(_: Staff, edit db: State) {
  claim every number: Int { db.bookings.row(number) is none }

  _ = db.bookings.remove_range(:all)
}
