// Gives a day to every riddle that needs one, evenly from a first day to a last.
import calls { Seen }
import time { Date }
import server/backend { Now, Tx, User }
import ./access { Viewer }
import ./bookings { Booking }
import ./mornings
import ./schedule
import ./state { State }

pub data Span { first: Date, last: Date }

pub data Slot { key number: Int, day: Date }

// What an organizer is shown before they save.
pub data Spread { span: Span, slots: List<Slot> }

pub type Preview = ready(Spread) | refused(reason: Text)

// From the family's tomorrow to a week before the birthday.
export query suggestion(user: User, db: State, now: Now) -> Span {
  party = access.party(db, access.organizer_for(db, user))
  tomorrow = mornings.day_after(mornings.date_at(now, schedule.family_zone(db)))
  Span { first: tomorrow, last: party?.birthday.plus_days(-7) else tomorrow }
}

export query preview(user: User, db: State, now: Now, span: Span) -> Preview {
  organizer = access.organizer_for(db, user)
  :ready(plan(db, organizer, span, now) catch refusal { return :refused(refusal.message) })
}

export mutation save(user: User, edit db: State, edit tx: Tx, seen: Seen<Spread>) {
  current = plan(db, access.organizer_for(db, user), seen.value.span, tx.now)
  seen.check_unchanged(
    current,
    "The riddles have changed since you looked. Check the days, and save again.",
  )
  zone = schedule.family_zone(db)
  for slot in current.slots {
    schedule.check_is_to_come(slot.day, zone, tx.now)
    db.bookings.put(slot.number, Booking(slot.day, zone))
  }
}

fn plan(db: State, organizer: Viewer, span: Span, now: Moment) -> Spread {
  schedule.check_is_to_come(span.first, schedule.family_zone(db), now)
  if span.last < span.first { fail calls.invalid("The last day is before the first.") }

  booked = access.bookings(db, organizer)
  numbers = db.riddles.all().keys().filter(number => {
    db.riddles.get(number)?.stage() == :draft and not booked.has(number)
  })

  if numbers.is_empty() {
    fail calls.invalid("There's nothing to spread. Every riddle has been dealt, or has a day.")
  }

  Spread {
    span,
    slots: List.filled_by(numbers.size, k => Slot {
      number: numbers[k],
      day: kth_day(span, k, numbers.size),
    }),
  }
}

fn kth_day(span: Span, k: Int, riddle_count: Int) -> Date {
  require 0 <= k < riddle_count and span.first.day_number() <= span.last.day_number()

  day_count = span.last.day_number() - span.first.day_number() + 1
  Date.from_day_number(span.first.day_number() + k * day_count / riddle_count)
}
