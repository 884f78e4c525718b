// Gives a day to every riddle that needs one, evenly from a first day to a last.
import calls { Seen }
import time { Date }
import server/backend { Now, Tx, User }
import ./access { Viewer }
import ./bookings { Booking }
import ./mornings
import ./schedule
import ./state { State }

pub data Span { first: Date, last: Date }

pub data Slot { key number: Int, day: Date }

// What an organizer is shown before they save.
pub data Spread { span: Span, slots: List<Slot> }

pub type Preview = ready(Spread) | refused(reason: Text)

// From the family's tomorrow to a week before the birthday.
export query suggestion(user: User, db: State, now: Now) -> Span {
  party = access.party(db, access.organizer_for(db, user))
  tomorrow = mornings.day_after(mornings.date_at(now, schedule.family_zone(db)))
  Span { first: tomorrow, last: party?.birthday.plus_days(-7) else tomorrow }
}

export query preview(user: User, db: State, now: Now, span: Span) -> Preview {
  organizer = access.organizer_for(db, user)
  :ready(plan(db, organizer, span, now) catch refusal { return :refused(refusal.message) })
}

export mutation save(user: User, edit db: State, edit tx: Tx, seen: Seen<Spread>) {
  // It saves just the days that the organizer was shown, and no riddle that had one loses it.
  claim if succeeds {
    every slot in seen.value.slots { db.bookings.row(slot.number)?.day == slot.day }
  }

  claim every number: Int {
    if (old db).bookings.row(number) is some(earlier) { db.bookings.row(number) == earlier }
  }

  current = plan(db, access.organizer_for(db, user), seen.value.span, tx.now)
  seen.check_unchanged(
    current,
    "The riddles have changed since you looked. Check the days, and save again.",
  )
  zone = schedule.family_zone(db)
  for done, slot in current.slots {
    invariant every i in 0..done {
      db.bookings.row(current.slots[i].number)?.day == current.slots[i].day
    }

    invariant every number: Int {
      db.bookings.row(number) == (old db).bookings.row(number)
        or ((old db).bookings.row(number) is none
          and db.riddles.row(number)?.stage() == :draft
          and db.bookings.row(number) is some(given)
          and tx.now < mornings.nine_on(given.day, zone))
    }

    schedule.check_is_to_come(slot.day, zone, tx.now)
    db.bookings.put(slot.number, Booking(slot.day, zone))
  }
}

fn plan(db: State, organizer: Viewer, span: Span, now: Moment) -> Spread {
  // It has each riddle that isn't dealt and has no day, once and in order of number.
  claim if succeeds {
    every number: Int {
      (any slot in result.slots { slot.number == number })
        == (db.riddles.row(number)?.stage() == :draft and db.bookings.row(number) is none)
    }
  }

  claim if succeeds {
    every i in 0..result.slots.size {
      every j in 0..i { result.slots[j].number < result.slots[i].number }
    }
  }

  claim if succeeds {
    every slot in result.slots {
      span.first.day_number() <= slot.day.day_number() <= span.last.day_number()
    }
  }

  schedule.check_is_to_come(span.first, schedule.family_zone(db), now)
  if span.last < span.first { fail calls.invalid("The last day is before the first.") }

  numbers = without_days(db, organizer)
  if numbers.is_empty() {
    fail calls.invalid("There's nothing to spread. Every riddle has been dealt, or has a day.")
  }

  Spread {
    span,
    slots: List.filled_by(numbers.size, k => Slot {
      number: numbers[k],
      day: kth_day(span, k, numbers.size),
    }),
  }
}

fn without_days(db: State, organizer: Viewer) -> List<Int> {
  claim if succeeds {
    every i in 0..result.size {
      every j in 0..i { result[j] < result[i] }
    }
  }

  booked = access.bookings(db, organizer)
  db.riddles.all().keys().filter(number => {
    db.riddles.get(number)?.stage() == :draft and not booked.has(number)
  })
}

fn kth_day(span: Span, k: Int, riddle_count: Int) -> Date {
  require 0 <= k < riddle_count and span.first.day_number() <= span.last.day_number()
  claim span.first.day_number() <= result.day_number() <= span.last.day_number()

  day_count = span.last.day_number() - span.first.day_number() + 1
  Date.from_day_number(span.first.day_number() + k * day_count / riddle_count)
}
