// Deals the riddles whose day has come, with nobody signed in.
import server/backend { Tx }
import server/jobs
import ./bookings { Booking }
import ./dealing
import ./game_mail
import ./state { database, State }

// This runs until the server stops.
pub fn run() {
  jobs.when_due(database, db => db.bookings.times(it => it.wakes), take_next)
}

// Deals or holds the riddle that's first in line. Each gets a change of its own, so that it counts
// the turns of those before it. The store wakes rows in an order of its own, so if `woken` is some
// other riddle, it's woken again.
fn take_next(edit db: State, edit tx: Tx, woken: Int) {
  // The team is judged fair against the riddles as they were, so only one may change.
  claim any number: Int { db.riddles.differs_only_at((old db).riddles, number) }

  zone = db.party?.zone else panic("no day is given until there's a zone")
  next = first_due(db, zone, tx.now)
  if next is some(number) { deal_or_hold(edit db, edit tx, number, zone) }
  if next != woken {
    _ = db.bookings.update(woken, booking => {
      booking.wakes_at = max(booking.due_at(zone), booking.wakes_at + 1ms)
    })
  }
}

fn first_due(db: State, zone: Str, now: Moment) -> Int? {
  // None that's due is left behind, and they go by day and then by number.
  claim if result is some(first) { is_due(db, first, zone, now) }
  claim every number: Int {
    if is_due(db, number, zone, now) {
      result is some(first) and not comes_before(db, number, first)
    }
  }

  numbers = db.bookings.all().keys()
  var leader: Int? = none
  for done, number in numbers {
    invariant if leader is some(first) { is_due(db, first, zone, now) }
    invariant every i in 0..done {
      if is_due(db, numbers[i], zone, now) {
        leader is some(first) and not comes_before(db, numbers[i], first)
      }
    }

    if leader is some(first) and not comes_before(db, number, first) { continue }
    if is_due(db, number, zone, now) { leader = number }
  }

  leader
}

fn is_due(db: State, number: Int, zone: Str, now: Moment) -> Bool {
  db.bookings.get(number) is some(booking) and booking.due_at(zone) <= now
}

fn comes_before(db: State, number: Int, other: Int) -> Bool {
  (some(own), some(others)) = (db.bookings.get(number), db.bookings.get(other)) else return false
  (own.day.day_number(), number) < (others.day.day_number(), other)
}

fn deal_or_hold(edit db: State, edit tx: Tx, number: Int, zone: Str) {
  // It gets the team that Deal would offer, and is only held if Deal would offer none.
  claim db.riddles.differs_only_at((old db).riddles, number)
  claim if dealing.can_have_team(old db, number) {
    any dealing.offer(_, _, _) returned plan {
      plan.number == number and db.riddles.row(number)?.holder_ids() == plan.member_ids
    }
  } else {
    identical(db.riddles, (old db).riddles) and db.bookings.row(number)?.is_held() == true
  }

  booking = db.bookings.get(number) else panic("a riddle that's due has a day")
  riddle = db.riddles.get(number) else panic("a day goes with its riddle")
  plan = dealing.offer(db, number, riddle) catch _ {
    db.bookings.put(number, Booking.held(booking.day, zone, tx.now))
    if not booking.is_held() { game_mail.tell_organizers(db, edit tx, number, :held) }
    return
  }

  dealing.hand_out(edit db, edit tx, riddle, plan)
}
