// Deals the riddles whose day has come, with nobody signed in.
import server/backend { Tx }
import server/jobs
import ./bookings { Booking }
import ./dealing
import ./game_mail
import ./state { database, State }

// This runs until the server stops.
pub fn run() {
  jobs.when_due(database, db => db.bookings.times(it => it.wakes), take_next)
}

// Deals or holds the riddle that's first in line. Each gets a change of its own, so that it counts
// the turns of those before it. The store wakes rows in an order of its own, so if `woken` is some
// other riddle, it's woken again.
fn take_next(edit db: State, edit tx: Tx, woken: Int) {
  zone = db.party?.zone else panic("no day is given until there's a zone")
  next = first_due(db, zone, tx.now)
  if next != woken {
    _ = db.bookings.update(woken, booking => {
      booking.wakes_at = max(booking.due_at(zone), booking.wakes_at + 1ms)
    })
  }

  if next is some(number) { deal_or_hold(edit db, edit tx, number, zone) }
}

fn first_due(db: State, zone: Str, now: Moment) -> Int? {
  in_line = db.bookings.all().to_list().sorted_by(((number, booking)) => (booking.day, number))
  in_line.first_where(((_, booking)) => booking.due_at(zone) <= now)?.0
}

fn deal_or_hold(edit db: State, edit tx: Tx, number: Int, zone: Str) {
  booking = db.bookings.get(number) else panic("a riddle that's due has a day")
  riddle = db.riddles.get(number) else panic("a day goes with its riddle")
  plan = dealing.offer(db, number, riddle) catch _ {
    db.bookings.put(number, Booking.held(booking.day, zone, tx.now))
    if not booking.is_held() { game_mail.tell_organizers(db, edit tx, number, :held) }
    return
  }

  dealing.hand_out(edit db, edit tx, riddle, plan)
}
