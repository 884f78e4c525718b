// The riddles that need an organizer. A query that takes `now` is run every few seconds for as long
// as it's shown, so the held ones, which cost more, have their own.
import time { Date }
import server/backend { Now, User }
import ./access { Viewer }
import ./dealing
import ./state { State }

// `reason` is why it can't have a team now, and is none once that has been mended.
pub data Held { key number: Int, title: Text, reason: Text?, retry_day: Date }

// `sealed` has the names of those who haven't opened their envelopes.
pub data Stalled { key number: Int, title: Text, dealt_at: Moment, sealed: List<Text> }

// In the order that they'll be tried.
export query held(user: User, db: State) -> List<Held> {
  organizer = access.organizer_for(db, user)
  bookings = access.bookings(db, organizer).map((number, booking) => (number, booking))
  bookings
    .sorted_by(((number, booking)) => (booking.day, number))
    .filter_map(((number, booking)) => {
      retry_day = try booking.retry_day
      Held {
        number,
        title: title_of(db, organizer, number),
        reason: why_held(db, organizer, number),
        retry_day,
      }
    })
}

fn why_held(db: State, organizer: Viewer, number: Int) -> Text? {
  _ = dealing.plan(db, organizer, number) catch refusal { return refusal.message }
  none
}

// Those that are unsolved a week after their deal, oldest first.
export query stalled(user: User, db: State, now: Now) -> List<Stalled> {
  organizer = access.organizer_for(db, user)
  var found = List<Stalled>()
  for number, riddle in access.riddles(db, organizer) {
    dealt_at = riddle.dealt_at else continue
    if riddle.stage() == :solved or now < dealt_at + 168h { continue }

    sealed = riddle.team
      .filter(seat => not seat.is_opened)
      .map(seat => access.name_of(db, organizer, seat.holder_id))
    found.push(Stalled { number, title: title_of(db, organizer, number), dealt_at, sealed })
  }

  found.sorted_by(riddle => riddle.dealt_at)
}

fn title_of(db: State, organizer: Viewer, number: Int) -> Text {
  access.secret(db, organizer, number).manuscript.title
}
