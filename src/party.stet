// Whose hundredth birthday it is, and when, and the family's time zone.
import calls { Edit }
import time
import tzdata
import server/backend { Now, Staff, User }
import ./access
import ./family_rows { Name }
import ./mornings
import ./state { State }

// What the page sees and sets. Stet keeps a stored row from being sent or accepted whole, so that a
// field that's added to the saved one is neither shown nor set until it's added here too.
pub data Party { honoree: Name, birthday: time.Date, zone: Text? = none }

fn as_shown(saved: family_rows.Party) -> Party {
  Party { honoree: saved.honoree, birthday: saved.birthday, zone: saved.zone }
}

fn as_saved(party: Party) -> family_rows.Party {
  family_rows.Party { honoree: party.honoree, birthday: party.birthday, zone: party.zone }
}

// It's none until an organizer has set it.
export query details(user: User, db: State) -> Party? {
  access.party(db, access.viewer_for(db, user)).map(as_shown)
}

export query zones(_: Staff) -> List<Text> { tzdata.names() }

export mutation set(_: Staff, edit db: State, now: Now, change: Edit<Party?>) -> Party? {
  party =
    change.over(db.party.map(as_shown)) else fail calls.invalid("Enter her name and her birthday.")

  // Riddles' days are in the zone, so once there is one, there always is.
  is_usable = if party.zone is some(name) { mornings.is_zone(name) } else { db.party?.zone is none }
  if not is_usable {
    fail calls.invalid("Choose the family's time zone.", field: "zone")
  }

  if party.zone is some(name) and party.zone != db.party?.zone { move_deals(edit db, name, now) }
  db.party = as_saved(party)
  party
}

fn move_deals(edit db: State, zone: Str, now: Moment) {
  claim every other: Int {
    db.bookings.row(other)?.day == (old db).bookings.row(other)?.day
  }

  for number in db.bookings.all().keys() {
    invariant every other: Int {
      db.bookings.row(other)?.day == (old db).bookings.row(other)?.day
    }

    _ = db.bookings.update(number, booking => { booking = booking.moved_to(zone, now) })
  }
}
