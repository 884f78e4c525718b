// Whose hundredth birthday it is, and when.
import calls { Edit }
import time
import server/backend { Staff, User }
import ./access
import ./family_rows { Name }
import ./state { State }

pub data Party { honoree: Name, birthday: time.Date }

fn shown(saved: family_rows.Party) -> Party {
  Party { honoree: saved.honoree, birthday: saved.birthday }
}

// It's none until an organizer has set it.
export query details(user: User, db: State) -> Party? {
  access.party(db, access.viewer_for(db, user)).map(shown)
}

export mutation set(_: Staff, edit db: State, change: Edit<Party?>) -> Party? {
  party =
    change.over(db.party.map(shown)) else fail calls.invalid("Enter her name and her birthday.")
  db.party = family_rows.Party { honoree: party.honoree, birthday: party.birthday }
  party
}
