// Joining, signing in, and a user's own account.
import calls { Edit }
import server/backend { Password, Session, User }
import ./access
import ./account_mail
import ./family_rows { Relative }
import ./state { database, State }
import ./wording

pub type Name = family_rows.Name

pub type Profile = family_rows.Profile

pub data Me { profile: Profile, is_organizer: Bool, can_be_dealt: Bool }

export query me(user: User, db: State) -> Me {
  viewer = access.viewer_for(db, user)
  mine = access.own_row(db, viewer)
  Me { profile: mine.profile, is_organizer: viewer.is_organizer, can_be_dealt: mine.can_be_dealt() }
}

export mutation set_profile(user: User, edit db: State, change: Edit<Profile>) -> Profile {
  var mine = access.own_row(db, access.viewer_for(db, user))
  profile = change.over(mine.profile)
  check_may_rename(db, mine.profile.name, profile.name)
  mine.profile = profile
  db.relatives.put(user.id, mine)
  mine.profile
}

// A namesake can keep the name that they have. Someone who is only waiting has no hold on theirs.
fn check_may_rename(db: State, old_name: Str, new_name: Str) {
  key = wording.person_key(new_name)
  if key == wording.person_key(old_name) { return }
  is_taken = db.relatives.all().values().any(other => {
    other.standing != :waiting and wording.person_key(other.profile.name) == key
  })

  if is_taken {
    fail calls.invalid(
      "Someone else in the family goes by that name. Try adding a surname or an initial.",
      field: "name",
    )
  }
}

// The page calls this twice: the first call mails a code, and the second brings it. Without that, a
// stranger could take a relative's address, and be let in by an organizer who goes by it.
export mutation join(
  edit session: Session,
  name: Name,
  email: Text,
  password: Password,
  code: Text?,
) by anyone {
  safe to repeat

  account_mail.check_can_send()
  backend.sign_up_with_code(edit session, email, password, code, database, (draft, user) => {
    draft.state.relatives.insert(user.id, Relative(name, email, :waiting))
  })
}

export mutation sign_in(edit session: Session, email: Text, password: Password) by anyone {
  safe to repeat

  backend.sign_in(edit session, email, password, database)
}

export mutation change_password(
  edit session: Session,
  user: User,
  old_password: Password,
  new_password: Password,
) {
  backend.change_password(edit session, user, old_password, new_password, database, (_, _) => {})
}
