// Who may see what. Queries and mutations get their rows from these functions, and don't test the
// user themselves.
import calls
import server/backend { User }
import server/private_rows
import ./family_rows { Branch, Party, Relative }
import ./riddle_rows { Riddle, Secret }
import ./roles
import ./state { State }

// A caller who is in the family. Only this module can make one, so nobody can ask as someone else.
pub check Viewer { pub readonly id: Text, pub readonly is_organizer: Bool }

pub fn viewer_for(db: State, user: User) -> Viewer {
  claim succeeds == (db.relatives.row(user.id)?.standing == :joined)
  claim if succeeds {
    result.id == user.id and result.is_organizer == roles.is_organizer(user.role)
  }

  if db.relatives.get(user.id)?.standing != :joined {
    fail calls.forbidden("An organizer hasn't let you in yet.").with_code("waiting")
  }

  Viewer { id: user.id, is_organizer: roles.is_organizer(user.role) }
}

pub fn organizer_for(db: State, user: User) -> Viewer {
  claim if succeeds {
    result.is_organizer and result.id == user.id and roles.is_organizer(user.role)
  }

  viewer = viewer_for(db, user)
  if not viewer.is_organizer { fail calls.forbidden("Only an organizer can do that.") }
  viewer
}

// ## The family

pub fn party(db: State, _viewer: Viewer) -> Party? { db.party }

// Everyone whom the family knows of, by id. That leaves out those who are waiting or were removed.
pub fn family(db: State, _viewer: Viewer) -> Map<Text, Relative> {
  var relatives = db.relatives.all().to_map()
  relatives.retain((_, relative) => relative.standing is :invited | :joined)
  relatives
}

pub fn name_of(db: State, _viewer: Viewer, id: Str) -> Text {
  db.relatives.get(id)?.profile.name else "A relative"
}

pub fn branch_of(db: State, _viewer: Viewer, id: Str) -> Text? { db.relatives.get(id)?.branch_id }

pub fn branches(db: State, _viewer: Viewer) -> Map<Text, Branch> { db.branches.all().to_map() }

pub fn own_row(db: State, viewer: Viewer) -> Relative {
  db.relatives.get(viewer.id) else panic("a viewer is a relative")
}

// ## Riddles

pub fn riddle(db: State, _viewer: Viewer, number: Int) -> Riddle {
  db.riddles.get(number)
    else fail calls.not_found("There's no such riddle. It may have been deleted.")
}

// All of a riddle's words.
pub fn secret(db: State, viewer: Viewer, number: Int) -> Secret {
  claim if succeeds { viewer.is_organizer }

  _ = riddle(db, viewer, number)
  if not viewer.is_organizer { fail calls.forbidden("That story hasn't been opened yet.") }
  unseal(db, number)
}

// This asks no questions, so it stays private to this module.
fn unseal(db: State, number: Int) -> Secret {
  stored = db.secrets.get(number) else panic("every riddle has a secret")
  stored.read(private_rows.read_as(stored.owner)) else panic("that's its owner")
}
