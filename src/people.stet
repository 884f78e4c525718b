// What organizers do to other people's accounts. They can also demote or remove each other, but not
// themselves, so an organizer is always left.
//
// Nothing here sets a password or an address, since whoever can do that can sign in as anyone.
// People choose their own passwords, by a link that's mailed to them.
import calls { Edit }
import server/backend { After, Staff, Tx }
import server/members
import server/password_reset
import ./account_mail
import ./family_rows { Name, Relative, Standing }
import ./roles { Role }
import ./state { database, State }

// If the role went to whoever joined first, a stranger could take over a new server. If no
// organizer can sign in, a new ADMIN_EMAIL adds another, who can then remove the old ones.
pub fn add_first_organizer() {
  members.add_admin_from_env_with(
    "ADMIN_EMAIL",
    "ADMIN_PASSWORD",
    database,
    Role.organizer.rank(),
    (draft, account) => {
      // A proof doesn't know these two things about the library.
      if not roles.is_organizer(draft.tx.role) { panic("this change is the new organizer's own") }
      if draft.state.holds_unsolved_clue(account.id) { panic("a new account is on no team") }

      organizer = Relative { ..Relative("Organizer", "", :joined), has_organized: true }
      draft.state.relatives.insert(account.id, organizer)
    },
  )
}

// What an organizer notes about a relative. Someone with no branch reads along, and isn't dealt in.
pub data Placement { branch_id: Text?, is_sitting_out: Bool = false }

fn Placement.new(relative: Relative) -> Placement {
  Placement { branch_id: relative.branch_id, is_sitting_out: relative.is_sitting_out }
}

pub data Person {
  key id: Text,
  name: Text,
  email: Text,
  contact: Text,
  standing: Standing,
  placement: Placement,
  has_organized: Bool,
  is_organizer: Bool,
  is_me: Bool,
  known_riddles: List<Int>,  // the unsolved ones that they're marked as knowing
}

export query list(staff: Staff) -> List<Person> {
  db = database.state()
  known = known_riddles(db)
  database.members().list().items.filter_map(account => {
    relative = try db.relatives.get(account.id)
    Person {
      id: account.id,
      name: relative.profile.name,
      email: account.name,
      contact: relative.profile.contact,
      standing: relative.standing,
      placement: Placement(relative),
      has_organized: relative.has_organized,
      is_organizer: roles.is_organizer(account.role),
      is_me: account.id == staff.id,
      known_riddles: known.get(account.id) else [],
    }
  })
}

fn known_riddles(db: State) -> Map<Text, List<Int>> {
  var known = Map<Text, List<Int>>()
  for number, riddle in db.riddles.all().to_map() {
    if riddle.stage() == :solved { continue }
    for id in riddle.knower_ids { known.get_or_insert(id, []).push(number) }
  }

  known
}

fn person(db: State, id: Str) -> Relative {
  db.relatives.get(id) else fail calls.not_found("That person is no longer on the list.")
}

fn check_branch(db: State, branch_id: Text?) {
  if branch_id is some(id) and not db.branches.has(id) {
    fail calls.invalid("That branch has been deleted. Choose another.")
  }
}

// Adds a relative, and mails them a link. Checking the mail settings needs a port, which a
// transaction can't use. So this returns `After`, and Invitation's `save` is the transaction.
export mutation invite(
  _: Staff,
  name: Name,
  email: Text,
  branch_id: Text?,
) -> After<Invitation, ()> {
  account_mail.check_can_send()
  After(Invitation { name, email, branch_id })
}

data Invitation { name: Name, email: Text, branch_id: Text? }

Invitation is backend.Change {
  fn save(self, staff: Staff, edit db: State, edit tx: Tx) {
    // Everyone who was already on the list is left as they were.
    claim every id: Text {
      if (old db).relatives.row(id) is some(earlier) { db.relatives.row(id) == earlier }
    }

    check_branch(db, @branch_id)
    account = password_reset.invite(edit tx, @email, members.as_staff(staff), database)
    if db.relatives.get(account.id) is some(earlier) {
      fail calls.invalid(
        "{earlier.profile.name} has already been invited at that address. Each relative needs their own. To send a new link, press Change beside their name."
      )
    }

    invitee = Relative { ..Relative(@name, account.name, :invited), branch_id: @branch_id }
    db.relatives.insert(account.id, invitee)
  }
}

// Mails a new link to someone who hasn't used theirs, which then stops working.
export mutation invite_again(_: Staff, id: Text) -> After<NewLink, ()> {
  account_mail.check_can_send()
  After(NewLink { id })
}

data NewLink { id: Text }

NewLink is backend.Change {
  fn save(self, staff: Staff, edit db: State, edit tx: Tx) {
    claim identical(db, old db)

    if person(db, @id).standing != :invited { fail calls.invalid("They don't need an invitation.") }
    account = tx.members.get(@id) else panic("every relative has an account")
    _ = password_reset.invite(edit tx, account.name, members.as_staff(staff), database)
  }
}

export mutation let_in(_: Staff, edit db: State, id: Text, branch_id: Text?) {
  newcomer = person(db, id)
  if newcomer.standing != :waiting { fail calls.invalid("They've already been let in.") }
  check_branch(db, branch_id)
  db.relatives.put(id, Relative { ..newcomer, standing: :joined, branch_id })
}

export mutation place(_: Staff, edit db: State, id: Text, change: Edit<Placement>) -> Placement {
  relative = person(db, id)
  Placement { branch_id, is_sitting_out } = change.over(Placement(relative))
  check_branch(db, branch_id)
  db.relatives.put(id, Relative { ..relative, branch_id, is_sitting_out })
  Placement { branch_id, is_sitting_out }
}

// Deletes the account of someone who is only waiting or invited, which frees their address.
export mutation turn_away(staff: Staff, edit db: State, edit tx: Tx, id: Text) {
  relative = person(db, id)
  if relative.standing is :joined | :removed or relative.has_organized {
    fail calls.invalid("They've joined since you looked. You can remove them instead.")
  }

  members.remove_account(edit tx, id, members.as_staff(staff), database)
  db.relatives.remove(id)
}

export mutation set_role(staff: Staff, edit db: State, edit tx: Tx, id: Text, role: Role) {
  var relative = person(db, id)
  if relative.standing != :joined { fail calls.invalid("They have to join first.") }
  if role == :organizer and db.holds_unsolved_clue(id) {
    fail calls.invalid("They hold a clue, and an organizer sees them all. Wait until it's solved.")
  }

  members.set_role(edit tx, id, role.rank(), members.as_staff(staff), database)
  if role == :organizer { relative.has_organized = true }
  db.relatives.put(id, relative)
}

// Someone who is removed is signed out and can't sign in. Their name stays in the book.
export mutation set_removed(staff: Staff, edit db: State, edit tx: Tx, id: Text, is_removed: Bool) {
  var relative = person(db, id)
  if relative.standing is :waiting | :invited { fail calls.invalid("They haven't joined yet.") }
  if is_removed {
    members.disable(edit tx, id, members.as_staff(staff), database)
  } else {
    members.enable(edit tx, id, members.as_staff(staff), database)
  }

  relative.standing = if is_removed { :removed } else { :joined }
  db.relatives.put(id, relative)
}
