// The tests that `State.rules` makes of a change to the family. In each, `was` is none for a row
// that's being added, and `now` is none for one that's being removed.
import server/members
import ./family_rows { Relative }
import ./riddle_rows { Riddle, Seat }
import ./roles
import ./state { State }
import ./wording

pub fn changes_only_themselves(before: State, after: State, user_id: Str) -> Bool {
  after.branches.all_changes(before.branches, (_, _, _) => false)
    and after.relatives.all_changes(before.relatives, (id, was, now) => {
      id == user_id and may_do_to_themselves(was, now)
    })
}

// People can ask to join, accept an invitation, and describe themselves.
fn may_do_to_themselves(was: Relative?, now: Relative?) -> Bool {
  changed = now else return false
  earlier = was else return changed.standing == :waiting and changed.branch_id is none

  is_accepting = earlier.standing == :invited and changed.standing == :joined
  (changed.standing == earlier.standing or is_accepting)
    and changed == Relative { ..earlier, profile: changed.profile, standing: changed.standing }
}

// Renaming someone else would hand their row, and their marks as a knower, to another person.
pub fn changes_only_own_profile(before: State, after: State, user_id: Str) -> Bool {
  after.relatives.all_changes(before.relatives, (id, was, now) => {
    (some(earlier), some(later)) = (was, now) else return true
    id == user_id or later.profile == earlier.profile
  })
}

// Notes and answers are signed with a name. Namesakes can be added, and can keep the name they
// have.
pub fn borrows_no_name(before: State, after: State) -> Bool {
  after.relatives.all_changes(before.relatives, (id, was, now) => {
    (some(earlier), some(later)) = (was, now) else return true
    if later.profile.name == earlier.profile.name { return true }
    key = wording.person_key(later.profile.name)
    key == wording.person_key(earlier.profile.name)
      or after.relatives.all().keys().all(other => other == id or not goes_by(after, other, key))
  })
}

fn goes_by(db: State, id: Str, key: Str) -> Bool {
  db.relatives.get(id) is some(relative)
    and relative.standing != :waiting
    and wording.person_key(relative.profile.name) == key
}

// Turns, envelopes and the book go by a relative's id, so their row has to last. One who was sent
// back to waiting could be turned away.
pub fn keeps_those_who_joined(before: State, after: State) -> Bool {
  after.relatives.all_changes(
    before.relatives,
    (_, was, now) => has_joined(now) or not has_joined(was),
  )
}

fn has_joined(row: Relative?) -> Bool { row?.standing is some(:joined | :removed) }

// An organizer can read every clue. So whoever is given the role goes on record, and for good.
pub fn records_organizers(after: State, accounts: members.Members) -> Bool {
  accounts.new_roles().all(given => {
    not roles.is_organizer(given.role) or after.relatives.get(given.id)?.has_organized == true
  })
}

pub fn keeps_organizers_on_record(before: State, after: State) -> Bool {
  after.relatives.all_changes(before.relatives, (_, was, now) => {
    was?.has_organized != true or now?.has_organized == true
  })
}

// It takes two tests, since it can be broken by promoting a holder or by dealing to someone who has
// organized. Each lets off what was already wrong, as those in dealing_rules.stet do.
pub fn keeps_organizers_out(before: State, after: State) -> Bool {
  promotes_no_holder = after.relatives.all_changes(before.relatives, (id, _, _) => {
    has_organized(before, id) or not has_organized(after, id) or not after.holds_unsolved_clue(id)
  })

  promotes_no_holder and after.riddles.all_changes(before.riddles, (_, was, now) => {
    playing_seats(now).all(seat => {
      not has_organized(after, seat.holder_id)
        or (has_organized(before, seat.holder_id)
          and playing_seats(was).any(earlier => earlier.holder_id == seat.holder_id))
    })
  })
}

fn has_organized(db: State, id: Str) -> Bool { db.relatives.get(id)?.has_organized == true }

fn playing_seats(row: Riddle?) -> List<Seat> {
  if row is some(riddle) and riddle.solving is none { riddle.team } else { [] }
}

pub fn has_real_branches(before: State, after: State) -> Bool {
  joins_real_branch = after.relatives.all_new_values(
    before.relatives,
    relative => relative.branch_id,
    branch_id => branch_id is not some(id) or after.branches.has(id),
  )

  joins_real_branch and after.branches.all_changes(before.branches, (id, _, _) => {
    after.branches.has(id) or not after.has_anyone_in(id)
  })
}
