// The tests that `State.rules` makes of a change to the family. In each, `was` is none for a row
// that's being added, and `now` is none for one that's being removed.
import server/members
import ./family_rows { Relative }
import ./roles
import ./state { State }

pub fn changes_only_themselves(before: State, after: State, user_id: Str) -> Bool {
  after.branches.all_changes(before.branches, (_, _, _) => false)
    and after.relatives.all_changes(before.relatives, (id, was, now) => {
      id == user_id and may_do_to_themselves(was, now)
    })
}

// People can ask to join, accept an invitation, and describe themselves.
fn may_do_to_themselves(was: Relative?, now: Relative?) -> Bool {
  changed = now else return false
  earlier = was else return changed.standing == :waiting and changed.branch_id is none

  is_accepting = earlier.standing == :invited and changed.standing == :joined
  (changed.standing == earlier.standing or is_accepting)
    and changed == Relative { ..earlier, profile: changed.profile, standing: changed.standing }
}

// An organizer can read every clue. So whoever is given the role is marked for good, and can't be
// holding one at the time.
pub fn keeps_organizers_out(before: State, after: State, accounts: members.Members) -> Bool {
  are_marked = accounts.new_roles().all(given => {
    not roles.is_organizer(given.role) or after.relatives.get(given.id)?.has_organized == true
  })

  are_marked and after.relatives.all_changes(before.relatives, (id, was, now) => {
    if now?.has_organized == true {
      not after.holds_unsolved_clue(id)
    } else {
      was?.has_organized != true
    }
  })
}

pub fn has_real_branches(before: State, after: State) -> Bool {
  joins_real_branch = after.relatives.all_new_values(
    before.relatives,
    relative => relative.branch_id,
    branch_id => branch_id is not some(id) or after.branches.has(id),
  )

  joins_real_branch and after.branches.all_changes(before.branches, (id, _, _) => {
    after.branches.has(id) or not after.has_anyone_in(id)
  })
}
