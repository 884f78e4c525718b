// The tests that `State.rules` makes of a change to the family. In each, `was` is none for a row
// that's being added, and `now` is none for one that's being removed.
import ./family_rows { Relative }

// People can ask to join, accept an invitation, and describe themselves.
pub fn may_do_to_themselves(was: Relative?, now: Relative?) -> Bool {
  changed = now else return false
  earlier = was else return changed.standing == :waiting and changed.branch_id is none

  is_accepting = earlier.standing == :invited and changed.standing == :joined
  (changed.standing == earlier.standing or is_accepting)
    and changed.branch_id == earlier.branch_id
    and changed.is_sitting_out == earlier.is_sitting_out
    and changed.has_organized == earlier.has_organized
}
