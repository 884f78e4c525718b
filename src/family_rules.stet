// The tests that `State.rules` makes of a change to the family. In each, `was` is none for a row
// that's being added, and `now` is none for one that's being removed.
import ./family_rows { Relative }

// People can ask to join, accept an invitation, and describe themselves.
pub fn may_do_to_themselves(was: Relative?, now: Relative?) -> Bool {
  changed = now else return false
  earlier = was else return changed.standing == :waiting

  changed.standing == earlier.standing
    or (earlier.standing == :invited and changed.standing == :joined)
}
