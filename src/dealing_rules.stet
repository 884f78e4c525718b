// The tests that `State.rules` makes of a team. They don't call dealing.stet or teams.stet, so that
// a mistake there can't hide itself here.
import ./riddle_rows { Riddle }
import ./state { State }

// A proof starts from any rows at all, so this and the next two let off one that was already wrong.
// There's no such row, since a release tests them all as if they were new.
pub fn seats_no_knower(before: State, after: State) -> Bool {
  after.riddles.all_changes(
    before.riddles,
    (_, was, now) => not seats_a_knower(now) or seats_a_knower(was),
  )
}

pub fn seats_nobody_twice(before: State, after: State) -> Bool {
  after.riddles.all_changes(
    before.riddles,
    (_, was, now) => not seats_anyone_twice(now) or seats_anyone_twice(was),
  )
}

pub fn counts_no_turn_at_a_draft(before: State, after: State) -> Bool {
  after.riddles.all_changes(
    before.riddles,
    (_, was, now) => not has_turns_but_no_team(now) or has_turns_but_no_team(was),
  )
}

fn has_turns_but_no_team(row: Riddle?) -> Bool {
  row is some(riddle) and riddle.team.is_empty() and not riddle.former_ids.is_empty()
}

fn seats_a_knower(row: Riddle?) -> Bool {
  row is some(riddle) and riddle.team.any(seat => riddle.knower_ids.has(seat.holder_id))
}

fn seats_anyone_twice(row: Riddle?) -> Bool {
  riddle = row else return false
  for i, seat in riddle.team {
    if riddle.team[..i].any(earlier => earlier.holder_id == seat.holder_id) { return true }
  }

  false
}

// Turns are counted from the riddles' rows, so dealing is only as fair as those are true.
pub fn keeps_turns(before: State, after: State) -> Bool {
  after.riddles.all_changes(before.riddles, (_, was, now) => {
    earlier = was else Riddle {}
    later = now else return earlier.team.is_empty()
    is_taken_back(earlier, later) or has_same_turns(earlier, later)
  })
}

fn is_taken_back(earlier: Riddle, later: Riddle) -> Bool {
  earlier.team.all(seat => not seat.is_opened)
    and later.team.is_empty()
    and later.former_ids.is_empty()
}

// A new turn can only come with a seat, which `is_fair` tests.
fn has_same_turns(earlier: Riddle, later: Riddle) -> Bool {
  earlier.team.all(seat => had_turn(later, seat.holder_id))
    and earlier.former_ids.all(id => had_turn(later, id))
    and later.former_ids.all(id => had_turn(earlier, id))
}

fn had_turn(riddle: Riddle, id: Str) -> Bool { is_seated(riddle, id) or riddle.former_ids.has(id) }

fn is_seated(riddle: Riddle, id: Str) -> Bool { riddle.team.any(seat => seat.holder_id == id) }

pub fn is_fair(before: State, after: State) -> Bool {
  after.riddles.all_changes(before.riddles, (_, was, now) => {
    now is not some(riddle) or is_dealt_fairly(before, was else Riddle {}, riddle)
  })
}

// Tests each person whom a change has put on the team, against the family as it was `before`.
fn is_dealt_fairly(before: State, earlier: Riddle, now: Riddle) -> Bool {
  newcomers = now.team.map(seat => seat.holder_id).filter(id => not earlier.is_held_by(id))
  if newcomers.is_empty() { return true }

  free_ids = before.relatives.all().keys().filter(id => {
    before.relatives.get(id)?.can_be_dealt() == true
      and not now.knower_ids.has(id)
      and not earlier.has_had(id)
  })

  passed_over = free_ids.filter(id => not now.is_held_by(id))
  is_across_branches(before, now)
    and newcomers.all(id => {
      free_ids.has(id) and passed_over.all(other_id => may_go_ahead(before, now, id, other_id))
    })
}

fn is_across_branches(db: State, riddle: Riddle) -> Bool {
  riddle.team.any(one => riddle.team.any(other => are_apart(db, one.holder_id, other.holder_id)))
}

fn may_go_ahead(before: State, riddle: Riddle, id: Str, other_id: Str) -> Bool {
  times_dealt(before, id) <= times_dealt(before, other_id)
    or riddle.team.all(seat => seat.holder_id == id or not are_apart(before, seat.holder_id, other_id))
}

// Whether they're from two branches. Having no branch isn't being from another.
fn are_apart(db: State, id: Str, other_id: Str) -> Bool {
  (some(one), some(other)) = (branch_of(db, id), branch_of(db, other_id)) else return false
  one != other
}

fn times_dealt(db: State, id: Str) -> Int {
  var count = 0
  for row in db.riddles.all() {
    if row.value().has_had(id) { count += 1 }
  }

  count
}

fn branch_of(db: State, id: Str) -> Text? { db.relatives.get(id)?.branch_id }
