// The tests that `State.rules` makes of a team. They don't call dealing.stet or teams.stet, so that
// a mistake there can't hide itself here.
import ./riddle_rows { Riddle }
import ./state { State }

// A proof starts from any rows at all, so this and the next two let off one that was already wrong.
// There's no such row, since a release tests them all as if they were new.
pub fn seats_no_knower(before: State, after: State) -> Bool {
  after.riddles.all_changes(
    before.riddles,
    (_, was, now) => not seats_a_knower(now) or seats_a_knower(was),
  )
}

pub fn seats_nobody_twice(before: State, after: State) -> Bool {
  after.riddles.all_changes(
    before.riddles,
    (_, was, now) => not seats_anyone_twice(now) or seats_anyone_twice(was),
  )
}

pub fn counts_no_turn_at_a_draft(before: State, after: State) -> Bool {
  after.riddles.all_changes(
    before.riddles,
    (_, was, now) => not has_turns_but_no_team(now) or has_turns_but_no_team(was),
  )
}

fn has_turns_but_no_team(row: Riddle?) -> Bool {
  row is some(riddle) and riddle.team.is_empty() and not riddle.former_ids.is_empty()
}

fn seats_a_knower(row: Riddle?) -> Bool {
  row is some(riddle) and riddle.team.any(seat => riddle.knower_ids.has(seat.holder_id))
}

fn seats_anyone_twice(row: Riddle?) -> Bool {
  riddle = row else return false
  for i, seat in riddle.team {
    if riddle.team[..i].any(earlier => earlier.holder_id == seat.holder_id) { return true }
  }

  false
}

// Keeping knowers off a team is no use if their marks can be lost. So a mark only comes off in a
// change that does nothing else to the riddle or its words.
pub fn keeps_knowers(before: State, after: State) -> Bool {
  after.riddles.all_changes(before.riddles, (_, was, now) => {
    (some(earlier), some(later)) = (was, now) else return true
    has_all_knowers(earlier, later) or later == Riddle { ..earlier, knower_ids: later.knower_ids }
  })
    and after.secrets.all_changes(before.secrets, (number, _, _) => {
      (some(earlier), some(later)) =
        (before.riddles.get(number), after.riddles.get(number)) else return true
      has_all_knowers(earlier, later)
    })
}

fn has_all_knowers(earlier: Riddle, later: Riddle) -> Bool {
  earlier.knower_ids.all(id => later.knower_ids.has(id))
}

// Turns are counted from the riddles' rows, so dealing is only as fair as those are true.
pub fn keeps_turns(before: State, after: State) -> Bool {
  after.riddles.all_changes(before.riddles, (_, was, now) => {
    earlier = was else Riddle {}
    later = now else return earlier.team.is_empty()
    is_taken_back(earlier, later) or has_same_turns(earlier, later)
  })
}

fn is_taken_back(earlier: Riddle, later: Riddle) -> Bool {
  earlier.team.all(seat => not seat.is_opened)
    and later.team.is_empty()
    and later.former_ids.is_empty()
}

// A new turn can only come with a seat, which `is_fair` tests.
fn has_same_turns(earlier: Riddle, later: Riddle) -> Bool {
  earlier.team.all(seat => had_turn(later, seat.holder_id))
    and earlier.former_ids.all(id => had_turn(later, id))
    and later.former_ids.all(id => had_turn(earlier, id))
}

fn had_turn(riddle: Riddle, id: Str) -> Bool { is_seated(riddle, id) or riddle.former_ids.has(id) }

fn is_seated(riddle: Riddle, id: Str) -> Bool { riddle.team.any(seat => seat.holder_id == id) }

// Tests each person whom a change has put on a team, against the family as it was `before`.
pub fn is_fair(before: State, after: State) -> Bool {
  after.riddles.all_changes(before.riddles, (_, was, now) => {
    later = now else return true
    earlier = Riddle { ..(was else Riddle {}), knower_ids: later.knower_ids }
    team_ids = later.team.map(seat => seat.holder_id)
    team_ids.all(id => is_seated(earlier, id)) or is_dealt_fairly(before, earlier, team_ids)
  })
}

// Rules 6 to 9 in NOTES.md, for a riddle that's about to have this team.
pub spec fn is_fair_team(db: State, riddle: Riddle, team_ids: [Text]) -> Bool {
  is_across_branches(db, team_ids) and every id in team_ids {
    is_seated(riddle, id) or is_next_in_line(db, riddle, team_ids, id)
  }
}

spec fn is_next_in_line(db: State, riddle: Riddle, team_ids: [Text], id: Str) -> Bool {
  is_free(db, riddle, id) and every other: Text {
    if is_free(db, riddle, other) and not team_ids.has(other) {
      is_justly_ahead(db, team_ids, id, other)
    }
  }
}

// They've had no more turns than `other`, or with `other` in their place the team has one branch.
pub spec fn is_justly_ahead(db: State, team_ids: [Text], id: Str, other: Str) -> Bool {
  db.turns_of(id) <= db.turns_of(other)
    or every member in team_ids { member == id or not are_apart(db, member, other) }
}

// The version of `is_fair_team` that runs.
fn is_dealt_fairly(db: State, riddle: Riddle, team_ids: [Text]) -> Bool {
  claim result == is_fair_team(db, riddle, team_ids)

  passed_over =
    db.relatives.all().keys().filter(id => is_free(db, riddle, id) and not team_ids.has(id))
  is_across_branches(db, team_ids) and team_ids.all(id => {
    if is_seated(riddle, id) { return true }
    is_free(db, riddle, id) and passed_over.all(other => may_go_ahead(db, team_ids, id, other))
  })
}

fn is_across_branches(db: State, team_ids: [Text]) -> Bool {
  team_ids.any(id => team_ids.any(other => are_apart(db, id, other)))
}

fn is_free(db: State, riddle: Riddle, id: Str) -> Bool {
  db.relatives.get(id)?.can_be_dealt() == true
    and not riddle.knower_ids.has(id)
    and not had_turn(riddle, id)
}

fn may_go_ahead(db: State, team_ids: [Text], id: Str, other: Str) -> Bool {
  claim result == is_justly_ahead(db, team_ids, id, other)

  times_dealt(db, id) <= times_dealt(db, other)
    or team_ids.all(member => member == id or not are_apart(db, member, other))
}

// Whether they're from two branches. Having no branch isn't being from another.
pub fn are_apart(db: State, id: Str, other_id: Str) -> Bool {
  (some(one), some(other)) = (branch_of(db, id), branch_of(db, other_id)) else return false
  one != other
}

fn times_dealt(db: State, id: Str) -> Int {
  claim result == db.turns_of(id)

  db.riddles.all().to_list().count(((_, riddle)) => had_turn(riddle, id))
}

fn branch_of(db: State, id: Str) -> Text? { db.relatives.get(id)?.branch_id }
