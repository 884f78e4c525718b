// The tests that `State.rules` makes of a change to a riddle. They share no code with dealing.stet
// or teams.stet, so that a mistake there can't hide itself here.
import server/private_rows { Private, Reader }
import ./riddle_rows { Manuscript, Riddle, Secret, Solving }
import ./state { State }

pub fn has_no_knower_on_team(riddle: Riddle) -> Bool {
  riddle.team.all(seat => not riddle.knower_ids.has(seat.holder_id))
}

pub fn has_nobody_twice(riddle: Riddle) -> Bool {
  Set.of(riddle.team.map(seat => seat.holder_id)).size == riddle.team.size
}

pub fn manuscript_in(stored: Private<Secret>?, reader: Reader) -> Manuscript? {
  row = try stored
  row.read(reader)?.manuscript
}

// A player can open an envelope and solve a riddle, which have rules of their own.
pub fn is_only_played(was: Riddle?, now: Riddle?) -> Bool {
  (some(earlier), some(later)) = (was, now) else return false
  later.holder_ids() == earlier.holder_ids()
    and later == Riddle { ..earlier, team: later.team, solving: later.solving }
}

pub fn keeps_opened_seats(was: Riddle?, now: Riddle?) -> Bool {
  earlier = was else return true
  for position, seat in earlier.team {
    if seat.is_opened and now?.team.get(position) != seat { return false }
  }

  true
}

pub fn opens_only_own(user_id: Str, was: Riddle?, now: Riddle?) -> Bool {
  later = now else return true
  for position, seat in later.team {
    is_newly_opened = seat.is_opened and was?.team.get(position) != seat
    if is_newly_opened and seat.holder_id != user_id { return false }
  }

  true
}

pub fn was_guessed(db: State, number: Int, solving: Solving) -> Bool {
  db.guesses.all().under(number).values().any(guess => {
    guess.author_id == solving.solver_id and guess.text == solving.answer
  })
}

// Tests each person whom a change has put on the team, against the family as it was `before`.
pub fn is_dealt_fairly(before: State, was: Riddle?, now: Riddle) -> Bool {
  earlier = was else Riddle {}
  newcomers = now.team.map(seat => seat.holder_id).filter(id => not earlier.is_held_by(id))
  if newcomers.is_empty() { return true }

  free_ids = before.relatives.all().keys().filter(id => {
    before.relatives.get(id)?.can_be_dealt() == true
      and not now.knower_ids.has(id)
      and not earlier.has_had(id)
  })

  passed_over = free_ids.filter(id => not now.is_held_by(id))
  Set.of(now.team.map(seat => branch_of(before, seat.holder_id))).size >= 2
    and newcomers.all(id => {
      free_ids.has(id) and passed_over.all(other_id => may_go_ahead(before, now, id, other_id))
    })
}

fn may_go_ahead(before: State, riddle: Riddle, id: Str, other_id: Str) -> Bool {
  other_branch = branch_of(before, other_id)
  times_dealt(before, id) <= times_dealt(before, other_id)
    or riddle.team.all(
      seat => seat.holder_id == id or branch_of(before, seat.holder_id) == other_branch
    )
}

fn times_dealt(db: State, id: Str) -> Int {
  var count = 0
  for row in db.riddles.all() {
    if row.value().has_had(id) { count += 1 }
  }

  count
}

fn branch_of(db: State, id: Str) -> Text? { db.relatives.get(id)?.branch_id }
