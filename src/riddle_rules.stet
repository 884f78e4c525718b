// The tests that `State.rules` makes of writing, playing and the book. In each, `was` is none for a
// row that's being added, and `now` is none for one that's being removed.
import server/private_rows { Reader }
import ./answers
import ./riddle_rows { Manuscript, Riddle, Seat, Solver }
import ./state { State }
import ./wording

// Only an organizer writes those, so each test of anyone else's change begins with this.
pub fn changes_no_secret_or_hint(before: State, after: State) -> Bool {
  after.secrets.all_changes(before.secrets, (_, _, _) => false)
    and after.hints.all_changes(before.hints, (_, _, _) => false)
}

// A player can open an envelope and solve a riddle, which have rules of their own.
pub fn only_plays(before: State, after: State) -> Bool {
  changes_no_secret_or_hint(before, after)
    and after.riddles.all_changes(before.riddles, (_, was, now) => {
      (some(earlier), some(later)) = (was, now) else return false
      later.holder_ids() == earlier.holder_ids()
        and later == Riddle { ..earlier, team: later.team, solving: later.solving }
    })
}

// Rule 13 in NOTES.md: the member is marked, their own seat goes to someone else, and
// that's all. Other rules say who may get the seat, and that its envelope has to be sealed.
pub fn only_steps_aside(before: State, after: State, user_id: Text, time: Moment) -> Bool {
  changes_no_secret_or_hint(before, after)
    and after.riddles.all_changes(before.riddles, (_, was, now) => {
      (some(earlier), some(later)) = (was, now) else return false
      position = earlier.team.find_where(seat => seat.holder_id == user_id) else return false
      next_id = later.team.get(position)?.holder_id else return false
      var team = copy earlier.team
      team[position] = Seat { holder_id: next_id, passed_at: time }
      earlier.solving is none
        and next_id != user_id
        and later == Riddle {
          ..earlier,
          team,
          knower_ids: earlier.knower_ids + [user_id],
          former_ids: earlier.former_ids + [user_id],
        }
    })
}

pub fn keeps_clues(before: State, after: State, number: Int, reader: Reader) -> Bool {
  after.riddles.get(number)?.stage() != :in_play
    or manuscript_of(before, number, reader)?.clues == manuscript_of(after, number, reader)?.clues
}

// What was saved before isn't judged again, until the question or the clues change.
pub fn keeps_clues_out_of_question(
  before: State,
  after: State,
  number: Int,
  reader: Reader,
) -> Bool {
  later = manuscript_of(after, number, reader) else return true
  is_untouched = manuscript_of(before, number, reader) is some(earlier)
    and earlier.question == later.question
    and earlier.clues == later.clues
  is_untouched or not gives_away_clue(after, number, later.question, reader)
}

pub fn gives_away_clue(db: State, number: Int, text: Str, reader: Reader) -> Bool {
  db.riddles.get(number)?.solving is none
    and manuscript_of(db, number, reader) is some(written)
    and written.clues.any(clue => wording.quotes(text, clue.text))
}

// As in dealing_rules.stet, this lets off a row that was already wrong, and there's no such row.
pub fn keeps_seat_for_each_clue(before: State, after: State, number: Int, reader: Reader) -> Bool {
  has_seat_for_each_clue(after, number, reader)
    or not has_seat_for_each_clue(before, number, reader)
}

fn has_seat_for_each_clue(db: State, number: Int, reader: Reader) -> Bool {
  riddle = db.riddles.get(number) else return true
  riddle.team.is_empty() or manuscript_of(db, number, reader)?.clues.size == riddle.team.size
}

fn manuscript_of(db: State, number: Int, reader: Reader) -> Manuscript? {
  stored = try db.secrets.get(number)
  stored.read(reader)?.manuscript
}

pub fn respects_envelopes(before: State, after: State, user_id: Str) -> Bool {
  after.riddles.all_changes(before.riddles, (_, was, now) => {
    keeps_opened_seats(was, now) and opens_only_own(user_id, was, now)
  })
}

fn keeps_opened_seats(was: Riddle?, now: Riddle?) -> Bool {
  earlier = was else return true
  for position, seat in earlier.team {
    if seat.is_opened and now?.team.get(position) != seat { return false }
  }

  true
}

fn opens_only_own(user_id: Str, was: Riddle?, now: Riddle?) -> Bool {
  later = now else return true
  for position, seat in later.team {
    is_newly_opened = seat.is_opened and was?.team.get(position) != seat
    if is_newly_opened and seat.holder_id != user_id { return false }
  }

  true
}

pub fn adds_only_own_guesses(before: State, after: State, user_id: Str) -> Bool {
  after.guesses.all_changes(before.guesses, ((number, _), was, now) => {
    was is none
      and now?.author_id == user_id
      and after.riddles.get(number)?.is_opened_by(user_id) == true
  })
}

// A change adds one wrong answer at most, dated now, and only for someone who had a try left.
pub fn limits_guesses(before: State, after: State, time: Moment) -> Bool {
  after.guesses.size() <= before.guesses.size() + 1
    and after.guesses.all_changes(before.guesses, ((number, _), _, now) => {
      now is some(guess) and guess.at == time and has_try(before, number, guess.author_id, time)
    })
}

fn has_try(db: State, number: Int, id: Str, time: Moment) -> Bool {
  guesses = db.guesses.all().under(number).values()
  guesses.count(guess => guess.author_id == id and time < guess.at + 24h) < 3
}

pub fn new_solver(was: Riddle?, now: Riddle?) -> Solver? {
  if was?.solving is none { now?.solving?.solver } else { none }
}

// Rule 5 in NOTES.md, for a riddle that `solver` has just solved.
pub fn is_solving_earned(
  before: State,
  number: Int,
  solver: Solver,
  user_id: Str,
  is_organizer: Bool,
  time: Moment,
  reader: Reader,
) -> Bool {
  match solver {
    :organizers => is_organizer and has_opened_envelope(before, number)
    :team(member_id, answer) => (is_organizer and was_guessed(before, number, member_id, answer))
      or (member_id == user_id
        and has_try(before, number, user_id, time)
        and is_rightly_answered(before, number, member_id, answer, reader))
  }
}

fn was_guessed(db: State, number: Int, member_id: Str, answer: Str) -> Bool {
  db.guesses.all()
    .under(number)
    .values()
    .any(guess => { guess.author_id == member_id and guess.text == answer })
}

fn is_rightly_answered(
  db: State,
  number: Int,
  member_id: Str,
  answer: Str,
  reader: Reader,
) -> Bool {
  db.riddles.get(number)?.is_opened_by(member_id) == true
    and manuscript_of(db, number, reader) is some(written)
    and answers.is_right(written, answer)
}

fn has_opened_envelope(db: State, number: Int) -> Bool {
  db.riddles.get(number) is some(riddle) and riddle.team.any(seat => seat.is_opened)
}

pub fn unsolves_nothing(before: State, after: State) -> Bool {
  after.riddles.all_changes(
    before.riddles,
    (_, was, now) => was?.solving is none or now?.solving == was?.solving,
  )
}

// An organizer can erase anyone's note, but not write one for them.
pub fn changes_only_own_notes(
  before: State,
  after: State,
  user_id: Str,
  is_organizer: Bool,
) -> Bool {
  after.margin_notes.all_changes(before.margin_notes, (_, was, now) => {
    may_take_out = was is none or is_organizer or was?.author_id == user_id
    may_take_out and (now is none or now?.author_id == user_id)
  })
}
