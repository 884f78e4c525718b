// What a team member does: opening their envelope, and answering.
import calls
import server/backend { Tx, User }
import ./access
import ./answers
import ./riddle_rows { Answer, Guess, Solving }
import ./state { State }

// Without a limit, it would be quicker to keep guessing than to ring a cousin.
const tries_a_day = 3

export mutation open_envelope(user: User, edit db: State, number: Int) {
  viewer = access.viewer_for(db, user)
  position = access.own_seat(db, viewer, number)
  var riddle = access.riddle(db, viewer, number)
  if riddle.stage() == :solved { return }
  riddle.team[position].is_opened = true
  db.riddles.put(number, riddle)
}

// An answer that's `repeated` is one that the team has already tried. It doesn't use up a try.
pub type Verdict = right | wrong | repeated

export mutation answer(
  user: User,
  edit db: State,
  edit tx: Tx,
  number: Int,
  text: Answer,
) -> Verdict {
  viewer = access.viewer_for(db, user)
  position = access.own_seat(db, viewer, number)
  var riddle = access.riddle(db, viewer, number)
  if riddle.stage() == :solved { fail calls.invalid("Your team has already solved this one.") }
  if not riddle.team[position].is_opened { fail calls.invalid("Open your envelope first.") }

  earlier = access.guesses(db, viewer, number).values()
  check_has_try(earlier, viewer.id, tx.now)
  if access.is_right_answer(db, viewer, number, text) {
    riddle.solving = Solving { solver_id: viewer.id, answer: text, at: tx.now }
    db.riddles.put(number, riddle)
    return :right
  }

  if earlier.any(guess => answers.are_same(guess.text, text)) { return :repeated }
  db.guesses.insert((number, tx.new_id()), Guess { author_id: viewer.id, text, at: tx.now })
  :wrong
}

// When each try that someone has used in the last day comes back to them.
fn tries_coming_back(guesses: [Guess], id: Str, now: Moment) -> List<Moment> {
  guesses.filter(guess => guess.author_id == id).map(guess => guess.at + 24h).filter(at => at > now)
}

pub fn tries_left(guesses: [Guess], id: Str, now: Moment) -> Int {
  max(0, tries_a_day - tries_coming_back(guesses, id, now).size)
}

fn check_has_try(guesses: [Guess], id: Str, now: Moment) {
  if tries_left(guesses, id, now) > 0 { return }
  soonest = tries_coming_back(guesses, id, now).min() else now
  hours = (soonest - now).ms().ceil_div(1h.ms()).with_noun("hour", "hours")
  fail calls.invalid("You're out of tries. A teammate can answer, or you can again within {hours}.")
}
