// What a team member does: opening their envelope or giving it up, and answering.
import calls
import server/backend { Tx, User }
import ./access
import ./answers
import ./dealing
import ./dealing_rules
import ./riddle_rows { Answer, Guess, Riddle, Seat, Solving }
import ./state { State }

export mutation open_envelope(user: User, edit db: State, number: Int) {
  claim succeeds
    == (old db.relatives.row(user.id)?.standing == :joined
      and old db.riddles.row(number)?.is_held_by(user.id) == true)
  claim if succeeds and db.riddles.row(number) is some(saved) {
    saved.solving is not none or saved.is_opened_by(user.id)
  }

  viewer = access.viewer_for(db, user)
  position = access.own_seat(db, viewer, number)
  var riddle = access.riddle(db, viewer, number)
  if riddle.stage() == :solved { return }
  riddle.team[position].is_opened = true
  db.riddles.put(number, riddle)
}

// "I already know this story". It marks the caller as knowing it, gives their envelope to whoever
// is next in line, and returns that relative's name.
export mutation step_aside(user: User, edit db: State, edit tx: Tx, number: Int) -> Text {
  // It's only refused for one of the reasons in NOTES.md, and then nothing has changed.
  claim succeeds == may_step_aside(old db, user.id, number)
  claim if fails { identical(db, old db) }

  // The caller is marked and keeps their turn, and their seat goes to whom "Pass on" would choose.
  claim db.riddles.differs_only_at((old db).riddles, number)
  claim if succeeds {
    (old db).riddles.row(number) is some(earlier)
      and db.riddles.row(number) is some(later)
      and earlier.team.find_where(seat => seat.holder_id == user.id) is some(at)
      and dealing.successor(old db, earlier, at) is some(next_id)
      and later.team.get(at) == Seat { holder_id: next_id, passed_at: old tx.now }
      and later.knower_ids.has(user.id)
      and later.has_had(user.id)
      and result == db.relatives.row(next_id)?.profile.name
  }

  viewer = access.viewer_for(db, user)
  position = access.own_seat(db, viewer, number) catch _ {
    fail calls.forbidden(
      "You aren't on this riddle's team, so you have no envelope to give up. If you know its story, you can tell an organizer."
    )
  }

  var riddle = access.riddle(db, viewer, number)
  check_envelope_may_move(riddle, position)
  next_id = dealing.successor(db, riddle, position) else fail calls.invalid(
    "Nobody can take your envelope: a team needs two branches, and nobody who is free to play this riddle would keep it that way. Leave it sealed and tell an organizer, or play along and let the others find the answer."
  )

  rule_out_second_seat(riddle, position)

  // The mark makes no difference to who is next in line, since they've already had this riddle.
  riddle.knower_ids.push(viewer.id)
  prove dealing_rules.is_fair_team(db, riddle, riddle.holder_ids().with_item_at(position, next_id))
  dealing.hand_on(edit db, edit tx, number, riddle, position, next_id)
  access.name_of(db, viewer, next_id)
}

spec fn may_step_aside(db: State, id: Str, number: Int) -> Bool {
  db.relatives.row(id)?.standing == :joined
    and db.riddles.row(number) is some(saved)
    and saved.solving is none
    and saved.team.find_where(seat => seat.holder_id == id) is some(at)
    and not saved.team[at].is_opened
    and dealing.successor(db, saved, at) is not none
}

fn check_envelope_may_move(riddle: Riddle, position: Size) {
  if riddle.is_solved_by_team() {
    fail calls.invalid("Your team has already solved this one. You can read its story in the book.")
  }

  if riddle.stage() == :solved {
    fail calls.invalid("The organizers have opened this story. You can read it in the book.")
  }

  // Its clue would have a second reader, against rules 1 and 3 in NOTES.md.
  if riddle.team[position].is_opened {
    fail calls.forbidden(
      "You've opened your envelope, so it stays with you: each clue is shown to just one person. Tell your team your clue, and let them find the answer."
    )
  }
}

// The member is about to be marked, so a second seat would leave a knower on the team. The rules
// never let one be saved, but a proof starts from any rows at all, and only knows that from this.
// `position` is their first seat.
fn rule_out_second_seat(riddle: Riddle, position: Size) {
  holder_id = riddle.team[position].holder_id
  if riddle.team[position + 1..].any(seat => seat.holder_id == holder_id) {
    panic("nobody holds two clues to a riddle")
  }
}

// An answer that's `repeated` is one that the team has already tried. It doesn't use up a try.
pub type Verdict = right | wrong | repeated

export mutation answer(
  user: User,
  edit db: State,
  edit tx: Tx,
  number: Int,
  text: Answer,
) -> Verdict {
  // Whether it's refused doesn't depend on what was typed.
  claim succeeds
    == (old db.relatives.row(user.id)?.standing == :joined
      and access.may_answer(old db, user.id, number, old tx.now))

  // A right answer solves the riddle, and a wrong one uses up a try unless it's a repeat.
  claim if succeeds {
    (result == :right) == access.is_answer_to(old db, number, text) and match result {
      :right => db.riddles.row(number)?.is_solved_by_team() == true
      :wrong => db.guesses.size() == (old db).guesses.size() + 1 and any id: Text {
        (old db).guesses.row((number, id)) is none
          and db.guesses.row((number, id))?.author_id == user.id
      }
      :repeated => any guess in (old db).guesses_at(number) { answers.are_same(guess.text, text) }
    }
  }

  viewer = access.viewer_for(db, user)
  if access.is_right_answer(db, viewer, number, text, tx.now) {
    var riddle = access.riddle(db, viewer, number)
    riddle.solving = Solving { solver: :team(viewer.id, text), at: tx.now }
    db.riddles.put(number, riddle)
    return :right
  }

  if db.guesses_at(number).any(guess => answers.are_same(guess.text, text)) { return :repeated }
  db.guesses.insert((number, tx.new_id()), Guess { author_id: viewer.id, text, at: tx.now })
  :wrong
}
