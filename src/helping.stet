// What an organizer can do for a team that's stuck. None of it shows a second person a clue to
// an unsolved riddle.
import calls
import server/backend { Tx, User }
import ./access { Viewer }
import ./dealing
import ./game_mail
import ./riddle_rows { Hint, Passage, Riddle, Solving }
import ./riddles
import ./state { State }

fn riddle_in_play(db: State, organizer: Viewer, number: Int) -> Riddle {
  riddle = access.riddle(db, organizer, number)
  check_is_in_play(riddle)
  riddle
}

fn check_is_in_play(riddle: Riddle) {
  if riddle.stage() == :solved { fail calls.invalid("That riddle has already been solved.") }
  if riddle.stage() == :draft { fail calls.invalid("That riddle isn't with a team.") }
}

// Gives a sealed envelope to whoever is next in line, and returns their name.
export mutation pass_on(
  user: User,
  edit db: State,
  edit tx: Tx,
  number: Int,
  holder_id: Text,
  marked_ids: List<Text> = [],
) -> Text {
  // It's this holder's envelope that moves, and nobody else's.
  claim db.riddles.differs_only_at((old db).riddles, number)
  claim if succeeds {
    (old db).riddles.row(number) is some(earlier)
      and db.riddles.row(number) is some(later)
      and any at in 0..earlier.team.size {
        earlier.team[at].holder_id == holder_id
          and later.team.size == earlier.team.size
          and later.team[at].holder_id != holder_id
          and every i in 0..earlier.team.size { i == at or later.team[i] == earlier.team[i] }
      }
  }

  // Whoever the organizer was shown as knowing it is marked, and isn't passed an envelope.
  claim if succeeds {
    (old db).riddles.row(number) is some(earlier)
      and db.riddles.row(number) is some(later)
      and every id in marked_ids {
        later.knower_ids.has(id) and if later.is_held_by(id) { earlier.is_held_by(id) }
      }
  }

  organizer = access.organizer_for(db, user)
  riddle = access.riddle(db, organizer, number)
  dealing.check_are_marked(db, organizer, riddle, marked_ids)
  check_is_in_play(riddle)
  position = riddle.team.find_where(seat => seat.holder_id == holder_id)
    else fail calls.invalid("They're no longer on this team.")
  if riddle.team[position].is_opened {
    fail calls.invalid("They've opened their envelope, so it stays with them. Try a hint instead.")
  }

  next_id = dealing.successor(db, riddle, position)
    else fail calls.invalid("Nobody who would keep this team across branches can be dealt it.")

  dealing.hand_on(edit db, edit tx, number, riddle, position, next_id)
  access.name_of(db, organizer, next_id)
}

// Undoes a deal, as if it had never been made.
export mutation take_back(user: User, edit db: State, number: Int) {
  riddle = riddle_in_play(db, access.organizer_for(db, user), number)
  if riddle.team.any(seat => seat.is_opened) {
    fail calls.invalid("Someone has opened their envelope, so it's too late to take this back.")
  }

  db.riddles.put(number, Riddle { knower_ids: riddle.knower_ids })
  _ = db.hints.remove_range(:under(number))
}

export mutation hint(user: User, edit db: State, edit tx: Tx, number: Int, text: Passage) {
  organizer = access.organizer_for(db, user)
  riddle = riddle_in_play(db, organizer, number)
  riddles.check_quotes_no_clue(access.secret(db, organizer, number).manuscript, text, "text")
  db.hints.insert((number, tx.new_id()), Hint { text })
  game_mail.tell(edit tx, riddle.holder_ids(), number, :hint)
}

// Counts one of the team's wrong answers as close enough.
export mutation accept(user: User, edit db: State, edit tx: Tx, number: Int, guess_id: Text) {
  claim if succeeds { db.riddles.row(number)?.is_solved_by_team() == true }

  organizer = access.organizer_for(db, user)
  var riddle = riddle_in_play(db, organizer, number)
  guess = access.guesses(db, organizer, number).get((number, guess_id))
    else fail calls.not_found("The team hasn't given that answer.")
  riddle.solving = Solving { solver: :team(guess.author_id, guess.text), at: tx.now }
  db.riddles.put(number, riddle)
}

// Puts the story in the book without an answer, once it's too late to take the deal back.
export mutation open_story(user: User, edit db: State, edit tx: Tx, number: Int) {
  // An organizer needs nothing more from the team.
  claim succeeds
    == (access.is_organizer(old db, user)
      and (old db).riddles.row(number) is some(saved)
      and saved.solving is none
      and any seat in saved.team { seat.is_opened })

  // The team keep their seats, and so their turns.
  claim db.riddles.differs_only_at((old db).riddles, number)
  claim if succeeds {
    (old db).riddles.row(number) is some(earlier)
      and db.riddles.row(number)
        == Riddle { ..earlier, solving: Solving { solver: :organizers, at: old tx.now } }
  }

  var riddle = riddle_in_play(db, access.organizer_for(db, user), number)
  if riddle.team.all(seat => not seat.is_opened) {
    fail calls.invalid("Nobody has opened an envelope yet. You can take the deal back instead.")
  }

  riddle.solving = Solving { solver: :organizers, at: tx.now }
  db.riddles.put(number, riddle)
}
