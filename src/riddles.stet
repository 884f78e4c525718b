// Writing riddles, which only organizers do.
import calls { Edit, Seen }
import server/backend { Staff, User }
import ./access
import ./riddle_rows { Riddle, Secret }
import ./state { State }
import ./wording

pub type Manuscript = riddle_rows.Manuscript

export query manuscript(user: User, db: State, number: Int) -> Manuscript {
  access.secret(db, access.organizer_for(db, user), number).manuscript
}

// Returns the new riddle's number.
export mutation write(_: Staff, edit db: State, manuscript: Manuscript) -> Int {
  check_clues_differ(manuscript)
  check_quotes_no_clue(manuscript, manuscript.question, "question")
  db.last_riddle_number += 1
  number = db.last_riddle_number
  db.riddles.insert(number, Riddle {})
  db.put_secret(number, Secret { manuscript })
  number
}

export mutation rewrite(
  user: User,
  edit db: State,
  number: Int,
  change: Edit<Manuscript>,
) -> Manuscript {
  organizer = access.organizer_for(db, user)
  saved = access.secret(db, organizer, number)
  rewritten = change.over(saved.manuscript)
  riddle = access.riddle(db, organizer, number)
  check_clues_may_change(riddle, saved.manuscript, rewritten)
  check_question_may_stand(riddle, saved.manuscript, rewritten)
  db.put_secret(number, Secret { ..saved, manuscript: rewritten })
  rewritten
}

export mutation delete(user: User, edit db: State, number: Int, seen: Seen<Manuscript>) {
  organizer = access.organizer_for(db, user)
  if access.riddle(db, organizer, number).stage() != :draft {
    fail calls.invalid("A riddle that has been dealt can't be deleted.")
  }

  seen.check_unchanged(access.secret(db, organizer, number).manuscript)
  db.riddles.remove(number)
  db.secrets.remove(number)
  db.bookings.remove(number)
}

// Marks a relative as knowing a riddle's story, or takes the mark off.
export mutation set_knows(user: User, edit db: State, number: Int, relative_id: Text, knows: Bool) {
  claim db.riddles.differs_only_at((old db).riddles, number)
  claim if succeeds {
    (old db).riddles.row(number) is some(earlier)
      and db.riddles.row(number) is some(later)
      and every id: Text {
        later.knower_ids.has(id)
          == if id == relative_id { knows } else { earlier.knower_ids.has(id) }
      }
  }

  organizer = access.organizer_for(db, user)
  var riddle = access.riddle(db, organizer, number)
  riddle.knower_ids.retain(id => id != relative_id)
  if knows {
    if not db.relatives.has(relative_id) {
      fail calls.invalid("That person is no longer on the list.")
    }

    if riddle.is_held_by(relative_id) {
      fail calls.invalid("They're already on this riddle's team.")
    }

    riddle.knower_ids.push(relative_id)
  }

  db.riddles.put(number, riddle)
}

// A clue that's written twice would be shown to two people.
fn check_clues_differ(written: Manuscript) {
  if Set.of(written.clues.map(clue => wording.clue_key(clue.text))).size < written.clues.size {
    fail calls.invalid("Two of the clues are the same. Give each team member their own.")
  }
}

// Clues that are left alone aren't judged again, so the rest of a riddle can always be edited.
fn check_clues_may_change(riddle: Riddle, saved: Manuscript, rewritten: Manuscript) {
  if rewritten.clues == saved.clues { return }
  check_clues_differ(rewritten)
  if riddle.stage() == :in_play {
    fail calls.invalid("The clues can't change while a team holds them.")
  }

  if riddle.stage() == :solved and rewritten.clues.size != saved.clues.size {
    fail calls.invalid("It has been solved, so it keeps one clue for each of its team.")
  }
}

// A question that was saved with a clue in it can stay, until it or the clues are changed.
fn check_question_may_stand(riddle: Riddle, saved: Manuscript, rewritten: Manuscript) {
  if riddle.stage() == :solved { return }
  if rewritten.question == saved.question and rewritten.clues == saved.clues { return }
  check_quotes_no_clue(rewritten, rewritten.question, "question")
}

// This is for text that the whole team will read. The refusal is shown at the form's `field`.
pub fn check_quotes_no_clue(written: Manuscript, text: Str, field: Str) {
  claim fails == any clue in written.clues { wording.quotes(text, clue.text) }

  at = written.clues.find_where(clue => wording.quotes(text, clue.text)) else return
  fail calls.invalid(
    "That quotes clue {at + 1}, “{written.clues[at].text}”, which only one of the team may see.",
    field: field,
  )
}
