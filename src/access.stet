// Who may see what. Queries and mutations get their rows from these functions, and don't test the
// user themselves.
part access_proofs

import calls
import time { Date }
import server/backend { User }
import server/private_rows
import ./answers
import ./bookings { Booking }
import ./family_rows { Branch, Party, Profile, Relative }
import ./riddle_rows { Answer, Guess, MarginNote, Riddle, Seat, Secret, Solving }
import ./roles
import ./state { State }
import ./tries

// A caller who is in the family. Only this module can make one, so nobody can ask as someone else.
pub check Viewer { pub readonly id: Text, pub readonly is_organizer: Bool }

pub fn viewer_for(db: State, user: User) -> Viewer {
  claim succeeds == (db.relatives.row(user.id)?.standing == :joined)
  claim if succeeds {
    is_on_record = db.relatives.row(user.id)?.has_organized == true
    result.id == user.id and result.is_organizer == (roles.is_organizer(user.role) and is_on_record)
  }

  relative = db.relatives.get(user.id)
  if relative?.standing != :joined {
    fail calls.forbidden("An organizer hasn't let you in yet.").with_code("waiting")
  }

  // Whoever has the role is on record, and it's the record that's proved to keep them off teams.
  is_organizer = roles.is_organizer(user.role) and relative?.has_organized == true
  Viewer { id: user.id, is_organizer }
}

pub spec fn is_organizer(db: State, user: User) -> Bool {
  roles.is_organizer(user.role)
    and db.relatives.row(user.id) is some(relative)
    and relative.standing == :joined
    and relative.has_organized
}

pub fn organizer_for(db: State, user: User) -> Viewer {
  claim succeeds == is_organizer(db, user)
  claim if succeeds {
    result.is_organizer
      and result.id == user.id
      and roles.is_organizer(user.role)
      and db.relatives.row(user.id)?.has_organized == true
  }

  viewer = viewer_for(db, user)
  if not viewer.is_organizer { fail calls.forbidden("Only an organizer can do that.") }
  viewer
}

// ## The family

pub fn party(db: State, _viewer: Viewer) -> Party? { db.party }

// Everyone whom the family knows of, by id. That leaves out those who are waiting or were removed.
pub fn family(db: State, _viewer: Viewer) -> Map<Text, Relative> {
  var relatives = db.relatives.all().to_map()
  relatives.retain((_, relative) => relative.standing is :invited | :joined)
  relatives
}

pub fn name_of(db: State, _viewer: Viewer, id: Str) -> Text {
  db.relatives.get(id)?.profile.name else "A relative"
}

pub fn branch_of(db: State, _viewer: Viewer, id: Str) -> Text? { db.relatives.get(id)?.branch_id }

pub fn branches(db: State, _viewer: Viewer) -> Map<Text, Branch> { db.branches.all().to_map() }

pub fn own_row(db: State, viewer: Viewer) -> Relative {
  db.relatives.get(viewer.id) else panic("a viewer is a relative")
}

// ## Riddles

pub fn riddles(db: State, _viewer: Viewer) -> Map<Int, Riddle> { db.riddles.all().to_map() }

pub fn riddle(db: State, _viewer: Viewer, number: Int) -> Riddle {
  db.riddles.get(number)
    else fail calls.not_found("There's no such riddle. It may have been deleted.")
}

const not_opened = "That story hasn't been opened yet."

// The book only has solved riddles, even for an organizer.
pub fn solving(db: State, viewer: Viewer, number: Int) -> Solving {
  riddle(db, viewer, number).solving else fail calls.forbidden(not_opened)
}

// All of a riddle's words.
pub fn secret(db: State, viewer: Viewer, number: Int) -> Secret {
  claim succeeds
    == (db.riddles.row(number) is some(saved)
      and (viewer.is_organizer or saved.solving is not none))
  claim if succeeds { identical(saved_secret(db, number), some(result)) }

  is_solved = riddle(db, viewer, number).stage() == :solved
  if not (is_solved or viewer.is_organizer) { fail calls.forbidden(not_opened) }
  unseal(db, number)
}

// The position of the viewer's seat on a riddle's team.
pub fn own_seat(db: State, viewer: Viewer, number: Int) -> Size {
  claim if succeeds {
    db.riddles.row(number) is some(saved) and saved.team.get(result)?.holder_id == viewer.id
  }

  riddle(db, viewer, number).team.find_where(seat => seat.holder_id == viewer.id)
    else fail calls.forbidden("You aren't on this riddle's team.")
}

// All that a team member may read of a riddle before it's solved.
pub data Hand { question: Text, clue: Text? }

pub fn hand(db: State, viewer: Viewer, number: Int) -> Hand {
  claim succeeds == (db.riddles.row(number)?.is_held_by(viewer.id) == true)
  claim if succeeds and result.clue is not none {
    db.riddles.row(number)?.is_opened_by(viewer.id) == true
  }

  // It's this riddle's question, and the clue that goes with their own seat.
  claim if succeeds {
    db.riddles.row(number) is some(saved)
      and saved_secret(db, number)?.manuscript is some(words)
      and result.question == words.question
      and any at in 0..saved.team.size {
        saved.team[at].holder_id == viewer.id
          and if saved.team[at].is_opened {
            result.clue == words.clues.get(at)?.text
          } else {
            result.clue is none
          }
      }
  }

  position = own_seat(db, viewer, number)
  is_opened = riddle(db, viewer, number).team[position].is_opened
  written = unseal(db, number).manuscript
  Hand {
    question: written.question,
    clue: if is_opened { written.clues[position].text } else { none },
  }
}

pub spec fn may_answer(db: State, id: Str, number: Int, now: Moment) -> Bool {
  db.riddles.row(number) is some(saved)
    and saved.solving is none
    and saved.team.first_where(seat => seat.holder_id == id)?.is_opened == true
    and tries.left(db.guesses_at(number), id, now) > 0
}

pub spec fn is_answer_to(db: State, number: Int, guess: Str) -> Bool {
  saved_secret(db, number) is some(saved) and answers.is_right(saved.manuscript, guess)
}

// Asking has to cost a try, so main.stet lets only `playing.answer` call this.
pub fn is_right_answer(db: State, viewer: Viewer, number: Int, guess: Answer, now: Moment) -> Bool {
  claim succeeds == may_answer(db, viewer.id, number, now)
  claim if succeeds { result == is_answer_to(db, number, guess) }

  position = own_seat(db, viewer, number)
  saved = riddle(db, viewer, number)
  if saved.is_solved_by_team() { fail calls.invalid("Your team has already solved this one.") }
  if saved.stage() == :solved { fail calls.invalid("The organizers have opened this story.") }
  if not saved.team[position].is_opened { fail calls.invalid("Open your envelope first.") }
  tries.check_has_one(db.guesses_at(number), viewer.id, now)
  answers.is_right(unseal(db, number).manuscript, guess)
}

// All that dealing needs of what was written. The countdown deals too, so there's no viewer.
pub fn clue_count(db: State, number: Int) -> Size {
  claim saved_secret(db, number)?.manuscript.clues.size == result

  unseal(db, number).manuscript.clues.size
}

pub spec fn saved_secret(db: State, number: Int) -> Secret? {
  stored = try db.secrets.row(number)
  stored.read(private_rows.read_as("{number}"))
}

// This asks no questions, so it stays private to this module.
fn unseal(db: State, number: Int) -> Secret {
  stored = db.secrets.get(number) else panic("every riddle has a secret")
  stored.read(private_rows.read_as("{number}")) else panic("a secret's owner is its riddle")
}

// ## The schedule

// By riddle number.
pub fn bookings(db: State, viewer: Viewer) -> Map<Int, Booking> {
  claim succeeds == viewer.is_organizer

  if not viewer.is_organizer {
    fail calls.forbidden("Only an organizer can see the schedule.")
  }

  db.bookings.all().to_map()
}

// All that a relative may know of it. A held riddle's day has passed.
pub fn next_day(db: State, _viewer: Viewer) -> Date? {
  db.bookings.all()
    .values()
    .filter(booking => not booking.is_held())
    .map(booking => booking.day)
    .min()
}

// ## What a team shares
// These are for a riddle's team and the organizers.

spec fn is_involved(db: State, viewer: Viewer, number: Int) -> Bool {
  viewer.is_organizer or db.riddles.row(number)?.is_held_by(viewer.id) == true
}

fn check_is_involved(db: State, viewer: Viewer, number: Int) {
  if not viewer.is_organizer { _ = own_seat(db, viewer, number) }
}

pub fn team(db: State, viewer: Viewer, number: Int) -> List<(Seat, Profile)> {
  claim if succeeds { is_involved(db, viewer, number) }

  check_is_involved(db, viewer, number)
  riddle(db, viewer, number).team.map(seat => {
    holder = db.relatives.get(seat.holder_id) else panic("nobody who has joined is ever deleted")
    (seat, holder.profile)
  })
}

pub fn guesses(db: State, viewer: Viewer, number: Int) -> Map<(Int, Text), Guess> {
  claim succeeds == is_involved(db, viewer, number)

  check_is_involved(db, viewer, number)
  db.guesses.all().under(number).to_map()
}

pub fn hints(db: State, viewer: Viewer, number: Int) -> List<Text> {
  claim succeeds == is_involved(db, viewer, number)

  check_is_involved(db, viewer, number)
  db.hints.all().under(number).values().map(hint => Text(hint.text))
}

// ## The book's margins

pub fn margin_notes(db: State, viewer: Viewer, number: Int) -> Map<(Int, Text), MarginNote> {
  _ = solving(db, viewer, number)
  db.margin_notes.all().under(number).to_map()
}

pub fn may_erase(viewer: Viewer, note: MarginNote) -> Bool {
  viewer.is_organizer or note.author_id == viewer.id
}
