// What's saved about riddles. A form shows the message that follows each `where`.
import server/backend_uploads { SavedFile }
import server/store

pub type Title = Text
  where not it.is_blank() and it.char_count() <= 100, "Enter a title of up to 100 characters."

pub type Story = Text
  where not it.is_blank() and it.char_count() <= 10_000,
    "Tell the story in up to 10,000 characters."

pub type Passage = Text
  where not it.is_blank() and it.char_count() <= 500, "Write something, in up to 500 characters."

pub type Answer = Text
  where not it.is_blank() and it.char_count() <= 100, "Enter an answer of up to 100 characters."

pub type Year = Int where 1800 <= it <= 2200, "Enter a year, such as 1948."

// `id` only lets two organizers' edits to a list of clues be matched up.
pub data Clue { key id: Int, text: Passage }

pub type Clues = List<Clue> where 2 <= it.size <= 5, "Write from two to five clues."
pub type OtherAnswers = List<Answer> where it.size <= 20, "Keep to 20 other answers."

// All that an organizer writes for one riddle.
pub data Manuscript {
  title: Title,
  year: Year? = none,
  story: Story,
  question: Passage,
  clues: Clues,
  answer: Answer,
  other_answers: OtherAnswers = [],
}

pub data Photo { id: Text, file: SavedFile }

// The part of a riddle that would spoil it. It's saved as a private row, which only access.stet can
// look inside.
pub data Secret {
  manuscript: Manuscript,
  photo: Photo? = none,

  // For each tab that has saved a photo here, the order of its latest (see photos.Choice).
  photo_orders: Map<Int, Int> = Map(),
}

// A place on a team. Its holder can read its clue once they've opened the envelope.
pub data Seat {
  holder_id: Text,
  is_opened: Bool = false,
  passed_at: Moment? = none,  // if it came to them after the deal
  is_reminded: Bool = false,
}

// The team's answer is a right one, or one that an organizer accepted. The organizers solve a
// riddle by opening its story.
pub type Solver = team(member_id: Text, answer: Answer) | organizers

pub data Solving { solver: Solver, at: Moment }

pub Solving is store.Row {
  version = 2

  fn upgrade(take old: SolvingV1) -> Solving {
    Solving { solver: :team(old.solver_id, old.answer), at: old.at }
  }
}

// As it was saved when only a team could solve a riddle.
data SolvingV1 { solver_id: Text, answer: Answer, at: Moment }

pub SolvingV1 is store.Row

// The rest of a riddle, which has none of its words. The first seat holds the first clue, and so
// on.
pub data Riddle {
  knower_ids: List<Text> = [],
  team: List<Seat> = [],
  former_ids: List<Text> = [],  // those whose envelopes were passed on
  dealt_at: Moment? = none,
  solving: Solving? = none,
}

pub type Stage = draft | in_play | solved

pub fn Riddle.stage(self) -> Stage {
  if @solving is not none { :solved } else if @team.is_empty() { :draft } else { :in_play }
}

pub fn Riddle.is_solved_by_team(self) -> Bool { @solving?.solver is some(:team(_, _)) }

pub fn Riddle.holder_ids(self) -> List<Text> { @team.map(seat => seat.holder_id) }

pub fn Riddle.is_held_by(self, id: Str) -> Bool { @team.any(seat => seat.holder_id == id) }

pub fn Riddle.is_opened_by(self, id: Str) -> Bool {
  @team.any(seat => seat.holder_id == id and seat.is_opened)
}

// Whether they've been on its team.
pub fn Riddle.has_had(self, id: Str) -> Bool { @is_held_by(id) or @former_ids.has(id) }

// When a seat's holder is to be reminded of their envelope, if they still are to be.
pub fn Riddle.reminder_at(self, seat: Seat) -> Moment? {
  if seat.is_opened or seat.is_reminded or @solving is not none { return none }
  held_since = seat.passed_at else try @dealt_at
  held_since + 72h
}

// A wrong answer.
pub data Guess { author_id: Text, text: Answer, at: Moment }

// From an organizer, to the whole team.
pub data Hint { text: Passage }

// A relative's own memory of a story that's in the book.
pub data MarginNote { author_id: Text, text: Passage }
