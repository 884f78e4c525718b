// What's saved about riddles. A form shows the message that follows each `where`.

pub type Title = Text
  where not it.is_blank() and it.char_count() <= 100, "Enter a title of up to 100 characters."

pub type Story = Text
  where not it.is_blank() and it.char_count() <= 10_000,
    "Tell the story in up to 10,000 characters."

pub type Passage = Text
  where not it.is_blank() and it.char_count() <= 500, "Write something, in up to 500 characters."

pub type Answer = Text
  where not it.is_blank() and it.char_count() <= 100, "Enter an answer of up to 100 characters."

pub type Year = Int where 1800 <= it <= 2200, "Enter a year, such as 1948."

// `id` only lets two organizers' edits to a list of clues be matched up.
pub data Clue { key id: Int, text: Passage }

pub type Clues = List<Clue> where 2 <= it.size <= 5, "Write from two to five clues."
pub type OtherAnswers = List<Answer> where it.size <= 20, "Keep to 20 other answers."

// All that an organizer writes for one riddle.
pub data Manuscript {
  title: Title,
  year: Year? = none,
  story: Story,
  question: Passage,
  clues: Clues,
  answer: Answer,
  other_answers: OtherAnswers = [],
}

// The part of a riddle that would spoil it. It's saved as a private row, which only access.stet can
// look inside.
pub data Secret { manuscript: Manuscript }

// The rest of a riddle, which has none of its words.
pub data Riddle { knower_ids: List<Text> = [] }
