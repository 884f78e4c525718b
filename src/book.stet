// The keepsake book, which has the story of every solved riddle.
import server/backend { User }
import ./access { Viewer }
import ./family { NameTag, name_tag }
import ./margins { Note }
import ./state { State }

// `age` is the birthday that she had in that year.
pub data Chapter {
  key number: Int,
  title: Text,
  year: Int?,
  age: Int?,
  opening: Text,
  photo_id: Text?,
  solved_at: Moment,
  is_solved_by_team: Bool,
}

pub data HeldClue { holder: NameTag, text: Text }

pub data Story {
  chapter: Chapter,
  text: Text,
  question: Text,
  clues: List<HeldClue>,
  answer: Text,
  notes: List<Note>,
}

// In the order of her life. Stories with no year come last.
export query contents(user: User, db: State) -> List<Chapter> {
  chapters(db, access.viewer_for(db, user))
}

export query story(user: User, db: State, number: Int) -> Story {
  tell(db, access.viewer_for(db, user), number)
}

export query whole(user: User, db: State) -> List<Story> {
  viewer = access.viewer_for(db, user)
  chapters(db, viewer).map(it => tell(db, viewer, it.number))
}

fn chapters(db: State, viewer: Viewer) -> List<Chapter> {
  var found = List<Chapter>()
  for number, riddle in access.riddles(db, viewer) {
    if riddle.stage() == :solved { found.push(chapter(db, viewer, number)) }
  }

  found.sorted_by(it => (it.year is none, it.year else 0, it.number))
}

fn chapter(db: State, viewer: Viewer, number: Int) -> Chapter {
  solving = access.solving(db, viewer, number)
  secret = access.secret(db, viewer, number)
  written = secret.manuscript
  Chapter {
    number,
    title: written.title,
    year: written.year,
    age: age_in(written.year, access.party(db, viewer)?.birthday.year),
    opening: opening_of(written.story),
    photo_id: secret.photo?.id,
    solved_at: solving.at,
    is_solved_by_team: access.riddle(db, viewer, number).is_solved_by_team(),
  }
}

fn tell(db: State, viewer: Viewer, number: Int) -> Story {
  // The book says truly whether it was the team.
  claim if succeeds {
    db.riddles.row(number)?.solving is some(solving)
      and result.chapter.is_solved_by_team == (solving.solver != :organizers)
      and result.chapter.solved_at == solving.at
  }

  heading = chapter(db, viewer, number)
  written = access.secret(db, viewer, number).manuscript
  var clues = List<HeldClue>()
  for position, seat in access.riddle(db, viewer, number).team {
    clues.push(HeldClue {
      holder: name_tag(db, viewer, seat.holder_id),
      text: written.clues[position].text,
    })
  }

  Story {
    chapter: heading,
    text: written.story,
    question: written.question,
    clues,
    answer: written.answer,
    notes: margins.notes_on(db, viewer, number),
  }
}

fn age_in(year: Int?, hundredth_year: Int?) -> Int? {
  age = 100 - ((try hundredth_year) - (try year))
  if age < 0 { none } else { age }
}

expect age_in(1948, 2027) == 21 and age_in(1927, 2027) == 0
expect age_in(1926, 2027) is none and age_in(none, 2027) is none and age_in(1948, none) is none

const opening_bytes = 160

fn opening_of(text: Str) -> Text {
  if text.size <= opening_bytes { return text }
  "{text.first_bytes(opening_bytes).cut_last(' ').0}…"
}

expect opening_of("Short.") == "Short."
expect opening_of("ab ".repeat(99)) == "{"ab ".repeat(52)}ab…"
expect opening_of("山".repeat(99)) == "{"山".repeat(53)}…"
