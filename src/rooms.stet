// What a team member is shown of their riddle.
import server/backend { Now, User }
import ./access { Viewer }
import ./family { NameTag, name_tag }
import ./state { State }
import ./tries

pub data Teammate { tag: NameTag, about: Text, contact: Text, has_opened: Bool }
pub data WrongAnswer { key id: Text, author: Text, text: Text, at: Moment }

// `clue` is none until the viewer has opened their envelope.
pub data Room {
  key number: Int,
  question: Text,
  clue: Text?,
  team: List<Teammate>,
  wrong_answers: List<WrongAnswer>,
  hints: List<Text>,
  tries_left: Int,
  is_solved: Bool,
  is_solved_by_team: Bool,
}

export query room(user: User, db: State, now: Now, number: Int) -> Room {
  viewer = access.viewer_for(db, user)
  hand = access.hand(db, viewer, number)
  riddle = access.riddle(db, viewer, number)
  Room {
    number,
    question: hand.question,
    clue: hand.clue,
    team: teammates(db, viewer, number),
    wrong_answers: wrong_answers(db, viewer, number),
    hints: access.hints(db, viewer, number),
    tries_left: tries.left(access.guesses(db, viewer, number).values(), viewer.id, now),
    is_solved: riddle.stage() == :solved,
    is_solved_by_team: riddle.is_solved_by_team(),
  }
}

pub fn teammates(db: State, viewer: Viewer, number: Int) -> List<Teammate> {
  access.team(db, viewer, number).map(((seat, profile)) => Teammate {
    tag: name_tag(db, viewer, seat.holder_id),
    about: profile.about,
    contact: profile.contact,
    has_opened: seat.is_opened,
  })
}

// The newest is first.
pub fn wrong_answers(db: State, viewer: Viewer, number: Int) -> List<WrongAnswer> {
  oldest_first = access.guesses(db, viewer, number).map(((_, id), guess) => WrongAnswer {
    id,
    author: access.name_of(db, viewer, guess.author_id),
    text: guess.text,
    at: guess.at,
  })

  oldest_first.reversed()
}
