// What organizers are shown of the riddles.
import time { Date }
import server/backend { Now, User }
import ./access { Viewer }
import ./dealing { Plan }
import ./family { NameTag, name_tag }
import ./riddles { Manuscript }
import ./rooms { Teammate, WrongAnswer }
import ./riddle_rows { Riddle }
import ./state { State }

pub type Stage = riddle_rows.Stage

pub data Entry {
  key number: Int,
  title: Text,
  stage: Stage,
  team: List<Text>,
  sealed_count: Int,
  day: Date?,
  is_held: Bool,
  days_played: Int?,  // while it's being played
}

export query list(user: User, db: State, now: Now) -> List<Entry> {
  organizer = access.organizer_for(db, user)
  bookings = access.bookings(db, organizer)
  access.riddles(db, organizer).map((number, riddle) => Entry {
    number,
    title: access.secret(db, organizer, number).manuscript.title,
    stage: riddle.stage(),
    team: riddle.holder_ids().map(id => access.name_of(db, organizer, id)),
    sealed_count: riddle.team.count(seat => not seat.is_opened),
    day: bookings.get(number)?.day,
    is_held: bookings.get(number)?.is_held() == true,
    days_played: days_played(riddle, now),
  })
}

// A query's `now` is read before its rows, so a deal may be a moment later. That rounds to 0.
fn days_played(riddle: Riddle, now: Moment) -> Int? {
  if riddle.stage() != :in_play { return none }
  (now - try riddle.dealt_at).ms() / 24h.ms()
}

export query stage(user: User, db: State, number: Int) -> Stage {
  access.riddle(db, access.organizer_for(db, user), number).stage()
}

pub data Pick { tag: NameTag, team_count: Int }

// `skips_the_line` says that someone is in it ahead of their turn, to bring in a second branch.
pub data Proposal { plan: Plan, picks: List<Pick>, skips_the_line: Bool }

pub data Progress {
  team: List<Teammate>,
  wrong_answers: List<WrongAnswer>,
  hints: List<Text>,
  dealt_at: Moment,
}

pub type Outlook = ready(Proposal) | blocked(reason: Text) | dealt(Progress)

pub data Overview {
  manuscript: Manuscript,
  photo_id: Text?,
  stage: Stage,
  knowers: List<NameTag>,
  outlook: Outlook,
  day: Date?,
  is_held: Bool,
}

export query overview(user: User, db: State, number: Int) -> Overview {
  organizer = access.organizer_for(db, user)
  riddle = access.riddle(db, organizer, number)
  secret = access.secret(db, organizer, number)
  booking = access.bookings(db, organizer).get(number)
  Overview {
    manuscript: secret.manuscript,
    photo_id: secret.photo?.id,
    stage: riddle.stage(),
    knowers: riddle.knower_ids
      .filter(id => db.relatives.has(id))
      .map(id => name_tag(db, organizer, id)),
    outlook: outlook(db, organizer, number),
    day: booking?.day,
    is_held: booking?.is_held() == true,
  }
}

fn outlook(db: State, organizer: Viewer, number: Int) -> Outlook {
  if access.riddle(db, organizer, number).dealt_at is some(dealt_at) {
    return :dealt(Progress {
      team: rooms.teammates(db, organizer, number),
      wrong_answers: rooms.wrong_answers(db, organizer, number),
      hints: access.hints(db, organizer, number),
      dealt_at,
    })
  }

  plan = dealing.plan(db, organizer, number) catch refusal { return :blocked(refusal.message) }
  picks = plan.member_ids.map(id => Pick {
    tag: name_tag(db, organizer, id),
    team_count: db.team_count(id),
  })

  skips_the_line = dealing.candidates(db, access.riddle(db, organizer, number)).any(other => {
    not plan.member_ids.has(other.id) and picks.any(pick => pick.team_count > other.team_count)
  })

  :ready(Proposal { plan, picks, skips_the_line })
}
