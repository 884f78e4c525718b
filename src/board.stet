// How the game stands, for the first screen.
import time { Date }
import server/backend { User }
import ./access { Viewer }
import ./family { NameTag, name_tag }
import ./riddle_rows { Stage }
import ./state { State }

// Each riddle has a candle, which is lit when it's solved.
pub data Candle { key number: Int, stage: Stage }

pub data Team { key number: Int, members: List<NameTag> }

pub data OwnRiddle { team: Team, question: Text, is_opened: Bool }

pub data Board {
  candles: List<Candle> = [],
  own: List<OwnRiddle> = [],
  other_teams: List<Team> = [],
  next_day: Date?,
}

export query today(user: User, db: State) -> Board {
  viewer = access.viewer_for(db, user)
  var board = Board { next_day: access.next_day(db, viewer) }
  for number, riddle in access.riddles(db, viewer) {
    board.candles.push(Candle { number, stage: riddle.stage() })
    if riddle.stage() != :in_play { continue }

    team = Team { number, members: riddle.holder_ids().map(id => name_tag(db, viewer, id)) }
    if riddle.is_held_by(viewer.id) {
      board.own.push(own_riddle(db, viewer, team))
    } else {
      board.other_teams.push(team)
    }
  }

  board
}

fn own_riddle(db: State, viewer: Viewer, team: Team) -> OwnRiddle {
  hand = access.hand(db, viewer, team.number)
  OwnRiddle { team, question: hand.question, is_opened: hand.clue is not none }
}
