// What organizers are shown of the riddles.
import server/backend { User }
import ./access
import ./riddle_rows
import ./state { State }

pub type Stage = riddle_rows.Stage

pub data Entry { key number: Int, title: Text, stage: Stage, team: List<Text>, sealed_count: Int }

export query list(user: User, db: State) -> List<Entry> {
  organizer = access.organizer_for(db, user)
  access.riddles(db, organizer).map((number, riddle) => Entry {
    number,
    title: access.secret(db, organizer, number).manuscript.title,
    stage: riddle.stage(),
    team: riddle.holder_ids().map(id => access.name_of(db, organizer, id)),
    sealed_count: riddle.team.count(seat => not seat.is_opened),
  })
}

export query stage(user: User, db: State, number: Int) -> Stage {
  access.riddle(db, access.organizer_for(db, user), number).stage()
}
