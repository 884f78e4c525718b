// Reminds whoever has held a sealed envelope for 72 hours, once.
import server/backend { Tx }
import server/jobs
import ./game_mail
import ./riddle_rows { Riddle }
import ./state { database, State }

// This runs until the server stops.
pub fn run() {
  jobs.when_due(database, db => db.riddles.times(it => it.reminders), remind)
}

fn remind(edit db: State, edit tx: Tx, number: Int) {
  riddle = db.riddles.get(number) else panic("a row that's due is there")
  var team = copy riddle.team
  for edit seat in team {
    if riddle.reminder_at(seat) is some(time) and time <= tx.now {
      seat.is_reminded = true
      game_mail.tell(edit tx, [seat.holder_id], number, :reminder)
    }
  }

  db.riddles.put(number, Riddle { ..riddle, team })
}
