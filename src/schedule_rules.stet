// The tests that `State.rules` makes of the schedule. In each, `was` is none for a row that's being
// added, and `now` is none for one that's being removed.
import ./mornings
import ./riddle_rows { Riddle }
import ./riddle_rules
import ./state { State }

// Each riddle that changes was a draft whose 9:00 had come. It gets a team, and loses its day.
pub fn only_deals_due_riddles(before: State, after: State, time: Moment) -> Bool {
  riddle_rules.changes_no_secret_or_hint(before, after)
    and after.riddles.all_changes(before.riddles, (number, was, now) => {
      (some(earlier), some(later)) = (was, now) else return false
      is_dealt(before, after, number)
        and later == Riddle { ..earlier, team: later.team, dealt_at: time }
        and has_day_come(before, number, time)
        and not after.bookings.has(number)
    })
}

fn is_dealt(before: State, after: State, number: Int) -> Bool {
  before.riddles.get(number)?.stage() == :draft and after.riddles.get(number)?.stage() == :in_play
}

fn has_day_come(db: State, number: Int, time: Moment) -> Bool {
  (some(booking), some(zone)) = (db.bookings.get(number), db.party?.zone) else return false
  mornings.nine_on(booking.day, zone) <= time
}

// The app may use up a day by dealing its riddle, or note when to try again.
pub fn changes_no_day(before: State, after: State, is_app: Bool) -> Bool {
  after.bookings.all_changes(before.bookings, (number, was, now) => {
    is_app
      and if now is some(later) { was?.day == later.day } else { is_dealt(before, after, number) }
  })
}

// So a day that has been used can't be given again.
pub fn gives_only_days_to_come(before: State, after: State, time: Moment) -> Bool {
  after.bookings.all_changes(before.bookings, (_, was, now) => {
    later = now else return true
    was?.day == later.day
      or (after.party?.zone is some(zone) and time < mornings.nine_on(later.day, zone))
  })
}

// It takes two tests, since it can be broken by giving a day or by dealing or deleting a riddle.
// Each lets off what was already wrong, as those in dealing_rules.stet do.
pub fn books_only_drafts(before: State, after: State) -> Bool {
  after.bookings.all_changes(before.bookings, (number, _, _) => {
    not is_wrongly_booked(after, number) or is_wrongly_booked(before, number)
  })
    and after.riddles.all_changes(before.riddles, (number, _, _) => {
      not is_wrongly_booked(after, number) or is_wrongly_booked(before, number)
    })
}

fn is_wrongly_booked(db: State, number: Int) -> Bool {
  db.bookings.has(number) and db.riddles.get(number)?.stage() != :draft
}
