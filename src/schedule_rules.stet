// The tests that `State.rules` makes of the schedule. In each, `was` is none for a row that's being
// added, and `now` is none for one that's being removed.
import ./mornings
import ./state { State }

pub fn changes_no_day(before: State, after: State) -> Bool {
  after.bookings.all_changes(before.bookings, (_, _, _) => false)
}

// So a day that has been used can't be given again.
pub fn gives_only_days_to_come(before: State, after: State, time: Moment) -> Bool {
  after.bookings.all_changes(before.bookings, (_, was, now) => {
    later = now else return true
    was?.day == later.day
      or (after.party?.zone is some(zone) and time < mornings.nine_on(later.day, zone))
  })
}

// It takes two tests, since it can be broken by giving a day or by dealing or deleting a riddle.
// Each lets off what was already wrong, as those in dealing_rules.stet do.
pub fn books_only_drafts(before: State, after: State) -> Bool {
  after.bookings.all_changes(before.bookings, (number, _, _) => {
    not is_wrongly_booked(after, number) or is_wrongly_booked(before, number)
  })
    and after.riddles.all_changes(before.riddles, (number, _, _) => {
      not is_wrongly_booked(after, number) or is_wrongly_booked(before, number)
    })
}

fn is_wrongly_booked(db: State, number: Int) -> Bool {
  db.bookings.has(number) and db.riddles.get(number)?.stage() != :draft
}
