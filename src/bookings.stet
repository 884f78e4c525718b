// What's saved about a riddle's day.
import time { Date }
import ./mornings

// The day that an organizer has given a draft. A riddle is held if it couldn't have a team when it
// was due, and it then has a `retry_day`. `wakes_at` only says when the store should look at it,
// and `due_at` decides whether it's dealt.
pub data Booking { day: Date, retry_day: Date? = none, wakes_at: Moment }

pub fn Booking.new(day: Date, zone: Str) -> Booking {
  Booking { day, wakes_at: mornings.nine_on(day, zone) }
}

pub fn Booking.held(day: Date, zone: Str, now: Moment) -> Booking {
  retry_day = max(day, mornings.day_of_next_nine(now, zone))
  Booking { day, retry_day, wakes_at: mornings.nine_on(retry_day, zone) }
}

pub fn Booking.is_held(self) -> Bool { @retry_day is not none }

pub fn Booking.due_at(self, zone: Str) -> Moment {
  // Being held never brings a riddle forward.
  claim result >= mornings.nine_on(@day, zone)

  first_try = mornings.nine_on(@day, zone)
  if @retry_day is some(later) { max(first_try, mornings.nine_on(later, zone)) } else { first_try }
}

// The same day, once the family has changed to `zone`.
pub fn Booking.moved_to(self, zone: Str, now: Moment) -> Booking {
  claim result.day == @day and result.is_held() == @is_held()

  if @is_held() { Booking.held(@day, zone, now) } else { Booking(@day, zone) }
}
