// The limit on wrong answers. Without one, it would be quicker to keep guessing than to ring a
// cousin.
import calls
import ./riddle_rows { Guess }

const tries_a_day = 3

// When each try that someone has used in the last day comes back to them.
fn coming_back(guesses: [Guess], id: Str, now: Moment) -> List<Moment> {
  guesses
    .filter(guess => guess.author_id == id and now < guess.at + 24h)
    .map(guess => guess.at + 24h)
}

pub fn left(guesses: [Guess], id: Str, now: Moment) -> Int {
  claim result == max(0, 3 - guesses.count(guess => guess.author_id == id and now < guess.at + 24h))

  max(0, tries_a_day - coming_back(guesses, id, now).size)
}

pub fn check_has_one(guesses: [Guess], id: Str, now: Moment) {
  claim succeeds == (left(guesses, id, now) > 0)

  if left(guesses, id, now) > 0 { return }
  soonest = coming_back(guesses, id, now).min() else now
  hours = (soonest - now).ms().ceil_div(1h.ms()).with_noun("hour", "hours")
  fail calls.invalid("You're out of tries. A teammate can answer, or you can again within {hours}.")
}
