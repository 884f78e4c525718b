// Nothing calls this. It's here for `stet prove`.
part of access

// Give a riddle any two secrets that have the same question, and the same clue in the viewer's
// envelope if they've opened one. What they're handed, or how they're refused, is the same for
// both.
pub fn hand_shows_nothing_else(
  edit db: State,
  viewer: Viewer,
  number: Int,
  first: Secret,
  second: Secret,
) -> ProofOnly<Bool> fails nothing {
  claim result

  (one, other) = (first.manuscript, second.manuscript)
  if one.question != other.question { return proof_only(true) }
  for position, seat in db.riddles.get(number)?.team else [] {
    is_theirs = seat.holder_id == viewer.id and seat.is_opened
    if is_theirs and one.clues.get(position) != other.clues.get(position) {
      return proof_only(true)
    }
  }

  db.put_secret(number, first)
  with_first = outcome(() => hand(db, viewer, number))
  db.put_secret(number, second)
  with_second = outcome(() => hand(db, viewer, number))
  proof_only(identical(with_first, with_second))
}

type Outcome<T, E> = replied(T) | refused(E)

fn outcome<T, E>(reply: fn() -> T fails E) -> Outcome<T, E> {
  :replied(reply() catch failure { return :refused(failure) })
}
