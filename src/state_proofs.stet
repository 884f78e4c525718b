// Lemmas about the saved data, for `stet prove`.
part of state

// The index and a walk of the table each list every riddle that the other does, and none twice.
proof fn index_has_each_turn_once(db: State, id: Str) {
  require every number: Int {
    db.riddles.rows_with(it => it.dealt_to, id).has(number)
      == (db.riddles.row(number)?.has_had(id) == true)
  }

  claim db.riddles.rows_with(it => it.dealt_to, id).size() == db.turns_of(id)

  indexed = db.riddles.rows_with(it => it.dealt_to, id).keys()
  walked = db.riddles.entries().filter(((_, riddle)) => riddle.has_had(id))
  numbers = walked.map(((number, _)) => number)
  prove db.riddles.entries().all_distinct(((number, _)) => number)
  pigeonhole(walked, ((number, _)) => number, indexed)
  pigeonhole(indexed, number => number, numbers)
}
