// The branches of the family, which organizers name.
import calls { Edit }
import server/backend { Staff, Tx }
import ./family_rows { Branch, Name }
import ./state { State }
import ./wording

export mutation add(_: Staff, edit db: State, edit tx: Tx, name: Name) -> Text {
  id = tx.new_id()
  check_name_is_free(db, id, name)
  db.branches.insert(id, Branch { name })
  id
}

export mutation rename(_: Staff, edit db: State, id: Text, change: Edit<Name>) -> Name {
  branch = db.branches.get(id) else fail calls.not_found("That branch has been deleted.")
  name = change.over(branch.name)
  check_name_is_free(db, id, name)
  db.branches.put(id, Branch { name })
  name
}

export mutation delete(_: Staff, edit db: State, id: Text) {
  if db.has_anyone_in(id) {
    fail calls.invalid("Move everyone out of that branch first.")
  }

  db.branches.remove(id)
}

fn check_name_is_free(db: State, id: Str, name: Str) {
  for row in db.branches.all() {
    if row.key() != id and wording.branch_key(row.value().name) == wording.branch_key(name) {
      fail calls.invalid("There's already a branch with that name.")
    }
  }
}
