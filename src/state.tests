// These tests break each rule in `State.rules` on purpose. The mutations never do, so nothing else
// would notice if a rule were weakened or removed.
import time
import ./family_rows { Standing }
import ./riddles { goat_riddle }

// Olga is the organizer. Ann has joined, Ivy is invited and Walt is waiting.
fn sample_state() -> State {
  var sample = State {}
  for id in ["north", "south"] { sample.branches.put(id, Branch { name: "A branch" }) }
  sample.relatives.put("olga", Relative { ..Relative("Olga", "", :joined), has_organized: true })
  set_branch(edit sample, "ann", "north")
  set_standing(edit sample, "ivy", :invited)
  set_standing(edit sample, "walt", :waiting)
  sample
}

fn set_standing(edit db: State, id: Str, standing: Standing) {
  db.relatives.put(id, Relative("Someone", "", standing))
}

fn set_branch(edit db: State, id: Str, branch_id: Text) {
  db.relatives.put(id, Relative { ..Relative("Someone", "", :joined), branch_id })
}

// Returns the name of the rule that stops `user_id` from making this edit, or "" if none does.
fn broken_by(user_id: Str, make_edit: fn(edit State)) -> Text {
  before = sample_state()
  role: Role = if user_id == "olga" { :organizer } else { :relative }
  var after = copy before, tx = saved_state.fake_tx(user_id, Moment.epoch(), role.rank())
  make_edit(edit after)
  saved_state.run_rules(before, after, edit tx)
  if tx.broken_rule is some(broken) { "{broken.text()}" } else { "" }
}

test "only an organizer sets the birthday" {
  rosas = Party { honoree: "Rosa", birthday: time.date(Moment.epoch()) }
  expect broken_by("olga", db => { db.party = rosas }) == ""
  expect broken_by("ann", db => { db.party = rosas }) == "only an organizer sets the birthday"
}

test "only an organizer lets people in and notes their branches" {
  rule = "only an organizer lets people in and notes their branches"
  expect broken_by("olga", db => set_standing(edit db, "walt", :joined)) == ""
  expect broken_by("ivy", db => set_standing(edit db, "ivy", :joined)) == ""
  expect broken_by("new", db => set_standing(edit db, "new", :waiting)) == ""
  expect broken_by("new", db => set_standing(edit db, "new", :joined)) == rule
  expect broken_by(each("walt", "ann"), db => set_standing(edit db, "walt", :joined)) == rule
  expect broken_by("ann", db => db.relatives.remove("ann")) == rule
  expect broken_by("olga", db => set_branch(edit db, "ann", "south")) == ""
  expect broken_by("ann", db => set_branch(edit db, "ann", "south")) == rule
  expect broken_by("ann", db => db.branches.put("east", Branch { name: "East" })) == rule
  expect broken_by("ann", db => _ =
      db.relatives.update("ann", ann => { ann.is_sitting_out = true }))
    == rule
}

test "a relative's branch exists" {
  rule = "a relative's branch exists"
  expect broken_by("olga", db => set_branch(edit db, "ann", "east")) == rule
  expect broken_by("olga", db => db.branches.remove("north")) == rule
}

fn write_riddle(edit db: State, number: Int) {
  db.riddles.put(number, Riddle {})
  db.secrets.put(number, Private("{number}", Secret { manuscript: goat_riddle() }))
}

test "only an organizer writes riddles" {
  expect broken_by("olga", db => write_riddle(edit db, 9)) == ""
  expect broken_by("ann", db => write_riddle(edit db, 9)) == "only an organizer writes riddles"
}
