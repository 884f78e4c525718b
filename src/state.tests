// These tests break each rule in `State.rules` on purpose. The mutations never do, so nothing else
// would notice if a rule were weakened or removed.
import ./family_rows { Standing }

// Olga is the organizer. Ann has joined, Ivy is invited and Walt is waiting.
fn sample_state() -> State {
  var sample = State {}
  sample.relatives.put("olga", Relative { name: "Olga", standing: :joined, has_organized: true })
  set_standing(edit sample, "ann", :joined)
  set_standing(edit sample, "ivy", :invited)
  set_standing(edit sample, "walt", :waiting)
  sample
}

fn set_standing(edit db: State, id: Str, standing: Standing) {
  db.relatives.put(id, Relative { name: "Someone", standing })
}

// Returns the name of the rule that stops `user_id` from making this edit, or "" if none does.
fn broken_by(user_id: Str, make_edit: fn(edit State)) -> Text {
  before = sample_state()
  role: Role = if user_id == "olga" { :organizer } else { :relative }
  var after = copy before, tx = saved_state.fake_tx(user_id, Moment.epoch(), role.rank())
  make_edit(edit after)
  saved_state.run_rules(before, after, edit tx)
  if tx.broken_rule is some(broken) { "{broken.text()}" } else { "" }
}

test "only an organizer lets people in" {
  rule = "only an organizer lets people in"
  expect broken_by("olga", db => set_standing(edit db, "walt", :joined)) == ""
  expect broken_by("ivy", db => set_standing(edit db, "ivy", :joined)) == ""
  expect broken_by("new", db => set_standing(edit db, "new", :waiting)) == ""
  expect broken_by("new", db => set_standing(edit db, "new", :joined)) == rule
  expect broken_by(each("walt", "ann"), db => set_standing(edit db, "walt", :joined)) == rule
  expect broken_by("ann", db => db.relatives.remove("ann")) == rule
}
