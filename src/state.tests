// These tests break each rule in `State.rules` on purpose. The mutations never do, so nothing else
// would notice if a rule were weakened or removed.
import time
import ./family_rows { Standing }
import ./riddle_rows { Manuscript, Seat, Solving }
import ./riddles { goat_riddle }

// Olga is the organizer. Ann and Al are from the north, and Bo and Cy from the south. Ivy is
// invited and Walt is waiting. Ann and Bo hold riddle 1, and only Ann has opened her envelope.
// Riddle 2 is a draft.
fn sample_state() -> State {
  var sample = State {}
  for id in ["north", "south"] { sample.branches.put(id, Branch { name: "A branch" }) }
  sample.relatives.put("olga", Relative { ..Relative("Olga", "", :joined), has_organized: true })
  for id in ["ann", "al"] { set_branch(edit sample, id, "north") }
  for id in ["bo", "cy"] { set_branch(edit sample, id, "south") }
  for number in [1, 2] { write_riddle(edit sample, number) }
  seat(edit sample, 1, ["ann", "bo"])
  open_seat(edit sample, 0)
  set_standing(edit sample, "ivy", :invited)
  set_standing(edit sample, "walt", :waiting)
  sample
}

fn set_standing(edit db: State, id: Str, standing: Standing) {
  db.relatives.put(id, Relative("Someone", "", standing))
}

fn set_branch(edit db: State, id: Str, branch_id: Text) {
  db.relatives.put(id, Relative { ..Relative("Someone", "", :joined), branch_id })
}

fn change_relative(edit db: State, id: Str, make_edit: fn(edit Relative)) {
  _ = db.relatives.update(id, make_edit)
}

// Returns the name of the rule that stops `user_id` from making this edit, or "" if none does.
fn broken_by(user_id: Str, make_edit: fn(edit State)) -> Text {
  broken_from(sample_state(), user_id, make_edit)
}

fn broken_from(before: State, user_id: Str, make_edit: fn(edit State)) -> Text {
  role: Role = if user_id == "olga" { :organizer } else { :relative }
  var after = copy before, tx = saved_state.fake_tx(user_id, Moment.epoch(), role.rank())
  make_edit(edit after)
  first_broken(before, after, edit tx)
}

fn first_broken(before: State, after: State, edit tx: saved_state.Tx) -> Text {
  saved_state.run_rules(before, after, edit tx)
  if tx.broken_rule is some(broken) { "{broken.text()}" } else { "" }
}

test "only an organizer sets the birthday" {
  rosas = Party { honoree: "Rosa", birthday: time.date(Moment.epoch()) }
  expect broken_by("olga", db => { db.party = rosas }) == ""
  expect broken_by("ann", db => { db.party = rosas }) == "only an organizer sets the birthday"
}

test "only an organizer lets people in and notes their branches" {
  rule = "only an organizer lets people in and notes their branches"
  expect broken_by("olga", db => set_standing(edit db, "walt", :joined)) == ""
  expect broken_by("ivy", db => set_standing(edit db, "ivy", :joined)) == ""
  expect broken_by("new", db => set_standing(edit db, "new", :waiting)) == ""
  expect broken_by("new", db => set_standing(edit db, "new", :joined)) == rule
  expect broken_by(each("walt", "ann"), db => set_standing(edit db, "walt", :joined)) == rule
  expect broken_by("ann", db => db.relatives.remove("ann")) == rule
  expect broken_by("olga", db => set_branch(edit db, "ann", "south")) == ""
  expect broken_by("ann", db => set_branch(edit db, "ann", "south")) == rule
  expect broken_by("ann", db => db.branches.put("east", Branch { name: "East" })) == rule
  expect broken_by("ann", db => change_relative(edit db, "ann", ann => {
    ann.is_sitting_out = true
  })) == rule
}

test "nobody changes someone else's name or details" {
  expect broken_by("ann", db => change_relative(edit db, "ann", it => { it.profile.name = "Jon" }))
    == ""
  expect broken_by("olga", db => change_relative(edit db, each("ann", "ivy"), it => {
    it.profile.name = "Jon"
  })) == "nobody changes someone else's name or details"
}

fn set_name(edit db: State, id: Str, name: Str) {
  change_relative(edit db, id, it => { it.profile.name = name })
}

test "nobody takes another relative's name by changing their own" {
  rule = "nobody takes another relative's name by changing their own"
  standing = each(Standing.all)
  var named = sample_state()
  named.relatives.put("jon", Relative("Jon", "", standing))
  expect broken_from(named, "bo", db => set_name(edit db, "bo", " jON"))
    == if standing == :waiting { "" } else { rule }
  expect broken_by("bo", db => set_name(edit db, "bo", "Olga")) == rule

  // Bo already has namesakes.
  expect broken_by("bo", db => set_name(edit db, "bo", "SOMEONE")) == ""
}

test "nobody who has joined is ever deleted" {
  rule = "nobody who has joined is ever deleted"
  expect broken_by("olga", db => db.relatives.remove(each("ivy", "walt"))) == ""
  expect broken_by("olga", db => set_standing(edit db, "ann", :removed)) == ""
  expect broken_by("olga", db => db.relatives.remove("ann")) == rule
  expect broken_by("olga", db => set_standing(edit db, "ann", each(:waiting, :invited))) == rule
}

test "a relative's branch exists" {
  rule = "a relative's branch exists"
  expect broken_by("olga", db => set_branch(edit db, "ann", "east")) == rule
  expect broken_by("olga", db => db.branches.remove("north")) == rule
}

fn write_riddle(edit db: State, number: Int) {
  db.riddles.put(number, Riddle {})
  db.put_secret(number, Secret { manuscript: goat_riddle() })
}

const dealing_rule =
  "only an organizer writes and deals riddles, unless one is due or a member steps aside"

test "only an organizer writes and deals riddles" {
  outsider = each("al", "ann", "")
  expect broken_by(outsider, db => db.hints.put((1, "a"), Hint { text: "It bleats." }))
    == dealing_rule
  expect broken_by("olga", db => write_riddle(edit db, 9)) == ""
  expect broken_by(outsider, db => write_riddle(edit db, 9)) == dealing_rule
  expect broken_by(outsider, db => seat(edit db, 2, ["al", "cy"])) == dealing_rule
}

fn change_riddle(edit db: State, number: Int, make_edit: fn(edit Riddle)) {
  _ = db.riddles.update(number, make_edit)
}

fn seat(edit db: State, number: Int, ids: [Str]) {
  change_riddle(edit db, number, it => { it.team = ids.map(id => Seat { holder_id: id }) })
}

test "a team is dealt across branches, fewest teams first" {
  rule = "a team is dealt across branches, fewest teams first"
  expect broken_by("olga", db => seat(edit db, 2, ["al", "cy"])) == ""
  expect broken_by("olga", db => seat(edit db, 2, ["al", "bo"])) == rule
  expect broken_by("olga", db => seat(edit db, 2, ["al", "cy", each("olga", "ivy", "walt")]))
    == rule

  // With Cy out of it, Bo is the only one from the south.
  (partner, expected) = each(("bo", ""), ("ann", rule))
  broken = broken_by("olga", db => {
    change_riddle(edit db, 2, it => it.knower_ids.push("cy"))
    seat(edit db, 2, ["al", partner])
  })

  expect broken == expected
}

test "having no branch isn't being from a second one" {
  var unplaced = sample_state()
  set_standing(edit unplaced, "ann", :joined)
  expect broken_from(unplaced, "olga", db => change_riddle(edit db, 1, it => {
    it.team[1] = Seat { holder_id: "cy" }
    it.former_ids.push("bo")
  })) == "a team is dealt across branches, fewest teams first"
}

test "nobody is dealt a riddle that they know, or two of its clues" {
  expect broken_by("olga", db => change_riddle(edit db, 1, it => it.knower_ids.push("bo")))
    == "nobody is dealt a riddle that they know"

  var with_three_clues = sample_state()
  with_three_clues.put_secret(2, Secret { manuscript: goat_riddle(["a", "b", "c"]) })
  twice = broken_from(with_three_clues, "olga", db => seat(edit db, 2, ["al", "cy", "al"]))
  expect twice == "nobody holds two clues to a riddle"
}

test "a knower stays marked while a riddle is edited, dealt or played" {
  rule = "a knower stays marked while a riddle is edited, dealt or played"
  var marked = sample_state()
  for number in [1, 2] {
    change_riddle(edit marked, number, it => it.knower_ids.push("cy"))
  }

  expect broken_from(marked, "olga", db => {
    change_riddle(edit db, each(1, 2), it => it.knower_ids.clear())
  }) == ""

  expect broken_from(marked, "olga", db => db.riddles.remove(2)) == ""
  expect broken_from(marked, "olga", db => {
    db.riddles.put(2, Riddle {})
    seat(edit db, 2, ["al", "cy"])
  }) == rule

  expect broken_from(marked, "olga", db => {
    db.riddles.put(2, Riddle {})
    db.put_secret(2, Secret { manuscript: goat_riddle(["a", "b"]) })
  }) == rule

  seat(edit marked, 2, ["al", "bo"])
  expect broken_from(marked, "olga", db => db.riddles.put(2, Riddle { knower_ids: ["cy"] })) == ""
  expect broken_from(marked, "olga", db => db.riddles.put(2, Riddle {})) == rule
}

// Al and Cy were dealt riddle 2, and Cy's envelope has been passed on to Bo. Both are sealed.
fn with_passed_envelope() -> State {
  var passed = sample_state()
  seat(edit passed, 2, ["al", "bo"])
  change_riddle(edit passed, 2, it => it.former_ids.push("cy"))
  passed
}

test "a turn is never made up, and is only forgotten if its unopened deal is taken back" {
  rule = "a turn is never made up, and is only forgotten if its unopened deal is taken back"
  passed = with_passed_envelope()
  expect broken_from(passed, "olga", db => db.riddles.put(2, Riddle {})) == ""
  expect broken_from(passed, "olga", db => db.riddles.remove(2)) == rule
  expect broken_from(passed, "olga", db => change_riddle(edit db, 2, it => it.former_ids.clear()))
    == rule
  expect broken_by("olga", db => change_riddle(edit db, each(1, 2), it => it.former_ids.push("al")))
    == rule
  expect broken_by("olga", db => db.riddles.remove(2)) == ""

  (is_recorded, expected) = each((true, ""), (false, rule))
  broken = broken_by("olga", db => change_riddle(edit db, 1, it => {
    it.team[1] = Seat { holder_id: "cy" }
    if is_recorded { it.former_ids.push("bo") }
  }))

  expect broken == expected
}

test "a riddle that isn't dealt is nobody's turn" {
  all_former = Riddle { former_ids: ["al", "bo", "cy"] }
  expect broken_from(with_passed_envelope(), "olga", db => db.riddles.put(2, all_former))
    == "a riddle that isn't dealt is nobody's turn"
}

fn set_has_organized(edit db: State, id: Str, has_organized: Bool) {
  change_relative(edit db, id, it => { it.has_organized = has_organized })
}

test "no organizer holds a clue" {
  rule = "no organizer holds a clue"
  expect broken_by("olga", db => set_has_organized(edit db, "al", true)) == ""
  expect broken_by("olga", db => set_has_organized(edit db, each("ann", "bo"), true)) == rule
  expect broken_by("olga", db => {
    set_has_organized(edit db, "al", true)
    seat(edit db, 2, ["al", "cy"])
  }) == rule

  var solved = sample_state()
  solve(edit solved, "ann", "goat")
  expect broken_from(solved, "olga", db => set_has_organized(edit db, "ann", true)) == ""
}

test "whoever has organized stays on record" {
  rule = "whoever has organized stays on record"
  expect broken_by("olga", db => set_has_organized(edit db, "olga", false)) == rule
  expect broken_by("olga", db => db.relatives.remove("olga")) == rule
}

test "an organizer is on record as one" {
  (is_on_record, expected) = each((true, ""), (false, "an organizer is on record as one"))
  rank = Role.organizer.rank()
  before = sample_state()
  var after = copy before, tx = saved_state.fake_tx("olga", Moment.epoch(), rank)
  account = members.add_account(edit tx, "new@example.com", members.no_password(), database)
  members.set_role(edit tx, account.id, rank, members.allowed_by_app(), database)
  set_standing(edit after, account.id, :joined)
  set_has_organized(edit after, account.id, is_on_record)
  expect first_broken(before, after, edit tx) == expected
}

test "the clues don't change while a team holds them" {
  swapped = Secret { manuscript: goat_riddle(["It ate the veil.", "It had a beard."]) }
  expect broken_by("olga", db => db.put_secret(2, swapped)) == ""
  expect broken_by("olga", db => db.put_secret(1, swapped))
    == "the clues don't change while a team holds them"
}

fn ask(edit db: State, number: Int, question: Str, second_clue: Str = "It ate the veil.") {
  manuscript = Manuscript { ..goat_riddle(["It had a beard.", second_clue]), question }
  db.put_secret(number, Secret { manuscript })
}

test "no new question quotes a clue of its unsolved riddle" {
  (rule, quoting) = ("no new question quotes a clue of its unsolved riddle", "It had a beard. Who?")
  expect broken_by("olga", db => ask(edit db, each(1, 2), "Who had a beard?")) == ""
  expect broken_by("olga", db => ask(edit db, each(1, 2, 9), quoting)) == rule
  expect broken_by(
    "olga",
    db => ask(edit db, 2, "Who came uninvited?", second_clue: "Who came uninvited"),
  ) == rule

  var earlier = sample_state()
  solve(edit earlier, "ann", "goat")
  expect broken_from(earlier, "olga", db => ask(edit db, 1, quoting)) == ""
  ask(edit earlier, 2, quoting)
  expect broken_from(earlier, "olga", db => ask(edit db, 2, quoting, second_clue: "Horns")) == rule
}

test "no new hint quotes a clue of its unsolved riddle" {
  (text, expected) =
    each(("It ate.", ""), ("It ate the veil!", "no new hint quotes a clue of its unsolved riddle"))
  expect broken_by("olga", db => db.hints.put((1, "a"), Hint { text })) == expected
}

fn open_seat(edit db: State, position: Int) {
  change_riddle(edit db, 1, it => { it.team[position].is_opened = true })
}

test "only its holder opens an envelope, and it then never changes hands" {
  rule = "only its holder opens an envelope, and it then never changes hands"
  expect broken_by("bo", db => open_seat(edit db, 1)) == ""
  expect broken_by(each("ann", "olga"), db => open_seat(edit db, 1)) == rule
  expect broken_by("olga", db => seat(edit db, 1, ["al", "bo"])) == rule
  expect broken_by("olga", db => change_riddle(edit db, 1, it => it.team.reverse())) == rule
  expect broken_by("olga", db => db.riddles.remove(1)) == rule
}

fn guess(edit db: State, author_id: Str) {
  db.guesses.put((1, "a"), Guess { author_id, text: "cat", at: Moment.epoch() })
}

test "only its team answers a riddle, each in their own name" {
  expect broken_by("ann", db => guess(edit db, "ann")) == ""
  (user_id, author_id) = each(("ann", "bo"), ("bo", "bo"), ("cy", "cy"))
  expect broken_by(user_id, db => guess(edit db, author_id))
    == "only its team answers a riddle, each in their own name"
}

fn solve(edit db: State, solver_id: Str, answer: Str) {
  change_riddle(edit db, 1, it => {
    it.solving = Solving { solver: :team(solver_id, answer), at: Moment.epoch() }
  })
}

fn open_story(edit db: State, number: Int) {
  change_riddle(edit db, number, it => {
    it.solving = Solving { solver: :organizers, at: Moment.epoch() }
  })
}

test "a riddle is only solved by its team's right or accepted answer, or opened by an organizer" {
  rule = "a riddle is only solved by its team's right or accepted answer, or opened by an organizer"
  expect broken_by("ann", db => solve(edit db, "ann", "goat")) == ""
  expect broken_by(each("ann", "olga"), db => solve(edit db, "ann", "cat")) == rule
  expect broken_by("cy", db => solve(edit db, each("ann", "cy"), "goat")) == rule

  var guessed = sample_state()
  guess(edit guessed, "ann")
  expect broken_from(guessed, "olga", db => solve(edit db, "ann", "cat")) == ""
  expect broken_from(guessed, "ann", db => solve(edit db, "ann", "cat")) == rule

  expect broken_by("olga", db => open_story(edit db, 1)) == ""
  expect broken_by("ann", db => open_story(edit db, 1)) == rule
  expect broken_by("olga", db => open_story(edit db, 2)) == rule
  expect broken_from(with_passed_envelope(), "olga", db => open_story(edit db, 2)) == rule
}

// Ann has given three wrong answers, and the first was `ago`.
fn out_of_tries(ago: Duration) -> State {
  var tried = sample_state()
  for (id, age) in [("x", ago), ("y", 1h), ("z", 0s)] {
    tried.guesses.put((1, id), Guess { author_id: "ann", text: "dog", at: Moment.epoch() - age })
  }

  tried
}

test "nobody gives more than three wrong answers to a riddle in a day" {
  rule = "nobody gives more than three wrong answers to a riddle in a day"
  expect broken_from(out_of_tries(24h), "ann", db => guess(edit db, "ann")) == ""
  expect broken_from(out_of_tries(24h - 1ms), "ann", db => guess(edit db, "ann")) == rule

  // A second answer in one change, or one that's dated yesterday, would get round the count.
  (id, ago) = each(("b", 0s), ("a", 24h))
  broken = broken_by("ann", db => {
    guess(edit db, "ann")
    db.guesses.put((1, id), Guess { author_id: "ann", text: "dog", at: Moment.epoch() - ago })
  })

  expect broken == rule
}

test "a right answer takes a try too" {
  expect broken_from(out_of_tries(24h), "ann", db => solve(edit db, "ann", "goat")) == ""
  expect broken_from(out_of_tries(2h), "ann", db => solve(edit db, "ann", "goat"))
    == "a riddle is only solved by its team's right or accepted answer, or opened by an organizer"
}

test "a solved riddle stays solved" {
  var solved = sample_state()
  solve(edit solved, "ann", "goat")
  expect broken_from(solved, "olga", db => change_riddle(edit db, 1, it => { it.solving = none }))
    == "a solved riddle stays solved"
  expect broken_from(solved, "olga", db => open_story(edit db, 1)) == "a solved riddle stays solved"
}

test "nobody writes in the margins under someone else's name" {
  rule = "nobody writes in the margins under someone else's name"
  anns_note = MarginNote { author_id: "ann", text: "I was there." }
  expect broken_by("ann", db => db.margin_notes.put((1, "a"), anns_note)) == ""
  expect broken_by(each("bo", "olga"), db => db.margin_notes.put((1, "a"), anns_note)) == rule

  var noted = sample_state()
  noted.margin_notes.put((1, "a"), anns_note)
  expect broken_from(noted, "bo", db => db.margin_notes.remove((1, "a"))) == rule
}

test "a team has one member for each clue" {
  rule = "a team has one member for each clue"
  expect broken_by("olga", db => seat(edit db, 2, ["al", "cy", "bo"])) == rule

  var solved = sample_state()
  solve(edit solved, "ann", "goat")
  longer = Secret { manuscript: goat_riddle(["a", "b", "c"]) }
  expect broken_from(solved, "olga", db => db.put_secret(1, longer)) == rule
  expect broken_from(solved, "olga", db => db.secrets.remove(1)) == rule
}

// ## The schedule
// These changes are made at midnight UTC as 1970 begins, which is 9:00 on 1 January in Tokyo.

fn january(day: Int) -> time.Date {
  time.Date.of(1970, 1, day) else panic("January has that day")
}

fn book(edit db: State, number: Int, day: Int) {
  db.bookings.put(number, Booking { day: january(day), wakes_at: Moment.epoch() })
}

// Riddle 2 has that day.
fn booked_for(day: Int, zone: Text = "Asia/Tokyo") -> State {
  var booked = sample_state()
  booked.party = Party { honoree: "Rosa", birthday: january(31), zone }
  book(edit booked, 2, day)
  booked
}

test "only an organizer gives, changes or clears a day" {
  (user_id, expected) = each(
    ("olga", ""),
    ("ann", "only an organizer gives, changes or clears a day"),
    ("", "only an organizer gives, changes or clears a day"),
  )

  var booked = booked_for(each(1, 2))
  expect broken_from(booked, user_id, db => book(edit db, 2, 3)) == expected
  expect broken_from(booked, user_id, db => db.bookings.remove(2)) == expected
  booked.bookings.remove(2)
  expect broken_from(booked, user_id, db => book(edit db, 2, 3)) == expected
}

test "a day is only given before its 9:00" {
  rule = "a day is only given before its 9:00"
  expect broken_from(booked_for(5), "olga", db => book(edit db, 2, 1)) == rule
  expect broken_from(booked_for(5, zone: "Asia/Shanghai"), "olga", db => book(edit db, 2, 1)) == ""
  expect broken_by("olga", db => book(edit db, 2, 5)) == rule
}

test "only a riddle that isn't dealt has a day" {
  (rule, booked) = ("only a riddle that isn't dealt has a day", booked_for(5))
  expect broken_from(booked, "olga", db => book(edit db, each(1, 9), 5)) == rule
  expect broken_from(booked, "olga", db => seat(edit db, 2, ["al", "cy"])) == rule
  expect broken_from(booked, "olga", db => db.riddles.remove(2)) == rule
}

fn deal_second(edit db: State, ids: [Str] = ["al", "cy"]) {
  seat(edit db, 2, ids)
  change_riddle(edit db, 2, it => { it.dealt_at = Moment.epoch() })
  db.bookings.remove(2)
}

test "the app only deals a riddle whose 9:00 has come, and that uses up its day" {
  due = booked_for(1)
  expect broken_from(due, "", db => deal_second(edit db)) == ""
  expect broken_from(due, "al", db => deal_second(edit db)) == dealing_rule
  for early in [sample_state(), booked_for(2), booked_for(1, zone: "Asia/Shanghai")] {
    expect broken_from(early, "", db => deal_second(edit db)) == dealing_rule
  }

  expect broken_from(due, "", db => {
    deal_second(edit db)
    book(edit db, 2, 1)
  }) == dealing_rule
}

test "the app deals as fairly as an organizer, and does nothing else to a riddle" {
  due = booked_for(1)
  expect broken_from(due, "", db => deal_second(edit db, ["al", "bo"]))
    == "a team is dealt across branches, fewest teams first"

  extra = each(0..4)
  expect broken_from(due, "", db => {
    deal_second(edit db)
    match extra {
      0 => db.hints.put((2, "a"), Hint { text: "It bleats." })
      1 => ask(edit db, 2, "Who was it?")
      2 => change_riddle(edit db, 2, it => it.knower_ids.push("bo"))
      else => change_riddle(edit db, 1, it => {
        it.team[1] = Seat { holder_id: "cy" }
        it.former_ids.push("bo")
      })
    }
  }) == dealing_rule
}

// ## Stepping aside

fn replace_holder(edit db: State, position: Int, next_id: Str) {
  change_riddle(edit db, 1, it => {
    it.former_ids.push(copy it.team[position].holder_id)
    it.team[position] = Seat { holder_id: next_id, passed_at: Moment.epoch() }
  })
}

fn mark_knower(edit db: State, id: Str, number: Int = 1) {
  change_riddle(edit db, number, it => it.knower_ids.push(id))
}

fn step_bo_aside(edit db: State, next_id: Str = "cy") {
  mark_knower(edit db, "bo")
  replace_holder(edit db, 1, next_id)
}

test "a relative marks only themselves, and gives up only their own place" {
  expect broken_by("bo", db => step_bo_aside(edit db)) == ""
  expect broken_by(each("ann", "al", "cy", ""), db => step_bo_aside(edit db)) == dealing_rule

  extra = each(0..7)
  expect broken_by("bo", db => {
    step_bo_aside(edit db)
    match extra {
      0 => mark_knower(edit db, "al")
      1 => mark_knower(edit db, "bo", number: 2)
      2 => replace_holder(edit db, 0, "al")
      3 => change_riddle(edit db, 1, it => { it.dealt_at = Moment.epoch() })
      4 => change_riddle(edit db, 1, it => { it.team[1].passed_at = none })
      5 => db.hints.put((1, "a"), Hint { text: "It bleats." })
      else => ask(edit db, 1, "Who was it?")
    }
  }) == dealing_rule
}

test "a member is both marked and replaced, or neither" {
  expect broken_by("bo", db => mark_knower(edit db, "bo", number: each(1, 2))) == dealing_rule
  expect broken_by("bo", db => replace_holder(edit db, 1, "cy")) == dealing_rule
  expect broken_by("bo", db => step_bo_aside(edit db, "bo")) == dealing_rule
}

test "a member only gives up a sealed envelope of an unsolved riddle, to the next in line" {
  expect broken_by("bo", db => step_bo_aside(edit db, each("al", "olga")))
    == "a team is dealt across branches, fewest teams first"

  var opened = sample_state(), solved = sample_state()
  open_seat(edit opened, 1)
  expect broken_from(opened, "bo", db => step_bo_aside(edit db))
    == "only its holder opens an envelope, and it then never changes hands"
  solve(edit solved, "ann", "goat")
  expect broken_from(solved, "bo", db => step_bo_aside(edit db)) == dealing_rule
}
