// The rules that every change has to follow, whichever mutation, job or sign-up made it. If one is
// broken, nothing is saved. Each `keeps_rule` is also proved, so no mutation can break it.
part of state

pub State is saved_state.Stored {
  keeps_members = true
  keeps_jobs = true
  keeps_files = true
  staff_role = Role.organizer.rank()

  fn rules(before: State, after: State, edit tx: saved_state.Tx) {
    // A new table won't compile until it's listed here, as a reminder to give it a rule.
    State {
      party,
      branches: _,
      relatives: _,
      last_riddle_number: _,
      riddles,
      secrets,
      bookings: _,
      guesses: _,
      hints,
      margin_notes: _,
    } = after

    is_organizer = roles.is_organizer(tx.role)

    // A job has no caller, but nor has a visitor's request, so this alone allows nothing.
    is_app = tx.user_id == ""

    // ## The family

    kept_party =
      tx.keeps_rule("only an organizer sets the birthday", is_organizer or party == before.party)
    proved require kept_party

    kept_family = tx.keeps_rule(
      "only an organizer lets people in and notes their branches",
      is_organizer or family_rules.changes_only_themselves(before, after, tx.user_id),
    )
    proved require kept_family

    kept_profiles = tx.keeps_rule(
      "nobody changes someone else's name or details",
      family_rules.changes_only_own_profile(before, after, tx.user_id),
    )
    proved require kept_profiles

    kept_names = tx.keeps_rule(
      "nobody takes another relative's name by changing their own",
      family_rules.borrows_no_name(before, after),
    )
    proved require kept_names

    // A proof can't tell which roles a change has set. None rests on this, since access.stet only
    // shows a riddle's words to an organizer who is on record as one.
    tx.guard_rule(
      "an organizer is on record as one",
      family_rules.records_organizers(after, tx.members),
    )

    kept_record = tx.keeps_rule(
      "whoever has organized stays on record",
      family_rules.keeps_organizers_on_record(before, after),
    )
    proved require kept_record

    kept_relatives = tx.keeps_rule(
      "nobody who has joined is ever deleted",
      family_rules.keeps_those_who_joined(before, after),
    )
    proved require kept_relatives

    // ## Writing and dealing

    kept_writing = tx.keeps_rule(
      "only an organizer writes and deals riddles, unless one is due or a member steps aside",
      is_organizer
        or riddle_rules.only_plays(before, after)
        or riddle_rules.only_steps_aside(before, after, tx.user_id, tx.now)
        or (is_app and schedule_rules.only_deals_due_riddles(before, after, tx.now)),
    )
    proved require kept_writing

    kept_knowers = tx.keeps_rule(
      "a knower stays marked while a riddle is edited, dealt or played",
      dealing_rules.keeps_knowers(before, after),
    )
    proved require kept_knowers

    kept_fairness = tx.keeps_rule(
      "a team is dealt across branches, fewest teams first",
      dealing_rules.is_fair(before, after),
    )
    proved require kept_fairness

    clues_stay = secrets.all_changes(before.secrets, (number, _, _) => {
      riddle_rules.keeps_clues(before, after, number, private_rows.read_as("{number}"))
    })

    kept_clues = tx.keeps_rule("the clues don't change while a team holds them", clues_stay)
    proved require kept_clues

    questions_are_safe = secrets.all_changes(before.secrets, (number, _, _) => {
      riddle_rules.keeps_clues_out_of_question(
        before,
        after,
        number,
        private_rows.read_as("{number}"),
      )
    })

    kept_questions =
      tx.keeps_rule("no new question quotes a clue of its unsolved riddle", questions_are_safe)
    proved require kept_questions

    hints_are_safe = hints.all_changes(before.hints, ((number, _), _, now) => {
      hint = now else return true
      not riddle_rules.gives_away_clue(after, number, hint.text, private_rows.read_as("{number}"))
    })

    kept_hints = tx.keeps_rule("no new hint quotes a clue of its unsolved riddle", hints_are_safe)
    proved require kept_hints

    // ## The schedule

    kept_days = tx.keeps_rule(
      "only an organizer gives, changes or clears a day",
      is_organizer or schedule_rules.changes_no_day(before, after, is_app),
    )
    proved require kept_days

    kept_days_ahead = tx.keeps_rule(
      "a day is only given before its 9:00",
      schedule_rules.gives_only_days_to_come(before, after, tx.now),
    )
    proved require kept_days_ahead

    // ## Playing

    kept_envelopes = tx.keeps_rule(
      "only its holder opens an envelope, and it then never changes hands",
      riddle_rules.respects_envelopes(before, after, tx.user_id),
    )
    proved require kept_envelopes

    kept_turns = tx.keeps_rule(
      "a turn is never made up, and is only forgotten if its unopened deal is taken back",
      dealing_rules.keeps_turns(before, after),
    )
    proved require kept_turns

    kept_guesses = tx.keeps_rule(
      "only its team answers a riddle, each in their own name",
      riddle_rules.adds_only_own_guesses(before, after, tx.user_id),
    )
    proved require kept_guesses

    kept_tries = tx.keeps_rule(
      "nobody gives more than three wrong answers to a riddle in a day",
      riddle_rules.limits_guesses(before, after, tx.now),
    )
    proved require kept_tries

    solvings_are_earned = riddles.all_changes(before.riddles, (number, was, now) => {
      solver = riddle_rules.new_solver(was, now) else return true
      riddle_rules.is_solving_earned(
        before,
        number,
        solver,
        tx.user_id,
        is_organizer,
        tx.now,
        private_rows.read_as("{number}"),
      )
    })

    kept_solving = tx.keeps_rule(
      "a riddle is only solved by its team's right or accepted answer, or opened by an organizer",
      solvings_are_earned,
    )
    proved require kept_solving

    // ## The book

    kept_book =
      tx.keeps_rule("a solved riddle stays solved", riddle_rules.unsolves_nothing(before, after))
    proved require kept_book

    kept_margins = tx.keeps_rule(
      "nobody writes in the margins under someone else's name",
      riddle_rules.changes_only_own_notes(before, after, tx.user_id, is_organizer),
    )
    proved require kept_margins
  }

  // A release also tests these on the rows that it starts with.
  fn invariants(before: State, after: State, edit checks: saved_state.Checks) {
    kept_branches =
      checks.keeps_rule("a relative's branch exists", family_rules.has_real_branches(before, after))
    proved require kept_branches

    kept_organizers_out = checks.keeps_rule(
      "no organizer holds a clue",
      family_rules.keeps_organizers_out(before, after),
    )
    proved require kept_organizers_out

    kept_knowers_out = checks.keeps_rule(
      "nobody is dealt a riddle that they know",
      dealing_rules.seats_no_knower(before, after),
    )
    proved require kept_knowers_out

    kept_one_each = checks.keeps_rule(
      "nobody holds two clues to a riddle",
      dealing_rules.seats_nobody_twice(before, after),
    )
    proved require kept_one_each

    kept_drafts = checks.keeps_rule(
      "a riddle that isn't dealt is nobody's turn",
      dealing_rules.counts_no_turn_at_a_draft(before, after),
    )
    proved require kept_drafts

    kept_bookings = checks.keeps_rule(
      "only a riddle that isn't dealt has a day",
      schedule_rules.books_only_drafts(before, after),
    )
    proved require kept_bookings

    fits_clues = after.riddles.all_changes(before.riddles, (number, _, _) => {
      riddle_rules.keeps_seat_for_each_clue(before, after, number, private_rows.read_as("{number}"))
    })

    fits_team = after.secrets.all_changes(before.secrets, (number, _, _) => {
      riddle_rules.keeps_seat_for_each_clue(before, after, number, private_rows.read_as("{number}"))
    })

    kept_seats = checks.keeps_rule("a team has one member for each clue", fits_clues and fits_team)
    proved require kept_seats
  }
}
