// What the server saves, and the rules that every change has to follow. Rows are held in memory,
// and each change is synced to a log on disk before the reply is sent.
import server/members
import server/private_rows { Private }
import server/saved_state
import server/store
import ./answers
import ./family_rows { Branch, Party, Relative }
import ./family_rules
import ./riddle_rows { Guess, Hint, MarginNote, Riddle, Secret }
import ./riddle_rules
import ./roles { Role }

pub type State {
  pub party: Party? = none,
  pub branches: store.Table<Text, Branch> = store.Table(),
  // By account id.
  pub relatives: store.Table<Text, Relative, store.InMemory, RelativeIndexes> = store.Table(),

  // A riddle and its secret are both saved under its number.
  pub last_riddle_number: Int = 0,
  pub riddles: store.Table<Int, Riddle, store.InMemory, RiddleIndexes> = store.Table(),
  pub secrets: store.Table<Int, Private<Secret>> = store.Table(),

  // By riddle number and id.
  pub guesses: store.Table<(Int, Text), Guess> = store.Table(),
  pub hints: store.Table<(Int, Text), Hint> = store.Table(),
  pub margin_notes: store.Table<(Int, Text), MarginNote> = store.Table(),
}

pub State is store.Tables

pub data RelativeIndexes { branch: store.Index<Text> }

pub RelativeIndexes is store.Indexes<Text, Relative> {
  fn add_keys(edit self, _id: Text, relative: Relative) {
    if relative.branch_id is some(branch_id) { @branch.add(branch_id) }
  }
}

pub fn State.has_anyone_in(self, branch_id: Str) -> Bool {
  @relatives.count_by(it => it.branch, branch_id) > 0
}

pub data RiddleIndexes { dealt_to: store.Index<Text> }

pub RiddleIndexes is store.Indexes<Int, Riddle> {
  fn add_keys(edit self, _number: Int, riddle: Riddle) {
    for seat in riddle.team { @dealt_to.add(seat.holder_id) }
    for id in riddle.former_ids { @dealt_to.add(id) }
  }
}

// The riddles whose teams a relative has been on, by number.
pub fn State.riddles_dealt_to(self, id: Str) -> Map<Int, Riddle> {
  @riddles.all_with_key(it => it.dealt_to, id).to_map()
}

pub fn State.team_count(self, id: Str) -> Int { @riddles.count_by(it => it.dealt_to, id) }

pub fn State.holds_unsolved_clue(self, id: Str) -> Bool {
  @riddles_dealt_to(id).any((_, riddle) => riddle.stage() == :in_play and riddle.is_held_by(id))
}

// A secret's owner is its riddle.
pub fn State.put_secret(edit self, number: Int, take secret: Secret) {
  @secrets.put(number, Private("{number}", secret))
}

pub const database = saved_state.Database<State>.new()

// People sign in with an email address that they've shown is theirs. Their session is in a cookie.
pub const store_options: saved_state.Options = saved_state.Options {
  members: members.Options {
    token_transport: :cookie,
    names: :confirmed_emails,
    top_role: Role.organizer.rank(),  // so that an organizer who leaves can be removed by another
  },
}

pub State is saved_state.Stored {
  keeps_members = true
  keeps_jobs = true
  keeps_files = true
  staff_role = Role.organizer.rank()

  // This runs after every change, whichever mutation, job or sign-up made it. If a rule is broken,
  // nothing is saved.
  fn rules(before: State, after: State, edit tx: saved_state.Tx) {
    // A new table won't compile until it's listed here.
    State {
      party,
      branches,
      relatives,
      last_riddle_number: _,
      riddles,
      secrets,
      guesses,
      hints,
      margin_notes,
    } = after

    is_organizer = roles.is_organizer(tx.role)

    tx.guard_rule("only an organizer sets the birthday", is_organizer or party == before.party)

    only_own_profile = relatives.all_changes(before.relatives, (id, was, now) => {
      id == tx.user_id and family_rules.may_do_to_themselves(was, now)
    })

    leaves_family_alone =
      only_own_profile and branches.all_changes(before.branches, (_, _, _) => false)
    tx.guard_rule(
      "only an organizer lets people in and notes their branches",
      is_organizer or leaves_family_alone,
    )

    leaves_riddles_alone = secrets.all_changes(before.secrets, (_, _, _) => false)
      and hints.all_changes(before.hints, (_, _, _) => false)
      and riddles.all_changes(
        before.riddles,
        (_, was, now) => riddle_rules.is_only_played(was, now),
      )
    tx.guard_rule(
      "only an organizer writes and deals riddles",
      is_organizer or leaves_riddles_alone,
    )

    is_fair = riddles.all_changes(before.riddles, (_, was, now) => {
      now is not some(riddle) or riddle_rules.is_dealt_fairly(before, was, riddle)
    })

    tx.guard_rule("a team is dealt across branches, fewest teams first", is_fair)

    // An organizer can read every clue.
    organizers_are_marked = tx.members.new_roles().all(given => {
      not roles.is_organizer(given.role) or relatives.get(given.id)?.has_organized == true
    })

    organizers_stay_out = relatives.all_changes(before.relatives, (id, was, now) => {
      if now?.has_organized == true {
        not after.holds_unsolved_clue(id)
      } else {
        was?.has_organized != true
      }
    })

    tx.guard_rule("no organizer holds a clue", organizers_are_marked and organizers_stay_out)

    clues_stay = secrets.all_changes(before.secrets, (number, was, now) => {
      reader = private_rows.read_as("{number}")
      riddles.get(number)?.stage() != :in_play
        or riddle_rules.manuscript_in(was, reader)?.clues
          == riddle_rules.manuscript_in(now, reader)?.clues
    })

    tx.guard_rule("the clues don't change while a team holds them", clues_stay)

    stay_put = riddles.all_changes(before.riddles, (_, was, now) => {
      riddle_rules.keeps_opened_seats(was, now)
        and riddle_rules.opens_only_own(tx.user_id, was, now)
    })

    tx.guard_rule("only its holder opens an envelope, and it then never changes hands", stay_put)

    only_own_guesses = guesses.all_changes(before.guesses, ((number, _), was, now) => {
      was is none
        and now?.author_id == tx.user_id
        and riddles.get(number)?.is_opened_by(tx.user_id) == true
    })

    tx.guard_rule("only its team answers a riddle, each in their own name", only_own_guesses)

    is_earned = riddles.all_changes(before.riddles, (number, was, now) => {
      solving = now?.solving else return true
      if was?.solving is not none { return true }
      if is_organizer { return riddle_rules.was_guessed(before, number, solving) }

      written = riddle_rules.manuscript_in(secrets.get(number), private_rows.read_as("{number}"))
      solving.solver_id == tx.user_id
        and was?.is_opened_by(tx.user_id) == true
        and written is some(manuscript)
        and answers.is_right(manuscript, solving.answer)
    })

    tx.guard_rule("a riddle is only solved by its team's right or accepted answer", is_earned)

    stays_solved = riddles.all_changes(before.riddles, (_, was, now) => {
      was?.solving is none or now?.solving == was?.solving
    })

    tx.guard_rule("a solved riddle stays solved", stays_solved)

    only_own_notes = margin_notes.all_changes(before.margin_notes, (_, was, now) => {
      may_take_out = was is none or is_organizer or was?.author_id == tx.user_id
      may_take_out and (now is none or now?.author_id == tx.user_id)
    })

    tx.guard_rule("nobody writes in the margins under someone else's name", only_own_notes)
  }

  // A release also tests these on the rows that it starts with.
  fn invariants(before: State, after: State, edit checks: saved_state.Checks) {
    State { branches, relatives, riddles, .. } = after

    joins_real_branch = relatives.all_new_values(
      before.relatives,
      relative => relative.branch_id,
      branch_id => branch_id is not some(id) or branches.has(id),
    )
    strands_nobody = branches.all_changes(before.branches, (id, _, _) => {
      branches.has(id) or not after.has_anyone_in(id)
    })

    checks.guard_rule("a relative's branch exists", joins_real_branch and strands_nobody)

    has_no_knowers = riddles.all_changes(before.riddles, (_, _, now) => {
      now is not some(riddle) or riddle_rules.has_no_knower_on_team(riddle)
    })

    checks.guard_rule("nobody is dealt a riddle that they know", has_no_knowers)

    has_one_each = riddles.all_changes(before.riddles, (_, _, now) => {
      now is not some(riddle) or riddle_rules.has_nobody_twice(riddle)
    })

    checks.guard_rule("nobody holds two clues to a riddle", has_one_each)
  }
}
