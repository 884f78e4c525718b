// What the server saves. Rows are held in memory, and each change is synced to a log on disk before
// the reply is sent.
part state_proofs
part state_rules

import server/members
import server/private_rows { Private }
import server/saved_state
import server/store
import ./bookings { Booking }
import ./dealing_rules
import ./family_rows { Branch, Party, Relative }
import ./family_rules
import ./riddle_rows { Guess, Hint, MarginNote, Riddle, Secret }
import ./riddle_rules
import ./roles { Role }
import ./schedule_rules

pub type State {
  pub party: Party? = none,
  pub branches: store.Table<Text, Branch> = store.Table(),
  // By account id.
  pub relatives: store.Table<Text, Relative, store.InMemory, RelativeIndexes> = store.Table(),

  // A riddle, its secret and its day are all saved under its number.
  pub last_riddle_number: Int = 0,
  pub riddles: store.Table<Int, Riddle, store.InMemory, RiddleIndexes> = store.Table(),
  pub secrets: store.Table<Int, Private<Secret>> = store.Table(),
  pub bookings: store.Table<Int, Booking, store.InMemory, BookingIndexes> = store.Table(),

  // By riddle number and id.
  pub guesses: store.Table<(Int, Text), Guess> = store.Table(),
  pub hints: store.Table<(Int, Text), Hint> = store.Table(),
  pub margin_notes: store.Table<(Int, Text), MarginNote> = store.Table(),
}

pub State is store.Tables

pub data RelativeIndexes { branch: store.Index<Text> }

pub RelativeIndexes is store.Indexes<Text, Relative> {
  fn add_keys(edit self, _id: Text, relative: Relative) {
    if relative.branch_id is some(branch_id) { @branch.add(branch_id) }
  }
}

pub fn State.has_anyone_in(self, branch_id: Str) -> Bool {
  @relatives.count_by(it => it.branch, branch_id) > 0
}

pub data RiddleIndexes { dealt_to: store.Index<Text>, reminders: store.Due }

pub RiddleIndexes is store.Indexes<Int, Riddle> {
  fn add_keys(edit self, _number: Int, riddle: Riddle) {
    claim every id: Text {
      @dealt_to.has(id) == ((old @dealt_to).has(id) or riddle.has_had(id))
    }

    for seat in riddle.team { @dealt_to.add(seat.holder_id) }
    for id in riddle.former_ids { @dealt_to.add(id) }
    @reminders.add(riddle.team.filter_map(seat => riddle.reminder_at(seat)).min())
  }
}

pub data BookingIndexes { wakes: store.Due }

pub BookingIndexes is store.Indexes<Int, Booking> {
  fn add_keys(edit self, _number: Int, booking: Booking) { @wakes.add(booking.wakes_at) }
}

// The riddles whose teams a relative has been on, by number.
pub fn State.riddles_dealt_to(self, id: Str) -> Map<Int, Riddle> {
  claim every number: Int {
    result.has(number) == (@riddles.row(number)?.has_had(id) == true)
  }

  @riddles.all_with_key(it => it.dealt_to, id).to_map()
}

pub spec fn State.turns_of(self, id: Str) -> Int {
  @riddles.entries().count(((_, riddle)) => riddle.has_had(id))
}

pub fn State.team_count(self, id: Str) -> Int {
  claim result == @turns_of(id)

  count = @riddles.count_by(it => it.dealt_to, id)
  if count == 1 << 50 { panic("an index stops counting there") }
  proof index_has_each_turn_once(self, id)
  count
}

pub fn State.holds_unsolved_clue(self, id: Str) -> Bool {
  claim result == any number: Int {
    @riddles.row(number) is some(riddle) and riddle.solving is none and riddle.is_held_by(id)
  }

  @riddles_dealt_to(id).any((_, riddle) => riddle.stage() == :in_play and riddle.is_held_by(id))
}

// A riddle's wrong answers.
pub fn State.guesses_at(self, number: Int) -> List<Guess> { @guesses.all().under(number).values() }

// A secret's owner is its riddle.
pub fn State.put_secret(edit self, number: Int, take secret: Secret) {
  @secrets.put(number, Private("{number}", secret))
}

pub const database = saved_state.Database<State>.new()

// People sign in with an email address that they've shown is theirs. Their session is in a cookie.
pub const store_options: saved_state.Options = saved_state.Options {
  members: members.Options {
    token_transport: :cookie,
    names: :confirmed_emails,
    top_role: Role.organizer.rank(),  // so that an organizer who leaves can be removed by another
  },
}
