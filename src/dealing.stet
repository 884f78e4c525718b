// Dealing a riddle to a team. This finds who may be dealt in, and teams.stet chooses among them.
import calls { Seen }
import server/backend { Tx, User }
import ./access { Viewer }
import ./dealing_rules
import ./game_mail
import ./riddle_rows { Riddle, Seat }
import ./state { State }
import ./teams { Candidate }

// The team that an organizer was shown when they chose to deal.
pub data Plan { number: Int, member_ids: List<Text> }

// Everyone who may be dealt this riddle, and hasn't been.
pub fn candidates(db: State, riddle: Riddle) -> List<Candidate> {
  claim every id: Text {
    is_free = db.relatives.row(id)?.can_be_dealt() == true
      and not riddle.knower_ids.has(id)
      and not riddle.has_had(id)
    is_free == any candidate in result { candidate.id == id }
  }

  claim every candidate in result { is_true_to_life(db, candidate) }
  claim teams.are_distinct(result)

  free_ids = db.relatives.all().keys().filter(id => {
    db.relatives.get(id)?.can_be_dealt() == true
      and not riddle.knower_ids.has(id)
      and not riddle.has_had(id)
  })

  free_ids.map(id => as_candidate(db, id))
}

pub spec fn is_true_to_life(db: State, candidate: Candidate) -> Bool {
  candidate.branch_id == (db.relatives.row(candidate.id)?.branch_id else "")
    and candidate.team_count == db.turns_of(candidate.id)
}

pub fn as_candidate(db: State, id: Str) -> Candidate {
  claim result.id == id and is_true_to_life(db, result)

  Candidate {
    id,
    branch_id: db.relatives.get(id)?.branch_id else "",
    team_count: db.team_count(id),
    met_ids: db.riddles_dealt_to(id).values().flat_map(riddle => riddle.holder_ids()),
  }
}

// It's a draft, and those who are free are enough for its clues and aren't all from one branch.
pub spec fn can_have_team(db: State, number: Int) -> Bool {
  riddle = db.riddles.row(number) else return false
  secret = access.saved_secret(db, number) else return false
  pool = candidates(db, riddle)
  riddle.stage() == :draft
    and pool.size >= secret.manuscript.clues.size
    and not teams.is_one_branch(pool)
}

// The team that the riddle would get now. If it can't have one, this fails with the reason.
pub fn plan(db: State, organizer: Viewer, number: Int) -> Plan {
  claim if succeeds {
    db.riddles.row(number) is some(saved)
      and saved.team.is_empty()
      and dealing_rules.is_fair_team(db, saved, result.member_ids)
  }

  claim succeeds == (organizer.is_organizer and can_have_team(db, number))

  if not organizer.is_organizer { fail calls.forbidden("Only an organizer can do that.") }
  offer(db, number, access.riddle(db, organizer, number))
}

// The same, whether it's for an organizer or for the countdown.
pub fn offer(db: State, number: Int, riddle: Riddle) -> Plan {
  proved require db.riddles.row(number) == riddle
  claim if succeeds {
    result.number == number
      and riddle.team.is_empty()
      and dealing_rules.is_fair_team(db, riddle, result.member_ids)
  }

  claim if succeeds { result.member_ids.all_distinct(id => id) }
  claim succeeds == can_have_team(db, number)

  if riddle.stage() != :draft { fail calls.invalid("That riddle has already been dealt.") }

  size = access.clue_count(db, number)
  pool = candidates(db, riddle)
  team = teams.pick(pool, size) else fail calls.invalid(why_no_team(pool.size, size))
  member_ids = team.map(member => member.id)
  prove every member in team { is_true_to_life(db, member) }
  prove every other in pool {
    if not member_ids.has(other.id) {
      every i in 0..size {
        dealing_rules.is_justly_ahead(db, member_ids, member_ids[i], other.id)
      }
    }
  }

  Plan { number, member_ids }
}

fn why_no_team(available: Int, needed: Int) -> Text {
  if available >= needed {
    return "Everyone who can be dealt this riddle is from one branch, and a team needs at least two."
  }

  "This riddle has {needed} clues, but only {available} of the family can be dealt it."
}

// Who would be passed the envelope at `position`, if anyone can be.
pub fn successor(db: State, riddle: Riddle, position: Size) -> Text? {
  require position < riddle.team.size
  claim if result is some(id) {
    dealing_rules.is_fair_team(db, riddle, riddle.holder_ids().with_item_at(position, id))
  }

  // It's only refused if nobody who is free is from another branch than someone who is staying.
  claim if result is none {
    every candidate in candidates(db, riddle) {
      every i in 0..riddle.team.size {
        i == position or not dealing_rules.are_apart(db, riddle.team[i].holder_id, candidate.id)
      }
    }
  }

  var staying_ids = riddle.holder_ids()
  _ = staying_ids.remove(position)

  // Someone whose branch has been cleared since the deal brings no second branch to the team.
  staying = staying_ids
    .filter(id => db.relatives.get(id)?.branch_id is not none)
    .map(id => as_candidate(db, id))
  waiting = candidates(db, riddle)
  next = try teams.next_in_line(waiting, staying, is_last_place: true)

  // The rest is proof: first that nobody is passed over, and then that the team has two branches.
  spec team_ids = riddle.holder_ids().with_item_at(position, waiting[next].id)
  prove every id in team_ids { id == waiting[next].id or staying_ids.has(id) }
  prove every id in staying_ids {
    if db.relatives.row(id)?.branch_id is some(branch_id) {
      any member in staying { member.branch_id == branch_id }
    }
  }

  prove every other in waiting {
    dealing_rules.is_justly_ahead(db, team_ids, waiting[next].id, other.id)
  }

  prove team_ids[position] == waiting[next].id
  prove every id in staying_ids { team_ids.has(id) }
  prove any member in staying {
    team_ids.has(member.id) and dealing_rules.are_apart(db, member.id, waiting[next].id)
  }

  waiting[next].id
}

// `marked_ids` are those whom an organizer's screen showed as knowing the riddle when they pressed.
// It shows a mark before that's saved, and the mark may then be lost.
pub fn check_are_marked(db: State, organizer: Viewer, riddle: Riddle, marked_ids: [Text]) {
  claim succeeds == every id in marked_ids { riddle.knower_ids.has(id) }

  missing_id = marked_ids.first_where(id => not riddle.knower_ids.has(id)) else return
  name = access.name_of(db, organizer, missing_id)
  fail calls.invalid("Your screen showed {name} as knowing this story, but they aren't marked.")
    .with_code("not_marked")
}

export mutation deal(
  user: User,
  edit db: State,
  edit tx: Tx,
  seen: Seen<Plan>,
  marked_ids: List<Text> = [],
) {
  // It goes to just the team that the organizer was shown.
  claim if succeeds {
    db.riddles.row(seen.value.number)?.holder_ids() == seen.value.member_ids
  }

  // Whoever they were shown as knowing it is marked, and gets no envelope.
  claim if succeeds {
    db.riddles.row(seen.value.number) is some(dealt)
      and every id in marked_ids { dealt.knower_ids.has(id) and not dealt.is_held_by(id) }
  }

  organizer = access.organizer_for(db, user)
  number = seen.value.number
  riddle = access.riddle(db, organizer, number)
  check_are_marked(db, organizer, riddle, marked_ids)
  current = plan(db, organizer, number)
  seen.check_unchanged(current, "The team has changed since you looked. Check it, and deal again.")
  hand_out(edit db, edit tx, riddle, current)
}

// Any deal uses up the riddle's day.
pub fn hand_out(edit db: State, edit tx: Tx, draft: Riddle, chosen: Plan) {
  team = chosen.member_ids.map(holder_id => Seat { holder_id })
  db.riddles.put(chosen.number, Riddle { ..draft, team, dealt_at: tx.now })
  db.bookings.remove(chosen.number)
  game_mail.tell(edit tx, chosen.member_ids, chosen.number, :envelope)
}

// The holder at `position` has still had their turn, and the new holder's 72 hours start now.
pub fn hand_on(
  edit db: State,
  edit tx: Tx,
  number: Int,
  take riddle: Riddle,
  position: Size,
  next_id: Text,
) {
  riddle.former_ids.push(copy riddle.team[position].holder_id)
  riddle.team[position] = Seat { holder_id: next_id, passed_at: tx.now }
  db.riddles.put(number, riddle)
  game_mail.tell(edit tx, [next_id], number, :envelope)
}
