// Dealing a riddle to a team. This finds who may be dealt in, and teams.stet chooses among them.
import calls { Seen }
import server/backend { Tx, User }
import ./access { Viewer }
import ./game_mail
import ./riddle_rows { Riddle, Seat }
import ./state { State }
import ./teams { Candidate }

// The team that an organizer was shown when they chose to deal.
pub data Plan { number: Int, member_ids: List<Text> }

// Everyone who may be dealt this riddle, and hasn't been.
pub fn candidates(db: State, riddle: Riddle) -> List<Candidate> {
  claim every candidate in result {
    not riddle.knower_ids.has(candidate.id) and not riddle.has_had(candidate.id)
  }

  claim every id: Text {
    is_free = db.relatives.row(id)?.can_be_dealt() == true
      and not riddle.knower_ids.has(id)
      and not riddle.has_had(id)
    is_free == any candidate in result { candidate.id == id }
  }

  claim every candidate in result { is_true_to_life(db, candidate) }
  claim teams.are_distinct(result)

  free_ids = db.relatives.all().keys().filter(id => {
    db.relatives.get(id)?.can_be_dealt() == true
      and not riddle.knower_ids.has(id)
      and not riddle.has_had(id)
  })

  free_ids.map(id => as_candidate(db, id))
}

pub spec fn is_true_to_life(db: State, candidate: Candidate) -> Bool {
  candidate.branch_id == (db.relatives.row(candidate.id)?.branch_id else "")
    and candidate.team_count == min(db.turns_of(candidate.id), 1 << 50)
}

pub fn as_candidate(db: State, id: Str) -> Candidate {
  claim result.id == id and is_true_to_life(db, result)

  Candidate {
    id,
    branch_id: db.relatives.get(id)?.branch_id else "",
    team_count: db.team_count(id),
    met_ids: db.riddles_dealt_to(id).values().flat_map(riddle => riddle.holder_ids()),
  }
}

// The team that the riddle would get now. If it can't have one, this fails with the reason.
pub fn plan(db: State, organizer: Viewer, number: Int) -> Plan {
  riddle = access.riddle(db, organizer, number)
  if riddle.stage() != :draft { fail calls.invalid("That riddle has already been dealt.") }

  size = access.secret(db, organizer, number).manuscript.clues.size
  pool = candidates(db, riddle)
  team = teams.pick(pool, size) else fail calls.invalid(why_no_team(pool.size, size))
  Plan { number, member_ids: team.map(member => member.id) }
}

fn why_no_team(available: Int, needed: Int) -> Text {
  if available >= needed {
    return "Everyone who can be dealt this riddle is from one branch, and a team needs at least two."
  }

  "This riddle has {needed} clues, but only {available} of the family can be dealt it."
}

export mutation deal(user: User, edit db: State, edit tx: Tx, seen: Seen<Plan>) {
  organizer = access.organizer_for(db, user)
  number = seen.value.number
  current = plan(db, organizer, number)
  seen.check_unchanged(current, "The team has changed since you looked. Check it, and deal again.")

  var riddle = access.riddle(db, organizer, number)
  riddle.team = current.member_ids.map(holder_id => Seat { holder_id })
  riddle.dealt_at = tx.now
  db.riddles.put(number, riddle)
  game_mail.tell(edit tx, current.member_ids, number, :envelope)
}
