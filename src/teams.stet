// How a team is picked. This knows nothing of the store: it's given everyone who may be dealt the
// riddle, and chooses among them.

// `met_ids` are those whom they've been on a team with.
pub data Candidate { id: Text, branch_id: Text, team_count: Int, met_ids: List<Text> = [] }

// Returns none if there are too few people, or they're all from one branch.
pub fn pick(pool: [Candidate], size: Int) -> List<Candidate>? {
  require size >= 2
  claim (result is none) == (pool.size < size or is_one_branch(pool))
  claim if result is some(team) {
    team.size == size and not is_one_branch(team) and every member in team { pool.has(member) }
  }

  claim if result is some(team) and are_distinct(pool) { are_distinct(team) }

  // Nobody is passed over for someone who has been on more teams, unless that's the team's only
  // member from another branch.
  claim if result is some(team) {
    every other in pool {
      team.has(other) or every i in 0..size {
        team[i].team_count <= other.team_count
          or every j in 0..size { j == i or team[j].branch_id == other.branch_id }
      }
    }
  }

  // Whatever the branches are, someone who has had fewer turns than everyone else isn't left out.
  claim if result is some(team) {
    every person in pool {
      team.has(person)
        or any other in pool { other != person and other.team_count <= person.team_count }
    }
  }

  var team = List<Candidate>(), waiting: List<Candidate> = pool
  for place in 0..size {
    invariant team.size == place and waiting.size == pool.size - place
    invariant every person in pool { team.has(person) or waiting.has(person) }
    invariant every person in team { pool.has(person) }
    invariant every person in waiting { pool.has(person) }
    invariant if are_distinct(pool) {
      are_distinct(team) and are_distinct(waiting) and every member in team {
        every other in waiting { member.id != other.id }
      }
    }

    invariant if place == size { not is_one_branch(team) }
    invariant every other in waiting {
      every i in 0..place {
        team[i].team_count <= other.team_count
          or (i == size - 1 and every j in 0..i { team[j].branch_id == other.branch_id })
      }
    }

    chosen = try next_in_line(waiting, team, is_last_place: place == size - 1)
    team.push(waiting.remove(chosen))
  }

  team
}

pub spec fn are_distinct(people: [Candidate]) -> Bool {
  every i in 0..people.size {
    every j in 0..i { people[i].id != people[j].id }
  }
}

pub spec fn is_one_branch(people: [Candidate]) -> Bool {
  every a in people {
    every b in people { a.branch_id == b.branch_id }
  }
}

// Returns the position in `waiting` of whoever should join `team` next. The last place can't go to
// someone who would leave the whole team in one branch.
pub fn next_in_line(waiting: [Candidate], team: [Candidate], is_last_place: Bool) -> Size? {
  claim (result is none) == every other in waiting { not fits(other, team, is_last_place) }
  claim if result is some(at) {
    at < waiting.size and fits(waiting[at], team, is_last_place) and every other in waiting {
      if fits(other, team, is_last_place) { waiting[at].team_count <= other.team_count }
    }
  }

  var best: Size? = none
  for at, candidate in waiting {
    if not fits(candidate, team, is_last_place) { continue }
    if best is some(leader) and not comes_before(candidate, waiting[leader], waiting, team) {
      continue
    }

    best = at
  }

  best
}

fn fits(candidate: Candidate, team: [Candidate], is_last_place: Bool) -> Bool {
  claim result
    == (not is_last_place or any member in team { member.branch_id != candidate.branch_id })

  not is_last_place or team.any(member => member.branch_id != candidate.branch_id)
}

fn comes_before(a: Candidate, b: Candidate, waiting: [Candidate], team: [Candidate]) -> Bool {
  if a.team_count != b.team_count { return a.team_count < b.team_count }
  tie_break(a, waiting, team) < tie_break(b, waiting, team)
}

// The lowest wins. First comes a branch that the team lacks. Next comes the branch with the longest
// queue, so that a large one isn't left until last with nobody to mix with. Then come strangers.
fn tie_break(candidate: Candidate, waiting: [Candidate], team: [Candidate]) -> (Int, Int, Int) {
  queue = waiting.count(other => {
    other.branch_id == candidate.branch_id and other.team_count == candidate.team_count
  })

  (
    team.count(member => member.branch_id == candidate.branch_id),
    -queue,
    team.count(member => candidate.met_ids.has(member.id)),
  )
}
