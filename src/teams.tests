// Each word is a relative: their branch's letter, a number, and a + for each team they've been on.
fn pool_of(words: Str) -> List<Candidate> {
  words.split(' ')
    .list()
    .map(word => Candidate { id: word[..2], branch_id: word[..1], team_count: word.size - 2 })
}

fn picked(pool: [Candidate], size: Int) -> Text {
  team = pick(pool, size) else return "no team"
  team.map(member => member.id).sorted().join(" ")
}

test "those who have been on the fewest teams come first, even if two share a branch" {
  expect picked(pool_of("a1++ b1+ a2 c1+++ b2"), 2) == "a2 b2"
  expect picked(pool_of("c1+ a1 a2 b1"), 3) == "a1 a2 b1"
}

test "among equals, a team has as many branches as it can" {
  expect picked(pool_of("a1 a2 a3 b1 b2 c1"), 3) == "a1 b1 c1"
}

test "a large branch isn't left until last" { expect picked(pool_of("b1 c1 a1 a2"), 2) == "a1 b1" }

test "among equals, strangers are put together" {
  var pool = pool_of("a1+ a2+ b1+ b2+")
  pool[2].met_ids = ["a1"]
  expect picked(pool, 2) == "a1 b2"
}

test "the last place goes to another branch if everyone at the front is from one" {
  expect picked(pool_of("a1 a2 a3 b1+++ c1++"), 3) == "a1 a2 c1"
}

test "there's no team with too few people, or from one branch" {
  expect picked([], 2) == "no team"
  expect picked(pool_of("a1 b1"), 3) == "no team"
  expect picked(pool_of("a1 a2 a3"), 2) == "no team"
}

type Small = Int where 0 <= it <= 2

// This tries every team that could be made, and knows nothing of how `pick` goes about it.
test "no other team across branches has had fewer turns in all" (people: List<(Small, Small)>) {
  size = each(2, 3, 4)
  var pool = List<Candidate>()
  for i, (branch, team_count) in people[..min(people.size, 7)] {
    pool.push(Candidate { id: "{i}", branch_id: "{branch}", team_count })
  }

  var totals = List<Int>()
  for bits in 0..(1 << pool.size) {
    var team = List<Candidate>()
    for i, person in pool {
      if (bits >> i) % 2 == 1 { team.push(person) }
    }

    if team.size == size and Set.of(team.map(member => member.branch_id)).size > 1 {
      totals.push(team.sum(member => member.team_count))
    }
  }

  dealt = pick(pool, size)
  expect dealt.map(team => team.sum(member => member.team_count)) == totals.min()
  if dealt is some(team) { expect Set.of(team.map(member => member.id)).size == size }
}
