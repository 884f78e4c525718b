// A plain model of the game, written from NOTES.md and README.md. It shares no code with the
// server. Relatives and branches are numbers here, and each move returns whether the server should
// allow it.

pub data Person {
  name: Text,
  branch: Int?,
  is_sitting_out: Bool = false,
  is_removed: Bool = false,
  has_organized: Bool = false,
  reminder_count: Int = 0,
}

pub data Miss { author: Int, text: Text, hour: Int }

// `turns` has everyone who has been on its team.
pub data Puzzle {
  clues: List<Text>,
  question: Text = "Who came?",
  answer: Text = "goat",
  hints: List<Text> = [],
  knowers: Set<Int> = Set(),
  team: List<Int> = [],
  turns: Set<Int> = Set(),
  openers: Set<Int> = Set(),
  misses: List<Miss> = [],
  is_solved: Bool = false,
  is_given_away: Bool = false,  // by an organizer who opened its story
  day: Int? = none,
  held_at: Int? = none,  // when it last couldn't have a team, or the zone has changed since
  dealt_at: Int = 0,
  unreminded: Map<Int, Int> = Map(),  // when each member got their envelope
}

pub fn Puzzle.is_in_play(self) -> Bool { not @team.is_empty() and not @is_solved }

// Riddle 1 is `puzzles[0]`. Hours and days count from the start, and `first_nine` is the hour at
// which it's 9:00 on day 0 for the family.
pub data Model { people: List<Person>, puzzles: List<Puzzle>, first_nine: Int, hour: Int = 0 }

// ## Dealing

pub fn Model.turns(self, who: Int) -> Int { @puzzles.count(puzzle => puzzle.turns.has(who)) }

fn Model.free(self, at: Int) -> List<Int> {
  var free = List<Int>()
  for who, person in @people {
    if person.branch is none or person.is_sitting_out { continue }
    if person.is_removed or person.has_organized { continue }
    if not @puzzles[at].knowers.has(who) and not @puzzles[at].turns.has(who) { free.push(who) }
  }

  free
}

fn Model.is_mixed(self, team: [Int]) -> Bool {
  Set.of(team.filter_map(who => @people[who].branch)).size >= 2
}

// Each newcomer is free, and swapping them for someone with fewer turns would leave one branch.
pub fn Model.is_fair(self, at: Int, team: [Int]) -> Bool {
  free = @free(at)
  if team.size != @puzzles[at].clues.size or Set.of(team).size != team.size { return false }
  for who in team {
    if @puzzles[at].team.has(who) { continue }
    if not free.has(who) { return false }
    for other in free {
      if team.has(other) or @turns(other) >= @turns(who) { continue }
      if @is_mixed(team.map(member => if member == who { other } else { member })) { return false }
    }
  }

  @is_mixed(team)
}

pub fn Model.can_deal(self, at: Int) -> Bool {
  free = @free(at)
  @puzzles[at].team.is_empty() and free.size >= @puzzles[at].clues.size and @is_mixed(free)
}

pub fn Model.can_pass_on(self, at: Int, who: Int) -> Bool {
  puzzle = @puzzles[at]
  puzzle.is_in_play()
    and puzzle.team.has(who)
    and not puzzle.openers.has(who)
    and @free(at).any(other => @is_mixed(puzzle.team.filter(member => member != who) + [other]))
}

// Whoever says that they know the story is marked, provided that their envelope can be passed on.
pub fn Model.step_aside(edit self, at: Int, who: Int) -> Bool {
  if @people[who].is_removed or not @can_pass_on(at, who) { return false }
  @puzzles[at].knowers.add(who)
  true
}

pub fn Puzzle.seat(edit self, team: [Int], hour: Int) {
  if @team.is_empty() { (@dealt_at, @day, @held_at) = (hour, none, none) }
  for who in team {
    if not @team.has(who) { @unreminded[who] = hour }
  }

  @team = team
  for who in team { @turns.add(who) }
}

pub fn Puzzle.take_back(edit self) -> Bool {
  if not @is_in_play() or @openers.size > 0 { return false }
  @team.clear()
  @turns.clear()
  @hints.clear()
  true
}

pub fn Puzzle.mark(edit self, who: Int, knows: Bool) -> Bool {
  if knows and @team.has(who) { return false }
  if knows { @knowers.add(who) } else { _ = @knowers.swap_remove(who) }
  true
}

pub fn Puzzle.reword(edit self, question: Str, clues: [Text], answer: Str) -> Bool {
  if @is_in_play() and clues != @clues { return false }
  if @is_solved and clues.size != @clues.size { return false }
  if not @is_solved and clues.any(clue => question.contains(clue)) { return false }
  @question = question
  @clues = clues
  @answer = answer
  true
}

pub fn Puzzle.hint(edit self, text: Str) -> Bool {
  if not @is_in_play() or @clues.any(clue => text.contains(clue)) { return false }
  @hints.push(text)
  true
}

pub fn Model.set_role(edit self, who: Int, is_organizer: Bool) -> Bool {
  holds_clue = @puzzles.any(puzzle => puzzle.is_in_play() and puzzle.team.has(who))
  if @people[who].is_removed or (is_organizer and holds_clue) { return false }
  if is_organizer { @people[who].has_organized = true }
  true
}

pub fn Model.rename(edit self, who: Int, name: Str) -> Bool {
  if @people[who].is_removed { return false }
  for other, person in @people {
    if other != who and person.name.lower_ascii() == name.lower_ascii() { return false }
  }

  @people[who].name = name
  true
}

// ## The schedule

fn Model.nine_on(self, day: Int) -> Int { @first_nine + 24 * day }

pub fn Model.set_day(edit self, at: Int, day: Int?) -> Bool {
  if not @puzzles[at].team.is_empty() { return false }
  if day is some(given) and @nine_on(given) <= @hour { return false }
  (@puzzles[at].day, @puzzles[at].held_at) = (day, none)
  true
}

pub fn Model.spread(edit self, first: Int, last: Int) -> Bool {
  var waiting = List<Int>()
  for at, puzzle in @puzzles {
    if puzzle.team.is_empty() and puzzle.day is none { waiting.push(at) }
  }

  if @nine_on(first) <= @hour or last < first or waiting.is_empty() { return false }
  for k, at in waiting {
    @puzzles[at].day = first + k * (last - first + 1) / waiting.size
  }

  true
}

pub fn Model.change_zone(edit self, first_nine: Int) {
  hour = @hour
  @first_nine = first_nine
  for edit puzzle in @puzzles {
    if puzzle.held_at is not none { puzzle.held_at = hour }
  }
}

// The riddles that should have been tried by now and haven't been, in order.
pub fn Model.due(self) -> List<Int> {
  latest_nine = @nine_on((@hour - @first_nine).floor_div(24))
  var due = List<Int>()
  for at, puzzle in @puzzles {
    day = puzzle.day else continue
    is_tried = puzzle.held_at is some(hour) and hour >= latest_nine
    if @nine_on(day) <= @hour and not is_tried { due.push(at) }
  }

  due.sorted_by(at => @puzzles[at].day else 0)
}

pub fn Model.remind(edit self) {
  for at in 0..@puzzles.size {
    puzzle = copy @puzzles[at]
    for who, since in puzzle.unreminded {
      if @hour - since < 72 { continue }
      _ = @puzzles[at].unreminded.swap_remove(who)
      is_sealed = puzzle.is_in_play() and puzzle.team.has(who) and not puzzle.openers.has(who)
      if is_sealed and not @people[who].is_removed { @people[who].reminder_count += 1 }
    }
  }
}

// ## Playing

pub fn Model.open(edit self, at: Int, who: Int) -> Bool {
  if @people[who].is_removed or not @puzzles[at].team.has(who) { return false }
  if not @puzzles[at].is_solved { @puzzles[at].openers.add(who) }
  true
}

pub fn Model.tries_left(self, at: Int, who: Int) -> Int {
  3 - @puzzles[at].misses.count(miss => miss.author == who and @hour - miss.hour < 24)
}

pub fn Model.answer(edit self, at: Int, who: Int, text: Str) -> Bool {
  if @people[who].is_removed or @tries_left(at, who) == 0 { return false }
  hour = @hour
  edit puzzle = @puzzles[at]
  if puzzle.is_solved or not puzzle.openers.has(who) { return false }
  if text == puzzle.answer {
    puzzle.is_solved = true
  } else if not puzzle.misses.any(miss => miss.text == text) {
    puzzle.misses.push(Miss { author: who, text, hour })
  }

  true
}

pub fn Puzzle.accept(edit self) -> Bool {
  if @is_solved or @misses.is_empty() { return false }
  @is_solved = true
  true
}

pub fn Puzzle.open_story(edit self) -> Bool {
  if @is_solved or @openers.size == 0 { return false }
  (@is_solved, @is_given_away) = (true, true)
  true
}
