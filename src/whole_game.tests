// This plays generated games on the server and on game_model.tests. After each move, it watches the
// server as a relative would: only by what each is shown.
import calls { Edit, Seen }
import random
import time { Date }
import server/scenarios { Checkpoint, Reply, checkpoint, wait }
import ./account { Profile, signed_in }
import ./board
import ./book
import ./dealing
import ./desk
import ./family
import ./game { Family, Player, gather, march, set_zone }
import ./game_model { Model, Person, Puzzle }
import ./helping
import ./main { play }
import ./needs
import ./people { Placement, invited }
import ./playing
import ./riddle_rows { Manuscript }
import ./riddles { goat_riddle }
import ./schedule
import ./spreading { Span, Spread }

with scenarios

const names: List<Text> = ["ann", "al", "bo", "cy", "di", "ed"]
const clue_counts: List<Int> = [2, 2, 3, 2, 4, 3]

type Small = Int where 0 <= it <= 5

type Kind =
  | deal
  | mark
  | pass_on
  | step_aside
  | take_back
  | open
  | answer
  | accept
  | open_story
  | hint
  | change_question
  | reorder_clues
  | resize_clues
  | change_answer
  | rename
  | move_branch
  | sit_out
  | set_role
  | set_removed
  | give_day
  | clear_day
  | clear_all_days
  | spread
  | change_zone
  | wait_eight_hours

type Animal = cat | dog | pig | hen | mule | goat

// Each kind reads the fields that it needs. Most moves by anyone at all would only be refused, so
// `pick` is a seat on the riddle's team unless `is_anyone`.
data Move { kind: Kind, at: Small, pick: Small, is_anyone: Bool, is_on: Bool, animal: Animal }

// `readers` has who has ever been shown each clue of an unsolved riddle.
data Game {
  kin: Family,
  players: List<Player>,
  branch_ids: List<Text>,
  model: Model,
  started: Checkpoint,
  readers: Map<Text, Int> = Map(),
}

// Neither changes its clocks. A scene starts at 09:00 UTC, so no wait of eight hours ends near
// 9:00.
table Home | zone: Str        | first_nine: Int {
  panama   | "America/Panama" | 5
  karachi  | "Asia/Karachi"   | -5
}

fn date_of(day: Int) -> Date { march(1).plus_days(day) else panic("a game is short") }

// There are two relatives in each of three branches, and the first riddle has been dealt.
fn start_game() -> Game {
  kin = gather()
  branch_ids = kin.organizer.send(Server.family.branches()).map(branch => branch.id)
  var players: List<Player> = [kin.ann, kin.al, kin.bo, kin.cy]
  for branch in [1, 2] {
    (client, id) = invited(names[players.size], branch_id: branch_ids[branch])
    players.push(Player { client, id })
  }

  var puzzles = List<Puzzle>()
  for at, count in clue_counts {
    puzzles.push(Puzzle { clues: List.filled_by(count, i => "clue {i} of riddle {at + 1}") })
    _ = kin.organizer.send(Server.riddles.write(manuscript_of(puzzles[at])))
  }

  branches = [0, 0, 1, 2, 1, 2]
  people = List.filled_by(names.size, who => Person { name: names[who], branch: branches[who] })
  set_zone(kin.organizer, Home.panama.zone)
  model = Model { people, puzzles, first_nine: Home.panama.first_nine }
  var game = Game { kin, players, branch_ids, model, started: checkpoint() }
  expect game.deal(0)
  game
}

fn manuscript_of(puzzle: Puzzle) -> Manuscript {
  Manuscript {
    ..goat_riddle(puzzle.clues.map(clue => clue[..])),
    question: "{puzzle.question}",
    answer: "{puzzle.answer}",
  }
}

// ## Moves
// Each returns whether it was allowed, and fails the test if the model and the server disagree.

fn agree(is_allowed: Bool, reply: Reply) -> Bool {
  expect reply.status() < 500 and (reply.status() < 300) == is_allowed
  is_allowed
}

fn Game.make(edit self, move: Move) -> Bool {
  Move { kind, at, is_on, animal, .. } = move
  (organizer, puzzle, number) = (copy @kin.organizer, copy @model.puzzles[at], at + 1)
  is_seat = not move.is_anyone and not puzzle.team.is_empty()
  who = if is_seat { puzzle.team[move.pick % puzzle.team.size] } else { move.pick }
  (Player { client, id }, person) = (copy @players[who], copy @model.people[who])
  quotation = "Think of clue {move.pick} of riddle {number}."  // which it may not have
  (day, saved_day) = (@model.hour / 24 + move.pick % 3, puzzle.day.map(date_of))

  match kind {
    :deal => @deal(at)
    :pass_on => @pass_on(at, who)
    :step_aside => @step_aside(at, who)
    :mark => agree(
      @model.puzzles[at].mark(who, is_on),
      organizer.post_call(Server.riddles.set_knows(number, id, is_on)),
    )
    :take_back =>
      agree(@model.puzzles[at].take_back(), organizer.post_call(Server.helping.take_back(number)))
    :open => agree(@model.open(at, who), client.post_call(Server.playing.open_envelope(number)))
    :answer => agree(
      @model.answer(at, who, animal.name),
      client.post_call(Server.playing.answer(number, animal.name)),
    )
    :accept => @accept(at)
    :open_story =>
      agree(@model.puzzles[at].open_story(), organizer.post_call(Server.helping.open_story(number)))
    :hint => agree(
      @model.puzzles[at].hint(quotation),
      organizer.post_call(Server.helping.hint(number, quotation)),
    )
    :change_question => @reword(at, Puzzle { ..puzzle, question: quotation })
    :reorder_clues => @reword(at, Puzzle { ..puzzle, clues: puzzle.clues.reversed() })
    :resize_clues => @reword(at, Puzzle { ..puzzle, clues: resized(puzzle.clues, number) })
    :change_answer => @reword(at, Puzzle { ..puzzle, answer: animal.name })
    :rename => @rename(who, if is_on { animal.name } else { names[Int(animal)].upper_ascii() })
    :move_branch =>
      @place(who, Person { ..person, branch: if Int(animal) < 5 { Int(animal) % 3 } else { none } })
    :sit_out => @place(who, Person { ..person, is_sitting_out: is_on })
    :set_role => agree(
      @model.set_role(who, is_on),
      organizer.post_call(Server.people.set_role(id, if is_on { :organizer } else { :relative })),
    )
    :set_removed => @set_removed(who, is_on)
    :give_day => agree(
      @model.set_day(at, day),
      organizer.post_call(Server.schedule.set_day(number, Edit.of(saved_day, some(date_of(day))))),
    )
    :clear_day => agree(
      @model.set_day(at, none),
      organizer.post_call(Server.schedule.clear_day(number, Seen.of(saved_day))),
    )
    :clear_all_days => {
      for other in 0..@model.puzzles.size { _ = @model.set_day(other, none) }
      agree(true, organizer.post_call(Server.schedule.clear_all()))
    }
    :spread => @spread(day, day + Int(animal) - 1)
    :change_zone => @change_zone(Home.all[move.pick % 2])
    :wait_eight_hours => {
      @wait_eight_hours()
      true
    }
  }
}

fn Game.deal(edit self, at: Int) -> Bool {
  outlook = @kin.organizer.send(Server.desk.overview(at + 1)).outlook
  plan = if outlook is :ready(proposal) {
    proposal.plan
  } else {
    dealing.Plan { number: at + 1, member_ids: [] }
  }

  reply = @kin.organizer.post_call(Server.dealing.deal(Seen.of(plan)))
  if not agree(@model.can_deal(at), reply) { return false }
  @follow_team(at)
  true
}

fn Game.pass_on(edit self, at: Int, who: Int) -> Bool {
  reply = @kin.organizer.post_call(Server.helping.pass_on(at + 1, @players[who].id))
  if not agree(@model.can_pass_on(at, who), reply) { return false }
  @follow_envelope(at, who)
  true
}

fn Game.step_aside(edit self, at: Int, who: Int) -> Bool {
  reply = @players[who].client.post_call(Server.playing.step_aside(at + 1))
  is_allowed = agree(@model.step_aside(at, who), reply)
  if is_allowed { @follow_envelope(at, who) }
  knowers = @kin.organizer.send(Server.desk.overview(at + 1)).knowers
  expect knowers.map(knower => knower.id).sorted()
    == @model.puzzles[at].knowers.map(knower => @players[knower].id).sorted()
  is_allowed
}

// Only `who` has left the team.
fn Game.follow_envelope(edit self, at: Int, who: Int) {
  earlier = copy @model.puzzles[at].team
  @follow_team(at)
  for seat, member in @model.puzzles[at].team {
    expect (member == earlier[seat]) == (earlier[seat] != who)
  }
}

// The model leaves ties to the server, and takes its team if that's a fair one.
fn Game.follow_team(edit self, at: Int) {
  :dealt(progress) =
    @kin.organizer.send(Server.desk.overview(at + 1)).outlook else panic("it was dealt")
  team = progress.team
    .filter_map(member => @players.find_where(player => player.id == member.tag.id))
    .map(who => Int(who))
  expect @model.is_fair(at, team)
  @model.puzzles[at].seat(team, @model.hour)
}

fn Game.accept(edit self, at: Int) -> Bool {
  outlook = @kin.organizer.send(Server.desk.overview(at + 1)).outlook
  guess_id = if outlook is :dealt(progress) { progress.wrong_answers.first()?.id } else { none }
  reply = @kin.organizer.post_call(Server.helping.accept(at + 1, guess_id else "unknown"))
  agree(@model.puzzles[at].accept(), reply)
}

// Two clues become three, and any more become two.
fn resized(clues: [Text], number: Int) -> List<Text> {
  List.filled_by(if clues.size == 2 { 3 } else { 2 }, i => "clue {i} of riddle {number}")
}

fn Game.reword(edit self, at: Int, edited: Puzzle) -> Bool {
  change = Edit.of(manuscript_of(@model.puzzles[at]), manuscript_of(edited))
  reply = @kin.organizer.post_call(Server.riddles.rewrite(at + 1, change))
  agree(@model.puzzles[at].reword(edited.question, edited.clues, edited.answer), reply)
}

fn Game.rename(edit self, who: Int, name: Str) -> Bool {
  saved = Profile { name: "{@model.people[who].name}", contact: "{names[who]}@example.com" }
  change = Edit.of(saved, Profile { ..saved, name })
  agree(
    @model.rename(who, name),
    @players[who].client.post_call(Server.account.set_profile(change)),
  )
}

fn Game.place(edit self, who: Int, person: Person) -> Bool {
  branch_id = person.branch.map(branch => @branch_ids[branch])
  @kin.place(@players[who], Placement { branch_id, is_sitting_out: person.is_sitting_out })
  @model.people[who] = person
  true
}

fn Game.set_removed(edit self, who: Int, is_removed: Bool) -> Bool {
  @kin.organizer.send(Server.people.set_removed(@players[who].id, is_removed))
  if @model.people[who].is_removed and not is_removed {
    @players[who].client = signed_in(names[who])
  }

  @model.people[who].is_removed = is_removed
  true
}

fn Game.spread(edit self, first: Int, last: Int) -> Bool {
  span = Span { first: date_of(first), last: date_of(last) }
  preview = @kin.organizer.send(Server.spreading.preview(span))
  shown = if preview is :ready(spread) { spread } else { Spread { span, slots: [] } }
  agree(@model.spread(first, last), @kin.organizer.post_call(Server.spreading.save(Seen.of(shown))))
}

fn Game.change_zone(edit self, home: Home) -> Bool {
  set_zone(@kin.organizer, home.zone)
  @model.change_zone(home.first_nine)
  @follow_countdown()
  true
}

// Catches the model up with what the server has done by itself.
fn Game.follow_countdown(edit self) {
  wait(5s)
  @model.remind()
  for at in @model.due() {
    if @model.can_deal(at) { @follow_team(at) } else { @model.puzzles[at].held_at = @model.hour }
  }
}

// A session lasts 30 days, so everyone who can signs in again after every 20.
fn Game.wait_eight_hours(edit self) {
  wait(8h)
  @model.hour += 8
  @follow_countdown()
  if @model.hour % (20 * 24) != 0 { return }
  @kin.organizer = signed_in("admin")
  for who, person in @model.people {
    if not person.is_removed { @players[who].client = signed_in(names[who]) }
  }
}

// ## Watching

fn Game.watch(edit self) {
  @watch_schedule()
  everyone = @kin.organizer.send(Server.family.everyone())
  for who in 0..@players.size {
    listed = everyone.first_where(member => member.tag.id == @players[who].id)
    if @model.people[who].is_removed {
      expect listed is none and @players[who].client.post_call(Server.book.whole()).status() == 401
    } else {
      expect listed?.team_count == @model.turns(who) and listed?.tag.name == @model.people[who].name
      @watch_as(who)
    }
  }
}

fn Game.watch_schedule(self) {
  entries = @kin.organizer.send(Server.desk.list())
  held = @kin.organizer.send(Server.needs.held())
  stalled = @kin.organizer.send(Server.needs.stalled())
  for at, puzzle in @model.puzzles {
    expect entries[at].day == puzzle.day.map(date_of) and entries[at].team.size == puzzle.team.size
    expect entries[at].is_held == (puzzle.held_at is not none)
    expect held.any(it => it.number == at + 1) == (puzzle.held_at is not none)
    expect stalled.any(it => it.number == at + 1)
      == (puzzle.is_in_play() and @model.hour - puzzle.dealt_at >= 168)
  }

  for who, person in @model.people {
    mails = @started.outgoing_calls("MAIL {names[who]}@example.com")
    expect mails.count(mail => mail.contains("still sealed")) == person.reminder_count
  }
}

fn Game.watch_as(edit self, who: Int) {
  player = copy @players[who]
  (board, book) =
    (player.client.send(Server.board.today()), player.client.send(Server.book.whole()))
  for at, puzzle in @model.puzzles {
    story = book.first_where(it => it.chapter.number == at + 1)
    expect story.map(it => it.clues.map(clue => clue.text))
      == if puzzle.is_solved { some(puzzle.clues) } else { none }
    if story is some(told) {
      expect told.chapter.is_solved_by_team != puzzle.is_given_away
    }

    is_theirs = board.own.any(own => own.team.number == at + 1)
    expect is_theirs == (puzzle.is_in_play() and puzzle.team.has(who))
    if not is_theirs { continue }

    room = player.room(at + 1)
    own_clue = puzzle.team.find(who).map(seat => puzzle.clues[seat])
    expect room.clue == if puzzle.openers.has(who) { own_clue } else { none }
    expect room.tries_left == @model.tries_left(at, who)
    expect room.question == puzzle.question and room.hints == puzzle.hints

    // These don't go by the model.
    knowers = @kin.organizer.send(Server.desk.overview(at + 1)).knowers
    expect not knowers.any(knower => knower.id == player.id)
    expect not player.client.send(Server.account.me()).is_organizer
    if room.clue is some(clue) { expect @readers.get_or_insert(clue, who) == who }
  }
}

test "in any game, no clue has a second reader, and the server agrees with the model" (
  moves: List<Move>,
) {
  set_time_limit(5m)
  play(() => {
    var game = start_game()
    for move in moves {
      _ = game.make(move)
      game.watch()
    }
  })
}

test "the server agrees with the model in a game that goes on for longer than a session lasts" {
  set_time_limit(5m)
  play(() => {
    var game = start_game()
    for _ in 0..(31 * 3) { game.wait_eight_hours() }
    game.watch()
  })
}

// Generated games are short, and seldom get as far as a second turn or a last try. So these moves
// mostly deal and play, and mostly at the first riddle that isn't solved.
fn random_move(edit rng: random.Rng, model: Model) -> Move {
  kinds = Kind.all[..] + [:deal, :deal, :pass_on, :open] + List.filled(12, Kind.answer)
  current = model.puzzles.find_where(puzzle => not puzzle.is_solved) else 0
  Move {
    kind: kinds[rng.below(kinds.size)],
    at: if rng.below(3) == 0 { rng.below(6) } else { current },
    pick: rng.below(6),
    is_anyone: rng.below(5) == 0,
    is_on: rng.below(4) == 0,
    animal: Animal.all[rng.below(6)],
  }
}

test "long games agree with the model, with every kind of move and someone running out of tries" {
  set_time_limit(5m)
  var allowed = Set<Kind>(), has_run_out = false
  for seed in 0..8 {
    play(() => {
      var game = start_game(), rng = random.new(seed)
      for _ in 0..200 {
        move = random_move(edit rng, game.model)
        if game.make(move) { allowed.add(move.kind) }
        if game.model.tries_left(move.at, move.pick) == 0 { has_run_out = true }
        game.watch()
      }
    })
  }

  expect Kind.all.filter(kind => not allowed.has(kind)) == [] and has_run_out
}

// These mostly let time pass, so that the countdown deals, holds and reminds.
fn random_slow_move(edit rng: random.Rng, model: Model) -> Move {
  kinds: List<Kind> = [
    :give_day, :give_day, :spread, :clear_day, :change_zone, :take_back, :take_back, :pass_on,
    :open, :mark, :sit_out, :set_removed,
  ]

  kind = if rng.below(3) == 0 { Kind.wait_eight_hours } else { kinds[rng.below(kinds.size)] }
  Move { ..random_move(edit rng, model), kind, at: rng.below(6), is_on: rng.below(2) == 0 }
}

test "slow games agree with the model, with the countdown dealing a riddle that it had held" {
  set_time_limit(5m)
  var has_dealt_held = false, has_reminded = false
  for seed in 0..6 {
    play(() => {
      var game = start_game(), rng = random.new(seed)
      for _ in 0..120 {
        earlier = copy game.model
        var move = random_slow_move(edit rng, earlier)

        // In the last two games, it's the members who pass envelopes on.
        if seed >= 4 and move.kind == :pass_on { move.kind = :step_aside }
        _ = game.make(move)
        game.watch()
        for at, puzzle in game.model.puzzles {
          if earlier.puzzles[at].held_at is not none and puzzle.is_in_play() {
            has_dealt_held = true
          }
        }
      }

      if game.model.people.any(person => person.reminder_count > 0) { has_reminded = true }
    })
  }

  expect has_dealt_held and has_reminded
}
