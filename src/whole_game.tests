// This plays generated games on the server and on game_model.tests. After each move, it watches the
// server as a relative would: only by what each is shown.
import calls { Edit, Seen }
import random
import server/scenarios { Reply, wait }
import ./account { Profile, signed_in }
import ./board
import ./book
import ./dealing
import ./desk
import ./family
import ./game { Family, Player, gather }
import ./game_model { Model, Person, Puzzle }
import ./helping
import ./main { play }
import ./people { Placement, invited }
import ./playing
import ./riddle_rows { Manuscript }
import ./riddles { goat_riddle }

with scenarios

const names: List<Text> = ["ann", "al", "bo", "cy", "di", "ed"]
const clue_counts: List<Int> = [2, 2, 3, 2, 4, 3]

type Small = Int where 0 <= it <= 5

type Kind =
  | deal
  | mark
  | pass_on
  | take_back
  | open
  | answer
  | accept
  | open_story
  | hint
  | change_question
  | reorder_clues
  | resize_clues
  | change_answer
  | rename
  | move_branch
  | sit_out
  | set_role
  | set_removed
  | wait_eight_hours

type Animal = cat | dog | pig | hen | mule | goat

// Each kind reads the fields that it needs. Most moves by anyone at all would only be refused, so
// `pick` is a seat on the riddle's team unless `is_anyone`.
data Move { kind: Kind, at: Small, pick: Small, is_anyone: Bool, is_on: Bool, animal: Animal }

// `readers` has who has ever been shown each clue of an unsolved riddle.
data Game {
  kin: Family,
  players: List<Player>,
  branch_ids: List<Text>,
  model: Model,
  readers: Map<Text, Int> = Map(),
}

// There are two relatives in each of three branches, and the first riddle has been dealt.
fn start_game() -> Game {
  kin = gather()
  branch_ids = kin.organizer.send(Server.family.branches()).map(branch => branch.id)
  var players: List<Player> = [kin.ann, kin.al, kin.bo, kin.cy]
  for branch in [1, 2] {
    (client, id) = invited(names[players.size], branch_id: branch_ids[branch])
    players.push(Player { client, id })
  }

  var puzzles = List<Puzzle>()
  for at, count in clue_counts {
    puzzles.push(Puzzle { clues: List.filled_by(count, i => "clue {i} of riddle {at + 1}") })
    _ = kin.organizer.send(Server.riddles.write(manuscript_of(puzzles[at])))
  }

  branches = [0, 0, 1, 2, 1, 2]
  people = List.filled_by(names.size, who => Person { name: names[who], branch: branches[who] })
  model = Model { people, puzzles }
  var game = Game { kin, players, branch_ids, model }
  expect game.deal(0)
  game
}

fn manuscript_of(puzzle: Puzzle) -> Manuscript {
  Manuscript {
    ..goat_riddle(puzzle.clues.map(clue => clue[..])),
    question: "{puzzle.question}",
    answer: "{puzzle.answer}",
  }
}

// ## Moves
// Each returns whether it was allowed, and fails the test if the model and the server disagree.

fn agree(is_allowed: Bool, reply: Reply) -> Bool {
  expect reply.status() < 500 and (reply.status() < 300) == is_allowed
  is_allowed
}

fn Game.make(edit self, move: Move) -> Bool {
  Move { kind, at, is_on, animal, .. } = move
  (organizer, puzzle, number) = (copy @kin.organizer, copy @model.puzzles[at], at + 1)
  is_seat = not move.is_anyone and not puzzle.team.is_empty()
  who = if is_seat { puzzle.team[move.pick % puzzle.team.size] } else { move.pick }
  (Player { client, id }, person) = (copy @players[who], copy @model.people[who])
  quotation = "Think of clue {move.pick} of riddle {number}."  // which it may not have

  match kind {
    :deal => @deal(at)
    :pass_on => @pass_on(at, who)
    :mark => agree(
      @model.puzzles[at].mark(who, is_on),
      organizer.post_call(Server.riddles.set_knows(number, id, is_on)),
    )
    :take_back =>
      agree(@model.puzzles[at].take_back(), organizer.post_call(Server.helping.take_back(number)))
    :open => agree(@model.open(at, who), client.post_call(Server.playing.open_envelope(number)))
    :answer => agree(
      @model.answer(at, who, animal.name),
      client.post_call(Server.playing.answer(number, animal.name)),
    )
    :accept => @accept(at)
    :open_story =>
      agree(@model.puzzles[at].open_story(), organizer.post_call(Server.helping.open_story(number)))
    :hint => agree(
      @model.puzzles[at].hint(quotation),
      organizer.post_call(Server.helping.hint(number, quotation)),
    )
    :change_question => @reword(at, Puzzle { ..puzzle, question: quotation })
    :reorder_clues => @reword(at, Puzzle { ..puzzle, clues: puzzle.clues.reversed() })
    :resize_clues => @reword(at, Puzzle { ..puzzle, clues: resized(puzzle.clues, number) })
    :change_answer => @reword(at, Puzzle { ..puzzle, answer: animal.name })
    :rename => @rename(who, if is_on { animal.name } else { names[Int(animal)].upper_ascii() })
    :move_branch =>
      @place(who, Person { ..person, branch: if Int(animal) < 5 { Int(animal) % 3 } else { none } })
    :sit_out => @place(who, Person { ..person, is_sitting_out: is_on })
    :set_role => agree(
      @model.set_role(who, is_on),
      organizer.post_call(Server.people.set_role(id, if is_on { :organizer } else { :relative })),
    )
    :set_removed => @set_removed(who, is_on)
    :wait_eight_hours => {
      @wait_eight_hours()
      true
    }
  }
}

fn Game.deal(edit self, at: Int) -> Bool {
  outlook = @kin.organizer.send(Server.desk.overview(at + 1)).outlook
  plan = if outlook is :ready(proposal) {
    proposal.plan
  } else {
    dealing.Plan { number: at + 1, member_ids: [] }
  }

  reply = @kin.organizer.post_call(Server.dealing.deal(Seen.of(plan)))
  if not agree(@model.can_deal(at), reply) { return false }
  @follow_team(at)
  true
}

fn Game.pass_on(edit self, at: Int, who: Int) -> Bool {
  reply = @kin.organizer.post_call(Server.helping.pass_on(at + 1, @players[who].id))
  if not agree(@model.can_pass_on(at, who), reply) { return false }
  earlier = copy @model.puzzles[at].team
  @follow_team(at)
  for seat, member in @model.puzzles[at].team {
    expect (member == earlier[seat]) == (earlier[seat] != who)
  }

  true
}

// The model leaves ties to the server, and takes its team if that's a fair one.
fn Game.follow_team(edit self, at: Int) {
  :dealt(progress) =
    @kin.organizer.send(Server.desk.overview(at + 1)).outlook else panic("it was dealt")
  team = progress.team
    .filter_map(member => @players.find_where(player => player.id == member.tag.id))
    .map(who => Int(who))
  expect @model.is_fair(at, team)
  @model.puzzles[at].seat(team)
}

fn Game.accept(edit self, at: Int) -> Bool {
  outlook = @kin.organizer.send(Server.desk.overview(at + 1)).outlook
  guess_id = if outlook is :dealt(progress) { progress.wrong_answers.first()?.id } else { none }
  reply = @kin.organizer.post_call(Server.helping.accept(at + 1, guess_id else "unknown"))
  agree(@model.puzzles[at].accept(), reply)
}

// Two clues become three, and any more become two.
fn resized(clues: [Text], number: Int) -> List<Text> {
  List.filled_by(if clues.size == 2 { 3 } else { 2 }, i => "clue {i} of riddle {number}")
}

fn Game.reword(edit self, at: Int, edited: Puzzle) -> Bool {
  change = Edit.of(manuscript_of(@model.puzzles[at]), manuscript_of(edited))
  reply = @kin.organizer.post_call(Server.riddles.rewrite(at + 1, change))
  agree(@model.puzzles[at].reword(edited.question, edited.clues, edited.answer), reply)
}

fn Game.rename(edit self, who: Int, name: Str) -> Bool {
  saved = Profile { name: "{@model.people[who].name}", contact: "{names[who]}@example.com" }
  change = Edit.of(saved, Profile { ..saved, name })
  agree(
    @model.rename(who, name),
    @players[who].client.post_call(Server.account.set_profile(change)),
  )
}

fn Game.place(edit self, who: Int, person: Person) -> Bool {
  branch_id = person.branch.map(branch => @branch_ids[branch])
  @kin.place(@players[who], Placement { branch_id, is_sitting_out: person.is_sitting_out })
  @model.people[who] = person
  true
}

fn Game.set_removed(edit self, who: Int, is_removed: Bool) -> Bool {
  @kin.organizer.send(Server.people.set_removed(@players[who].id, is_removed))
  if @model.people[who].is_removed and not is_removed {
    @players[who].client = signed_in(names[who])
  }

  @model.people[who].is_removed = is_removed
  true
}

// A session lasts 30 days, so everyone who can signs in again after every 20.
fn Game.wait_eight_hours(edit self) {
  wait(8h)
  @model.hour += 8
  if @model.hour % (20 * 24) != 0 { return }
  @kin.organizer = signed_in("admin")
  for who, person in @model.people {
    if not person.is_removed { @players[who].client = signed_in(names[who]) }
  }
}

// ## Watching

fn Game.watch(edit self) {
  everyone = @kin.organizer.send(Server.family.everyone())
  for who in 0..@players.size {
    listed = everyone.first_where(member => member.tag.id == @players[who].id)
    if @model.people[who].is_removed {
      expect listed is none and @players[who].client.post_call(Server.book.whole()).status() == 401
    } else {
      expect listed?.team_count == @model.turns(who) and listed?.tag.name == @model.people[who].name
      @watch_as(who)
    }
  }
}

fn Game.watch_as(edit self, who: Int) {
  player = copy @players[who]
  (board, book) =
    (player.client.send(Server.board.today()), player.client.send(Server.book.whole()))
  for at, puzzle in @model.puzzles {
    story = book.first_where(it => it.chapter.number == at + 1)
    expect story.map(it => it.clues.map(clue => clue.text))
      == if puzzle.is_solved { some(puzzle.clues) } else { none }
    if story is some(told) {
      expect told.chapter.is_solved_by_team != puzzle.is_given_away
    }

    is_theirs = board.own.any(own => own.team.number == at + 1)
    expect is_theirs == (puzzle.is_in_play() and puzzle.team.has(who))
    if not is_theirs { continue }

    room = player.room(at + 1)
    own_clue = puzzle.team.find(who).map(seat => puzzle.clues[seat])
    expect room.clue == if puzzle.openers.has(who) { own_clue } else { none }
    expect room.tries_left == @model.tries_left(at, who)
    expect room.question == puzzle.question and room.hints == puzzle.hints

    // These don't go by the model.
    knowers = @kin.organizer.send(Server.desk.overview(at + 1)).knowers
    expect not knowers.any(knower => knower.id == player.id)
    expect not player.client.send(Server.account.me()).is_organizer
    if room.clue is some(clue) { expect @readers.get_or_insert(clue, who) == who }
  }
}

test "in any game, no clue has a second reader, and the server agrees with the model" (
  moves: List<Move>,
) {
  set_time_limit(5m)
  play(() => {
    var game = start_game()
    for move in moves {
      _ = game.make(move)
      game.watch()
    }
  })
}

test "and in one that goes on for longer than a session lasts" {
  set_time_limit(5m)
  play(() => {
    var game = start_game()
    for _ in 0..(31 * 3) { game.wait_eight_hours() }
    game.watch()
  })
}

// Generated games are short, and seldom get as far as a second turn or a last try. So these moves
// mostly deal and play, and mostly at the first riddle that isn't solved.
fn random_move(edit rng: random.Rng, model: Model) -> Move {
  kinds = Kind.all[..] + [:deal, :deal, :pass_on, :open] + List.filled(12, Kind.answer)
  current = model.puzzles.find_where(puzzle => not puzzle.is_solved) else 0
  Move {
    kind: kinds[rng.below(kinds.size)],
    at: if rng.below(3) == 0 { rng.below(6) } else { current },
    pick: rng.below(6),
    is_anyone: rng.below(5) == 0,
    is_on: rng.below(4) == 0,
    animal: Animal.all[rng.below(6)],
  }
}

test "so do long games, in which every kind of move goes through and someone runs out of tries" {
  set_time_limit(5m)
  var allowed = Set<Kind>(), has_run_out = false
  for seed in 0..8 {
    play(() => {
      var game = start_game(), rng = random.new(seed)
      for _ in 0..200 {
        move = random_move(edit rng, game.model)
        if game.make(move) { allowed.add(move.kind) }
        if game.model.tries_left(move.at, move.pick) == 0 { has_run_out = true }
        game.watch()
      }
    })
  }

  expect Kind.all.filter(kind => not allowed.has(kind)) == [] and has_run_out
}
