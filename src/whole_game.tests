// This plays generated games, and watches them as a relative would: only by what each is shown.
import calls { Seen }
import server/scenarios { Reply }
import ./board
import ./desk
import ./game { Family, Player, gather }
import ./helping
import ./main { play }
import ./dealing
import ./riddles
import ./playing
import ./people
import ./account

type Who = Int where 0 <= it <= 3
type Number = Int where 1 <= it <= 3

type Move =
  | deal(Number)
  | mark(Number, Who, knows: Bool)
  | open(Number, Who)
  | answer(Number, Who, is_right: Bool)
  | pass_on(Number, Who)
  | take_back(Number)
  | promote(Who)

fn Family.players(self) -> List<Player> { [@ann, @al, @bo, @cy] }

fn make(kin: Family, move: Move) -> Reply? {
  (organizer, players) = (kin.organizer, kin.players())
  match move {
    :deal(number) => {
      :ready(proposal) = organizer.send(Server.desk.overview(number)).outlook else return none
      organizer.post_call(Server.dealing.deal(Seen.of(proposal.plan)))
    }
    :mark(number, who, knows) =>
      organizer.post_call(Server.riddles.set_knows(number, players[who].id, knows))
    :open(number, who) => players[who].client.post_call(Server.playing.open_envelope(number))
    :answer(number, who, is_right) => {
      players[who].client.post_call(
        Server.playing.answer(number, if is_right { "goat" } else { "cat" })
      )
    }
    :pass_on(number, who) => organizer.post_call(Server.helping.pass_on(number, players[who].id))
    :take_back(number) => organizer.post_call(Server.helping.take_back(number))
    :promote(who) => organizer.post_call(Server.people.set_role(players[who].id, :organizer))
  }
}

// `readers` has who has ever been shown each clue.
fn watch(kin: Family, edit readers: Map<Text, Text>) {
  for player in kin.players() {
    for own in player.client.send(Server.board.today()).own {
      number = own.team.number
      knowers = kin.organizer.send(Server.desk.overview(number)).knowers
      expect not knowers.any(knower => knower.id == player.id)
      expect not player.client.send(Server.account.me()).is_organizer
      expect Set.of(own.team.members.map(member => member.branch?.id)).size >= 2
      if player.room(number).clue is some(clue) {
        expect readers.get_or_insert(clue, player.id) == player.id
      }
    }
  }
}

test "in any game, no clue has a second reader, and no move breaks a rule" (moves: List<Move>)
    with scenarios {
  set_time_limit(5m)
  play(() => {
    kin = gather()
    for clues in [["a", "b"], ["c", "d"]] { _ = kin.write(clues) }
    _ = kin.write(["e", "f", "g"])
    kin.deal_to(1, [kin.ann, kin.bo])

    var readers = Map<Text, Text>()
    for move in moves {
      if make(kin, move) is some(reply) { expect reply.status() < 500 }
      watch(kin, edit readers)
    }
  })
}
