// The family that the scenes of the game are played with.
import calls { Edit, Seen }
import server/scenarios { TestClient }
import ./account { Profile, signed_in }
import ./people { Placement, invited }
import ./riddles { goat_riddle }
import ./branches
import ./dealing
import ./rooms
import ./playing

pub data Player { client: TestClient, id: Text }

// Ann and Al are from the North branch, Bo from the South, and Cy from the West. The first riddle
// with two clues is dealt to Ann and Bo, in that order.
pub data Family { organizer: TestClient, ann: Player, al: Player, bo: Player, cy: Player }

pub fn gather(names: [Str] = ["ann", "al", "bo", "cy"]) -> Family {
  organizer = signed_in("admin")
  branch_ids = ["North", "South", "West"].map(name => organizer.send(Server.branches.add(name)))
  Family {
    organizer,
    ann: player("ann", names[0], branch_ids[0]),
    al: player("al", names[1], branch_ids[0]),
    bo: player("bo", names[2], branch_ids[1]),
    cy: player("cy", names[3], branch_ids[2]),
  }
}

fn player(name: Str, called: Str, branch_id: Text) -> Player {
  (client, id) = invited(name, branch_id: branch_id, called: called)
  Player { client, id }
}

pub fn Family.write(self, clues: [Str] = ["It had a beard.", "It ate the veil."]) -> Int {
  @organizer.send(Server.riddles.write(goat_riddle(clues)))
}

pub fn Family.mark_knows(self, number: Int, knower: Player) {
  @organizer.send(Server.riddles.set_knows(number, knower.id, true))
}

pub fn Family.place(self, player: Player, placement: Placement) {
  person = @organizer.send(Server.people.list()).first_where(it => it.id == player.id)
    else panic("they were invited")
  _ = @organizer.send(Server.people.place(player.id, Edit.of(person.placement, placement)))
}

// This fails unless the server's own choice is `team`.
pub fn Family.deal_to(self, number: Int, team: [Player]) {
  plan = dealing.Plan { number, member_ids: team.map(member => member.id) }
  @organizer.send(Server.dealing.deal(Seen.of(plan)))
}

// Returns the number of a new riddle that Ann and Bo hold.
pub fn Family.deal_first(self) -> Int {
  number = @write()
  @deal_to(number, [@ann, @bo])
  number
}

pub fn Player.rename(self, name: Str) {
  saved = @client.send(Server.account.me()).profile
  _ = @client.send(Server.account.set_profile(Edit.of(saved, Profile { ..saved, name })))
}

pub fn Player.room(self, number: Int) -> rooms.Room { @client.send(Server.rooms.room(number)) }

pub fn Player.open(self, number: Int) { @client.send(Server.playing.open_envelope(number)) }

pub fn Player.step_aside(self, number: Int) -> Text {
  @client.send(Server.playing.step_aside(number))
}

pub fn Player.answer(self, number: Int, text: Str) -> playing.Verdict {
  @client.send(Server.playing.answer(number, text))
}

pub fn Player.solve(self, number: Int) {
  @open(number)
  expect @answer(number, "goat") == :right
}
