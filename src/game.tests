// The family that the scenes of the game are played with.
import calls { Edit, Seen }
import time { Date }
import server/scenarios { Checkpoint, TestClient, checkpoint, last_as_reply, wait }
import ./account { Profile, signed_in }
import ./party { Party }
import ./people { Placement, invited }
import ./riddles { goat_riddle }
import ./branches
import ./dealing
import ./desk
import ./rooms
import ./playing
import ./schedule

pub data Player { client: TestClient, id: Text }

// Ann and Al are from the North branch, Bo from the South, and Cy from the West. The first riddle
// with two clues is dealt to Ann and Bo, in that order, and the second to Al and Cy.
pub data Family { organizer: TestClient, ann: Player, al: Player, bo: Player, cy: Player }

pub fn gather(names: [Str] = ["ann", "al", "bo", "cy"]) -> Family {
  organizer = signed_in("admin")
  branch_ids = ["North", "South", "West"].map(name => organizer.send(Server.branches.add(name)))
  Family {
    organizer,
    ann: player("ann", branch_ids[0], called: names[0]),
    al: player("al", branch_ids[0], called: names[1]),
    bo: player("bo", branch_ids[1], called: names[2]),
    cy: player("cy", branch_ids[2], called: names[3]),
  }
}

// The same family, with a time zone and some riddles that aren't dealt yet.
pub fn gather_in_new_york(riddle_count: Int) -> Family {
  kin = gather()
  set_zone(kin.organizer, "America/New_York")
  for _ in 0..riddle_count { _ = kin.write() }
  kin
}

fn player(name: Str, branch_id: Text, called: Text? = none) -> Player {
  (client, id) = invited(name, branch_id: branch_id, called: called)
  Player { client, id }
}

// ## What the organizer does

pub fn Family.write(self, clues: [Str] = ["It had a beard.", "It ate the veil."]) -> Int {
  @organizer.send(Server.riddles.write(goat_riddle(clues)))
}

// Marks them as knowing the riddle's story.
pub fn Family.mark(self, number: Int, knowers: [Player]) {
  for knower in knowers {
    @organizer.send(Server.riddles.set_knows(number, knower.id, true))
  }
}

pub fn Family.unmark(self, number: Int, knowers: [Player]) {
  for knower in knowers {
    @organizer.send(Server.riddles.set_knows(number, knower.id, false))
  }
}

// With Bo and Cy marked, only the North branch is left, so the riddle can't have a team. If it has
// a day, it's held when that comes.
pub fn Family.leave_without_team(self, number: Int) { @mark(number, [@bo, @cy]) }

pub fn Family.place(self, player: Player, placement: Placement) {
  person = @organizer.send(Server.people.list()).first_where(it => it.id == player.id)
    else panic("they were invited")
  _ = @organizer.send(Server.people.place(player.id, Edit.of(person.placement, placement)))
}

// This fails unless the server's own choice is `team`.
pub fn Family.deal_to(self, number: Int, team: [Player]) {
  plan = dealing.Plan { number, member_ids: team.map(member => member.id) }
  @organizer.send(Server.dealing.deal(Seen.of(plan)))
}

// Returns the number of a new riddle that Ann and Bo hold.
pub fn Family.deal_first(self) -> Int {
  number = @write()
  @deal_to(number, [@ann, @bo])
  number
}

// Deals it to whichever team the server offers, and returns that offer.
pub fn deal_as_offered(organizer: TestClient, number: Int) -> desk.Proposal {
  :ready(proposal) =
    organizer.send(Server.desk.overview(number)).outlook else panic("it has a team")
  organizer.send(Server.dealing.deal(Seen.of(proposal.plan)))
  proposal
}

pub fn Family.deal_by_hand(self, number: Int) { _ = deal_as_offered(@organizer, number) }

// Who holds each riddle, in order of number.
pub fn Family.teams(self) -> List<Text> {
  @organizer.send(Server.desk.list()).map(entry => entry.team.join(" "))
}

// ## What a relative does

pub fn Player.rename(self, name: Str) {
  saved = @client.send(Server.account.me()).profile
  _ = @client.send(Server.account.set_profile(Edit.of(saved, Profile { ..saved, name })))
}

pub fn Player.room(self, number: Int) -> rooms.Room { @client.send(Server.rooms.room(number)) }

pub fn Player.open(self, number: Int) { @client.send(Server.playing.open_envelope(number)) }

pub fn Player.step_aside(self, number: Int) -> Text {
  @client.send(Server.playing.step_aside(number))
}

pub fn Player.answer(self, number: Int, text: Str) -> playing.Verdict {
  @client.send(Server.playing.answer(number, text))
}

pub fn Player.solve(self, number: Int) {
  @open(number)
  expect @answer(number, "goat") == :right
}

// ## Mail

// Whom the mails since then went to, in the order of `among`. A name is there once for each mail.
pub fn mailed(since: Checkpoint, among: [Str] = ["ann", "al", "bo", "cy", "admin"]) -> List<Text> {
  among.flat_map(name => since.outgoing_calls("MAIL {name}@example.com").map(_ => Text(name)))
}

pub fn last_mail_to(name: Str, since: Checkpoint) -> List<Text> {
  mail = last_as_reply(since.outgoing_calls("MAIL {name}@example.com"))
  mail.body.lines().filter(line => not line.is_blank()).map(line => Text(line))
}

// ## The calendar
// A scene starts on 1 March 2027, just after 09:00 UTC, which is 4:00 in New York. The clocks there
// go forward on 14 March.

pub fn march(day: Int) -> Date { Date.of(2027, 3, day) else panic("March has that day") }
pub fn april(day: Int) -> Date { Date.of(2027, 4, day) else panic("April has that day") }

// Waits for a time in March, by UTC.
pub fn wait_until(day: Int, hour: Int, minute: Int = 0) {
  then = march(day).start_of_day() + 1h * hour + 1m * minute
  wait(Duration.from_ms(then.ms() - checkpoint().at))
}

pub fn set_zone(organizer: TestClient, zone: Text, birthday: Date = april(10)) {
  party = Party { honoree: "Rosa", birthday, zone }
  _ = organizer.send(Server.party.set(Edit.of(organizer.send(Server.party.details()), some(party))))
}

pub fn Family.day_of(self, number: Int) -> Date? {
  @organizer.send(Server.desk.overview(number)).day
}

pub fn Family.give_day(self, number: Int, day: Date) {
  _ = @organizer.send(Server.schedule.set_day(number, Edit.of(@day_of(number), some(day))))
}
