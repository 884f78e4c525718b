import calls { Edit, Seen }
import server/access_test { Customer }
import server/scenarios { TestClient }
import ./account { joined, signed_in }
import ./game { april, deal_as_offered, set_zone }
import ./main { play }
import ./people { id_of, invited }
import ./photos { Choice, tiny_photo }
import ./riddles { goat_riddle, rewrite_as }
import ./branches
import ./playing
import ./rooms
import ./helping
import ./margins
import ./board
import ./schedule
import ./spreading { Span }

// This finds each export by itself, and fails if someone can use one that isn't for them. The whole
// family plays one game, so what relatives hide from each other is tested in secrets.tests.
test "each route refuses those who may not use it" with scenarios {
  set_time_limit(5m)
  access_test.run(play, set_up_users, [:shared("/*")])
}

// What's allowed is listed after `except`, so a route that's added later is refused too.
const only_for_the_family = """
  /photos/* /_calls/* except /_calls/account/join /_calls/account/sign_in
  /_calls/account/change_password /_calls/reset/* /_calls/session /_calls/sign_out
  """

const only_for_organizers: List<Text> = [
  "/_calls/branches/*", "/_calls/dealing/*", "/_calls/desk/*", "/_calls/helping/*",
  "/_calls/needs/*", "/_calls/party/set", "/_calls/party/zones", "/_calls/people/*",
  "/_calls/photos/*", "/_calls/riddles/*", "/_calls/schedule/*", "/_calls/spreading/*",
]

// This is called for each of two names, on one server.
fn set_up_users(name: Str) -> Customer {
  organizer = signed_in("admin")
  (relative, _) = (in_own_branch(organizer, name), in_own_branch(organizer, "cousin-{name}"))
  play_every_move(organizer, relative, name)

  (leaver, leaver_id) = invited("left-{name}", :organizer)
  organizer.send(Server.people.set_removed(leaver_id, true))
  organizer.send(Server.people.invite("late-{name}", "late-{name}@example.com", none))
  organizer.send(Server.people.invite_again(id_of(organizer, "late-{name}")))
  Customer {
    people: [relative],
    staff: [organizer],
    staff_only: only_for_organizers,
    refused: [(joined("new-{name}"), only_for_the_family), (leaver, only_for_the_family)],
  }
}

fn in_own_branch(organizer: TestClient, name: Str) -> TestClient {
  invited(name, branch_id: organizer.send(Server.branches.add("{name}'s"))).0
}

// The test can't make up these calls by themselves.
fn play_every_move(organizer: TestClient, relative: TestClient, name: Str) {
  scrapped = organizer.send(Server.riddles.write(goat_riddle()))
  organizer.send(Server.riddles.delete(scrapped, Seen.of(goat_riddle())))

  solved = deal_another(organizer)
  rewrite_as(organizer, solved, it => { it.year = 1950 })
  organizer.send(Server.photos.add(solved, tiny_photo()))
  organizer.send(Server.photos.add(solved, tiny_photo(), choice: Choice { tab_id: 1, order: 1 }))
  relative.send(Server.playing.open_envelope(solved))
  _ = relative.send(Server.playing.answer(solved, "cat"))
  guess_id = relative.send(Server.rooms.room(solved)).wrong_answers[0].id
  organizer.send(Server.helping.accept(solved, guess_id))
  relative.send(Server.margins.write(solved, "I was there."))

  abandoned = deal_another(organizer)
  relative.send(Server.playing.open_envelope(abandoned))
  organizer.send(Server.helping.open_story(abandoned))

  in_play = deal_another(organizer)
  organizer.send(Server.helping.hint(in_play, "Think of farms."))
  _ = in_own_branch(organizer, "spare-{name}")
  holder = organizer.send(Server.board.today()).other_teams.last()?.members[0].id
    else panic("it was dealt")
  _ = organizer.send(Server.helping.pass_on(in_play, holder))

  draft = organizer.send(Server.riddles.write(goat_riddle()))
  set_zone(organizer, "America/New_York")
  day = organizer.send(Server.schedule.set_day(draft, Edit.of(none, some(april(1)))))
  organizer.send(Server.schedule.clear_day(draft, Seen.of(day)))
  :ready(spread) = organizer.send(Server.spreading.preview(Span {
    first: april(1),
    last: april(2),
  })) else panic("there's a draft")

  organizer.send(Server.spreading.save(Seen.of(spread)))
}

// The newest relatives have been on the fewest teams, so it goes to them.
fn deal_another(organizer: TestClient) -> Int {
  number = organizer.send(Server.riddles.write(goat_riddle()))
  _ = deal_as_offered(organizer, number)
  number
}
