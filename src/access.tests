import server/access_test { Customer }
import server/scenarios { anonymous }
import server/two_worlds
import ./account { joined, signed_in }
import ./main { play }
import ./people { invited }

// This finds each export by itself, and fails if someone can use one that isn't for them. The whole
// family plays one game, so what relatives hide from each other has tests of its own.
test "each route refuses those who may not use it" with scenarios {
  set_time_limit(5m)
  access_test.run(play, set_up_users, [:shared("/*")])
}

// This plays a scene twice, changing only a secret, and fails if any route then sends an outsider
// something different.
test "a relative can't tell what the email address of someone who is invited is" with scenarios {
  set_time_limit(5m)
  two_worlds.run(play, worlds => {
    (organizer, (bo, _)) = (signed_in("admin"), invited("bo"))
    _ = worlds.secretly_either(
      owner: organizer,
      outsiders: [bo, anonymous()],
      () => organizer.post_call(Server.people.invite("Ann", "ann@example.com", none)),
      () => organizer.post_call(Server.people.invite("Ann", "amy@example.com", none)),
    )
  })
}

// What a newcomer may use is listed after `except`, so a route that's added later is refused too.
const only_for_the_family = """
  /_calls/* except /_calls/account/join /_calls/account/sign_in /_calls/account/change_password
  /_calls/reset/* /_calls/session /_calls/sign_out /_calls/changes
  """

// This is called for each of two users, on one server.
fn set_up_users(name: Str) -> Customer {
  ((relative, _), newcomer, organizer) = (invited(name), joined("new-{name}"), signed_in("admin"))
  (leaver, leaver_id) = invited("left-{name}", :organizer)
  organizer.send(Server.people.set_removed(leaver_id, true))
  Customer {
    people: [relative],
    staff: [organizer],
    staff_only: [
      "/_calls/branches/*", "/_calls/dealing/*", "/_calls/desk/*", "/_calls/helping/*",
      "/_calls/party/set", "/_calls/people/*", "/_calls/riddles/*",
    ],
    refused: [(newcomer, only_for_the_family), (leaver, only_for_the_family)],
  }
}
