// Scenes get a newcomer from `joined`, the organizer from `signed_in`, and relatives from
// people.tests.
import tasks
import test_tabs { BrowserTab, open_tab }
import server/scenarios {
  Checkpoint, Reply, TestClient, anonymous, as_user, becomes_true, checkpoint, last_as_reply,
}
import ./game { gather }
import ./main { play }
import ./people { id_of, invited }

// `Server.FILE.NAME(…)` makes the call that the page would. A client's `send` sends it and returns
// the result, or fails as it would on the page. `post_call` returns the whole reply.
pub fn joined(name: Str) -> TestClient {
  since = checkpoint()
  _ = post_join(name, none)
  as_user(name).with_login(post_join(name, mailed_code(name, since)))
}

fn post_join(name: Str, code: Text?) -> Reply {
  anonymous().post_call(Server.account.join(name, "{name}@example.com", "a-password", code))
}

// Returns the code in the newest mail to them, which starts with that or with a link that ends in
// it.
pub fn mailed_code(name: Str, since: Checkpoint) -> Text {
  to_them: Text = "MAIL {name.lower_ascii()}@example.com"
  expect becomes_true(20s, () => not since.outgoing_calls(to_them).is_empty())
  line = copy last_as_reply(since.outgoing_calls(to_them)).body.lines()[0]
  Text(line.cut('#').1 else line)
}

// The settings in `play` add an organizer, who is `signed_in("admin")`.
pub fn signed_in(name: Str) -> TestClient {
  signing_in = Server.account.sign_in("{name}@example.com", "a-password")
  as_user(name).with_login(anonymous().post_call(signing_in))
}

pub fn join_by_form(tab: BrowserTab, name: Str) {
  tab.click("Create an account")
  tab.type("Email", "{name}@example.com")
  tab.type("Name", name)
  tab.type("Password", "a-password")
  since = checkpoint()
  tab.click("Join")
  tab.type("Code", mailed_code(name, since))
  tab.click("Join")
}

pub fn sign_in_by_form(tab: BrowserTab, name: Str, password: Str) {
  tab.type("Email", "{name}@example.com")
  tab.type("Password", password)
  tab.click("Sign in")
}

test "signing in takes the right password, which its owner can change" with scenarios, test_tabs {
  play(() => {
    (_, tab) = (invited("ann"), open_tab("/"))
    sign_in_by_form(tab, "ann", "a-wrong-one")
    expect tab.is_visible("Those details don't match an account.")
    sign_in_by_form(tab, "ann", "a-password")
    tab.visit("/account")
    tab.type("Current password", "a-password")
    tab.type("New password", "another-password")
    tab.click("Change password")
    expect tab.is_visible("Your password has been changed.")
  })
}

test "nobody joins without the code that was mailed to their address" with scenarios {
  play(() => {
    since = checkpoint()
    _ = post_join("ann", none)
    expect post_join("bo", mailed_code("ann", since)).contains("That code is wrong")
    expect anonymous().send(Server.account.sign_in("bo@example.com", "a-password")) fails _
  })
}

// ## Names

const name_is_taken =
  "Someone else in the family goes by that name. Try adding a surname or an initial."

test "a relative can't change their name to another's, even an organizer's or a removed one's"
    with scenarios {
  play(() => {
    kin = gather(["Ann", "Di", "Bo", "Cy"])
    (bo, di) = (kin.bo, kin.al)
    for name in ["Ann", " aNN ", "Organizer"] {
      expect bo.rename(name) fails e and e.message == name_is_taken
    }

    bo.rename("Ann B.")
    kin.organizer.send(Server.people.set_removed(kin.cy.id, true))
    expect di.rename("Cy") fails e and e.message == name_is_taken
    di.rename("DI")
    expect kin.organizer.send(Server.people.list()).map(person => person.name).sorted()
      == ["Ann", "Ann B.", "Cy", "DI", "Organizer"]
  })
}

test "a name is taken once someone is invited or let in under it, and until they change it"
    with scenarios {
  play(() => {
    (kin, _) = (gather(), joined("walt"))
    kin.organizer.send(Server.people.invite("Ivy", "ivy@example.com", none))
    expect kin.bo.rename("I v\u{200b}y") fails e and e.message == name_is_taken

    kin.bo.rename("Walt")
    kin.organizer.send(Server.people.let_in(id_of(kin.organizer, "walt"), none))
    kin.cy.rename("Bo")
    kin.bo.rename("Bob")
    expect kin.bo.rename("Walt") fails e and e.message == name_is_taken
  })
}

test "of two relatives who ask for one name at once, one gets it" with scenarios {
  play(() => {
    simulate(only: [], () => {
      kin = gather()
      refused = tasks.map_index(2, i => {
        [kin.ann, kin.bo][i].rename("Jo") catch _ { return true }
        false
      })

      expect refused.count(it => it) == 1
      expect kin.organizer.send(Server.people.list()).count(person => person.name == "Jo") == 1
    })
  })
}

test "namesakes can each save their other details, and are told what to do about a taken name"
    with scenarios, test_tabs {
  play(() => {
    kin = gather(["Ann", "Ann", "Bo", "Cy"])
    ann = each(kin.ann, kin.al).client
    tab = ann.open_tab("/account")
    tab.type("Your name", "Bo")
    tab.type("How to reach you", "555 0100")
    tab.click("Save")
    expect tab.is_visible(name_is_taken) and tab.attribute("Your name", "aria-invalid") == "true"

    name = each("Ann", "ANN")
    tab.type("Your name", name)
    tab.click("Save")
    expect ann.send(Server.account.me()).profile == Profile { name, contact: "555 0100" }
  })
}
