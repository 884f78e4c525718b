import tasks
import test_tabs { css, open_tab }
import server/scenarios { TestClient, anonymous, becomes_true, checkpoint }
import ./account { join_by_form, joined, mailed_code, signed_in }
import ./branches
import ./game { gather }
import ./main { play }
import ./people
import ./reset
import ./riddles

// Returns someone whom the organizer has invited and who has accepted, and their account's id.
// Their address goes by `name`, whatever they're `called`.
pub fn invited(
  name: Str,
  role: Role = :relative,
  branch_id: Text? = none,
  called: Text? = none,
) -> (TestClient, Text) {
  (organizer, since) = (signed_in("admin"), checkpoint())
  organizer.send(Server.people.invite(called else name, "{name}@example.com", branch_id))
  anonymous().send(Server.reset.set_password(mailed_code(name, since), "a-password"))
  id = id_of(organizer, name)
  if role != :relative { organizer.send(Server.people.set_role(id, role)) }
  (signed_in(name), id)
}

pub fn id_of(organizer: TestClient, name: Str) -> Text {
  everyone = organizer.send(Server.people.list())
  copy (everyone.first_where(it => it.email == "{name}@example.com") else panic("not listed")).id
}

test "a newcomer sees the family once an organizer lets them in" with scenarios, test_tabs {
  play(() => {
    newcomer = open_tab("/")
    join_by_form(newcomer, "bo")
    expect newcomer.is_visible("You're at the door")
    signed_in("admin").open_tab("/people").click("Let bo in")
    expect becomes_true(15s, () => newcomer.is_visible("Your account"))
  })
}

test "someone who is turned away can't sign in, but someone who has joined can't be turned away"
    with scenarios {
  play(() => {
    (organizer, stranger, (_, ann_id)) = (signed_in("admin"), joined("mal"), invited("ann"))
    organizer.send(Server.people.turn_away(id_of(organizer, "mal")))
    expect stranger.send(Server.account.me()) fails e and e.kind is :signed_out
    expect organizer.send(Server.people.turn_away(ann_id)) fails e
      and e.message.contains("They've joined since you looked")
  })
}

test "an organizer can demote or remove another, but not themselves" with scenarios {
  play(() => {
    ((ann, ann_id), first) = (invited("ann", :organizer), signed_in("admin"))
    first_id = id_of(ann, "admin")
    ann.send(Server.people.set_role(first_id, :relative))
    expect first.send(Server.people.list()) fails e and e.kind is :forbidden
    ann.send(Server.people.set_removed(first_id, true))
    expect first.send(Server.account.me()) fails e and e.kind is :signed_out
    expect ann.send(Server.people.set_removed(ann_id, true)) fails e and e.kind is :forbidden
    expect ann.send(Server.people.set_role(ann_id, :relative)) fails e and e.kind is :forbidden

    ann.send(Server.people.set_removed(first_id, false))
    expect not signed_in("admin").send(Server.account.me()).is_organizer
  })
}

test "if two organizers put each other out at once, one is left" with scenarios {
  play(() => {
    simulate(only: [], () => {
      (first, (ann, ann_id)) = (signed_in("admin"), invited("ann", :organizer))
      first_id = id_of(first, "admin")
      replies = tasks.map_index(2, i => {
        if i == 0 {
          return first.post_call(Server.people.set_removed(ann_id, true))
        }

        ann.post_call(Server.people.set_role(first_id, :relative))
      })

      expect replies.count(reply => reply.status() < 300) == 1
      expect [first, ann].count(it => it.post_call(Server.people.list()).status() == 200) == 1
    })
  })
}

test "an organizer names a branch, invites someone to it, and has them sit out"
    with scenarios, test_tabs {
  play(() => {
    (tab, since) = (signed_in("admin").open_tab("/people"), checkpoint())
    for name in ["North", "South"] {
      tab.type("New branch", name)
      tab.click("Add branch")
    }

    tab.click("Invite a relative")
    tab.type("Their name", "Ann")
    tab.type("Their email", "ann@example.com")
    tab.type("Their branch", "South")
    tab.click("Send invitation")
    anns_cells = css("tbody tr:first-child td")
    expect tab.texts(anns_cells)[..4] == ["Ann", "ann@example.com", "South", "Invited"]

    anonymous().send(Server.reset.set_password(mailed_code("ann", since), "a-password"))
    expect becomes_true(15s, () => tab.texts(anns_cells)[3] == "Playing")
    tab.click("Change Ann")
    tab.type("Branch", "North")
    tab.click("Sitting out new riddles for now")
    tab.click("Save")
    expect tab.texts(anns_cells)[2..4] == ["North", "Sitting out"]
  })
}

test "inviting someone who already has an account is refused in plain words" with scenarios {
  play(() => {
    _ = joined("walt")
    expect signed_in("admin").send(Server.people.invite("Walt", "walt@example.com", none)) fails e
      and e.message == "That name or email address already has an account."
  })
}

test "inviting a second relative at one address doesn't replace the first" with scenarios {
  play(() => {
    (organizer, since) = (signed_in("admin"), checkpoint())
    organizer.send(Server.people.invite("Ivy", "home@example.com", none))
    code = mailed_code("home", since)
    expect organizer.send(Server.people.invite("Jon", "Home@example.com", none)) fails e
      and e.message.starts_with("Ivy has already been invited at that address.")
    expect organizer.send(Server.people.list()).map(person => person.name) == ["Organizer", "Ivy"]

    anonymous().send(Server.reset.set_password(code, "a-password"))
    expect organizer.send(Server.people.invite_again(id_of(organizer, "home"))) fails e
      and e.message == "They don't need an invitation."
  })
}

test "a new link replaces the old, and doesn't undo what another organizer has changed"
    with scenarios, test_tabs {
  play(() => {
    (organizer, first_mail) = (signed_in("admin"), checkpoint())
    placed = Placement { branch_id: organizer.send(Server.branches.add("South")) }
    organizer.send(Server.people.invite("Ivy", "ivy@example.com", none))
    (old_code, since) = (mailed_code("ivy", first_mail), checkpoint())

    tab = organizer.open_tab("/people")
    tab.click("Change Ivy")
    tab.set_network(:late_request(5s))
    tab.click("Send a new link")
    change = Edit.of(Placement { branch_id: none }, placed)
    _ = organizer.send(Server.people.place(id_of(organizer, "ivy"), change))

    new_code = mailed_code("ivy", since)
    expect anonymous().send(Server.reset.set_password(old_code, "a-password")) fails _
    anonymous().send(Server.reset.set_password(new_code, "a-password"))
    expect organizer.send(Server.people.list())[1].placement == placed
  })
}

test "an organizer who withdraws an invitation is told which marks go with it"
    with scenarios, test_tabs {
  play(() => {
    kin = gather()
    for name in ["ivy", "jon"] {
      kin.organizer.send(Server.people.invite(name, "{name}@example.com", none))
    }

    (solved, first, _, second) = (kin.deal_first(), kin.write(), kin.write(), kin.write())
    for number in [solved, first, second] {
      kin.organizer.send(Server.riddles.set_knows(number, id_of(kin.organizer, "ivy"), true))
    }

    kin.ann.solve(solved)
    tab = kin.organizer.open_tab("/people")
    tab.click("Change jon")
    tab.click("Withdraw invitation")
    expect not tab.has_text(css("body"), "marked as knowing")
    tab.click("Take off")

    tab.click("Change ivy")
    tab.click("Withdraw invitation")
    expect tab.has_text(css("body"), "ivy is marked as knowing riddles 2 and 4.")
  })
}

test "an organizer promotes, removes and lets back in, and withdraws an invitation"
    with scenarios, test_tabs {
  play(() => {
    (organizer, _) = (signed_in("admin"), invited("ann"))
    organizer.send(Server.people.invite("ivy", "ivy@example.com", none))
    (tab, statuses) = (organizer.open_tab("/people"), css("tbody td:nth-child(4)"))
    expect tab.texts(statuses) == ["Reading along", "Invited", "Organizer"]

    for (presses, expected) in [
      (["Make an organizer", "Yes, make them one"], "Organizer"),
      (["Remove from the family", "Remove"], "Removed"),
      (["Let back in", "Stop being an organizer"], "Reading along"),
    ] {
      tab.click("Change ann")
      for label in presses { tab.click(label) }
      tab.click("Cancel")
      expect tab.texts(statuses)[0] == expected
    }

    tab.click("Change ivy")
    tab.click("Withdraw invitation")
    tab.click("Take off")
    expect tab.texts(statuses) == ["Reading along", "Organizer"]
  })
}
