import test_tabs { css }
import server/scenarios
import ./account { signed_in }
import ./game { gather }
import ./main { play }
import ./people { Placement, invited }

with scenarios

test "two branches can't share a name, however it's typed" {
  play(() => {
    organizer = signed_in("admin")
    _ = organizer.send(Server.branches.add("Élise's"))
    other = organizer.send(Server.branches.add("Tom's"))
    expect organizer.send(Server.branches.add("ÉLISE'S")) fails e and e.message.contains("already")
    expect organizer.send(Server.branches.rename(other, Edit.of("Tom's", "élise's"))) fails _
    expect organizer.send(Server.branches.rename(other, Edit.of("Tom's", "TOM'S"))) == "TOM'S"
  })
}

test "a space tells two branches apart, but not two people" {
  play(() => {
    kin = gather()
    for name in ["De Luca", "DeLuca"] { _ = kin.organizer.send(Server.branches.add(name)) }
    expect kin.organizer.send(Server.branches.add("DE LUCA")) fails e
      and e.message == "There's already a branch with that name."

    kin.ann.rename("De Luca")
    expect kin.bo.rename("DeLuca") fails e
      and e.message.starts_with("Someone else in the family goes by that name.")
  })
}

test "a branch is only deleted once it's empty, and nobody can then be put in it" {
  play(() => {
    organizer = signed_in("admin")
    north = organizer.send(Server.branches.add("North"))
    (_, ann_id) = invited("ann", branch_id: north)
    expect organizer.send(Server.branches.delete(north)) fails e
      and e.message == "Move everyone out of that branch first."

    (in_north, nowhere) = (Placement { branch_id: north }, Placement { branch_id: none })
    _ = organizer.send(Server.people.place(ann_id, Edit.of(in_north, nowhere)))
    organizer.send(Server.branches.delete(north))
    expect organizer.send(Server.people.place(ann_id, Edit.of(nowhere, in_north))) fails e
      and e.message == "That branch has been deleted. Choose another."
  })
}

test "an organizer renames a branch, and deletes one that's empty" with test_tabs {
  play(() => {
    organizer = signed_in("admin")
    _ = invited("ann", branch_id: organizer.send(Server.branches.add("North")))
    _ = organizer.send(Server.branches.add("Spare"))
    tab = organizer.open_tab("/people")
    tab.click("Change North")
    tab.click("Delete branch")
    expect tab.has_text(css("body"), "Move everyone out of that branch first.")
    tab.type("Branch name", "Lucia's")
    tab.click("Save")
    tab.click("Change Spare")
    tab.click("Delete branch")
    expect tab.texts(css(".badge")) == ["Lucia's", "Lucia's"]
  })
}
