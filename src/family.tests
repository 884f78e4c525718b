import test_tabs { css }
import server/scenarios
import ./account { joined, signed_in }
import ./main { play }
import ./people { invited }
import ./branches

test "the family is listed by branch, in their own words, without those who wait or were removed"
    with scenarios, test_tabs {
  play(() => {
    organizer = signed_in("admin")
    north = organizer.send(Server.branches.add("North"))
    south = organizer.send(Server.branches.add("South"))
    ((zed, _), _) = (invited("zed", branch_id: north), invited("ann", branch_id: north))
    organizer.send(Server.people.invite("ivy", "ivy@example.com", south))
    organizer.send(Server.people.set_removed(invited("gone", branch_id: south).1, true))
    _ = joined("mal")

    tab = zed.open_tab("/account")
    expect tab.value("How to reach you") == "zed@example.com"
    tab.type("A line about you", "I keep bees.")
    tab.click("Save")
    tab.click("Family")
    expect tab.texts(css(".branch h2")) == ["North", "South", "Also here"]
    expect tab.texts(css(".branch .badge")) == ["2 relatives", "1 relative", "1 relative"]
    expect tab.texts(css(".branch strong")) == ["ann", "zed (you)", "ivy", "Organizer"]
    expect tab.is_visible("I keep bees.") and tab.has_text(css("[aria-label=South]"), "Invited")
  })
}
