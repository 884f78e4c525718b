import test_tabs { css }
import server/scenarios { wait }
import ./game { april, gather, gather_in_new_york, march, wait_until }
import ./main { play }

with scenarios

test "the list shows each riddle's stage and team, and how many are at each stage" with test_tabs {
  play(() => {
    kin = gather()
    (solved, in_play) = (kin.deal_first(), kin.write())
    kin.deal_to(in_play, [kin.al, kin.cy])
    for _ in 0..2 { _ = kin.write() }
    kin.ann.open(solved)
    _ = kin.ann.answer(solved, "goat")
    kin.cy.open(in_play)

    tab = kin.organizer.open_tab("/desk")
    expect tab.texts(css(".stats dt")) == ["Not dealt yet", "Being played", "Solved"]
    expect tab.texts(css(".stats dd")) == ["2", "1", "1"]
    expect tab.texts(css("tbody tr:nth-child(1) td"))[1..]
      == ["2", "Being played", "Played for 0 days", "al and cy", "1 envelope"]
    expect tab.texts(css("tbody tr:nth-child(4) td"))[1..] == ["1", "Solved", "", "ann and bo", ""]

    kin.al.open(in_play)
    tab.reload()
    expect tab.texts(css("tbody tr:nth-child(1) td")).last() == ""
  })
}

test "the list shows each riddle's day, or how many whole days it has been played, and sorts by that"
    with test_tabs {
  play(() => {
    kin = gather_in_new_york(8)
    wait_until(1, 10)
    kin.deal_by_hand(6)
    wait_until(10, 9)
    kin.deal_by_hand(2)
    for (number, day) in [(1, april(2)), (7, march(20)), (4, march(20)), (8, march(13))] {
      kin.give_day(number, day)
    }

    wait_until(12, 9, 59)
    tab = kin.organizer.open_tab("/desk")
    expect tab.texts(css("td:nth-child(2)")) == ["6", "2", "8", "4", "7", "1", "5", "3"]
    expect tab.texts(css("td:nth-child(4)")) == [
      "Played for 10 days", "Played for 2 days", "Mar 13, 2027", "Mar 20, 2027", "Mar 20, 2027",
      "Apr 2, 2027", "", "",
    ]

    wait(2m)
    expect tab.texts(css("td:nth-child(4)"))[0] == "Played for 11 days"
    tab.click("When")
    expect tab.texts(css("td:nth-child(2)")) == ["1", "4", "7", "8", "2", "6", "5", "3"]
  })
}

test "the list shows Held beside a held riddle's day, until it's given another" with test_tabs {
  play(() => {
    kin = gather_in_new_york(3)
    wait_until(1, 10)
    kin.deal_by_hand(1)
    for (number, day) in [(2, 2), (3, 9)] { kin.give_day(number, march(day)) }
    kin.leave_without_team(2)
    wait_until(2, 13, 59)
    tab = kin.organizer.open_tab("/desk")
    expect tab.texts(css("td:nth-child(4)")) == ["Played for 1 day", "Mar 2, 2027", "Mar 9, 2027"]

    wait_until(2, 14, 1)
    expect tab.texts(css("td:nth-child(4)"))
      == ["Played for 1 day", "Mar 2, 2027 Held", "Mar 9, 2027"]

    kin.give_day(2, march(5))
    wait(15s)
    expect tab.texts(css("td:nth-child(4)")) == ["Played for 1 day", "Mar 5, 2027", "Mar 9, 2027"]
  })
}

test "an organizer is told when someone is dealt in early, or there can't be a team"
    with test_tabs {
  play(() => {
    kin = gather()
    for_others = kin.write()
    kin.mark(for_others, [kin.ann, kin.al])
    kin.deal_to(for_others, [kin.bo, kin.cy])

    number = kin.write()
    tab = kin.organizer.open_tab("/desk/{number}")
    expect tab.texts(css(".team strong")) == ["ann", "bo"] and tab.has_text(css("main"), "ahead of")
    kin.leave_without_team(number)
    tab.reload()
    expect tab.has_text(css(".alert"), "from one branch") and not tab.is_visible("Deal this riddle")

    tab.click("Delete")
    tab.click("Delete riddle")
    expect tab.address() == "/desk" and tab.texts(css(".stats dd")) == ["0", "1", "0"]
  })
}

test "a riddle is dealt once, whatever the network does" with test_tabs {
  play(() => {
    kin = gather()
    tab = kin.organizer.open_tab("/desk/{kin.write()}")
    tab.set_network(each(:lost_request(1), :lost_reply(1), :repeat(5s)))
    tab.click("Deal this riddle")
    wait(45s)
    expect tab.is_visible("Being played") and not tab.has_text(css("body"), "already been dealt")
    expect kin.ann.client.send(Server.family.everyone()).sum(member => member.team_count) == 2
  })
}
