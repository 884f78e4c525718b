import test_tabs { css }
import server/scenarios { becomes_true, wait }
import ./account { joined }
import ./game { gather, gather_in_new_york, march, wait_until }
import ./main { play }
import ./riddles { rewrite_as }

with scenarios

test "the first screen has a candle for each riddle, a relative's own, and the other teams"
    with test_tabs {
  play(() => {
    kin = gather()
    tab = kin.ann.client.open_tab("/")
    expect tab.has_text(css(".empty"), "You have no envelope just now.")
      and tab.count(css(".candle")) == 0

    (first, second, third) = (kin.deal_first(), kin.write(), kin.write())
    kin.deal_to(second, [kin.al, kin.cy])
    rewrite_as(kin.organizer, second, it => { it.title = "Solved first" })
    kin.al.solve(second)
    wait(1m)
    kin.bo.solve(first)
    kin.deal_to(third, [kin.ann, kin.cy])
    kin.deal_to(kin.write(), [kin.al, kin.bo])
    _ = kin.write()

    expect becomes_true(15s, () => tab.is_visible("2 of 5 memories opened"))
    expect ["solved", "in_play", "draft"].map(stage => tab.count(css(".candle.{stage}")))
      == [2, 2, 1]
    expect tab.texts(css(".own-riddle p"))
      == ["An envelope for you", "Who came uninvited?", "With cy"]
    expect tab.texts(css(".at-work small")) == ["al and bo"]
    expect tab.texts(css(".chapter h3")) == ["The wedding guest", "Solved first"]

    tab.click("Go to riddle 3")
    tab.click("Open your envelope")
    tab.click("Home")
    expect tab.is_visible("Your team is working on")
  })
}

test "an organizer sees what's left to set up, and who is waiting" with test_tabs {
  play(() => {
    kin = gather()
    (_, number) = (joined("walt"), kin.write())
    tab = kin.organizer.open_tab("/")
    expect tab.is_visible("1 person is waiting to be let in")
    expect tab.texts(css(".done a"))
      == ["Invite relatives from at least two branches", "Write a riddle from one of her stories"]
    kin.deal_to(number, [kin.ann, kin.bo])
    expect becomes_true(15s, () => not tab.is_visible("Getting started"))
  })
}

test "a relative is told the earliest day that's still to come, if there is one" with test_tabs {
  play(() => {
    kin = gather_in_new_york(3)
    tab = kin.ann.client.open_tab("/")
    expect tab.texts(css(".next-day")) == []
    for (number, day) in [(2, 14), (1, 13), (3, 2)] { kin.give_day(number, march(day)) }
    kin.leave_without_team(3)  // So it will be held on the 2nd.
    tab.close()

    wait_until(13, 13, 59)
    later = kin.ann.client.open_tab("/")
    expect later.texts(css(".next-day")) == ["The next riddle is due on Saturday, March 13, 2027."]
    wait_until(13, 14, 1)
    expect later.texts(css(".next-day")) == ["The next riddle is due on Sunday, March 14, 2027."]
    wait_until(14, 13, 1)
    expect later.texts(css(".next-day")) == []
  })
}
