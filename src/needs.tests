import calls { Seen }
import test_tabs { css }
import server/scenarios { wait }
import ./game { gather_in_new_york, march, wait_until }
import ./helping
import ./main { play }
import ./reminders { dealt_early }
import ./riddles { goat_riddle }

with scenarios, test_tabs

test "a held riddle is listed with its reason and a link, until it's dealt" {
  play(() => {
    kin = gather_in_new_york(2)
    for number in [1, 2] { kin.give_day(number, march(2)) }
    kin.leave_without_team(1)
    wait_until(2, 13, 59)
    tab = kin.organizer.open_tab("/")
    expect not tab.is_visible("Needs you")
    wait_until(2, 14, 1)
    expect tab.texts(css(".needs-you small")) == [
      "Everyone who can be dealt this riddle is from one branch, and a team needs at least two. It will be tried again at 9:00 on Mar 3, 2027.",
    ]

    tab.click("Riddle 1: The wedding guest")
    expect tab.address() == "/desk/1"
    expect tab.has_text(css(".day"), "It was due on Tuesday, March 2, 2027, and is held.")
    tab.close()

    wait_until(3, 17)
    kin.unmark(1, [kin.cy])
    wait_until(4, 13, 59)
    later = kin.organizer.open_tab("/")
    expect later.texts(css(".needs-you small"))
      == ["It couldn't have a team, but now it can. It will be dealt at 9:00 on Mar 4, 2027."]
    wait_until(4, 14, 1)
    expect not later.is_visible("Needs you")
  })
}

test "a riddle is listed from 168 hours after its deal, with whose envelope is sealed, until it's opened" {
  play(() => {
    kin = dealt_early()
    is_passed_on = each(false, true)
    wait_until(3, 10)
    if is_passed_on { _ = kin.organizer.send(Server.helping.pass_on(1, kin.bo.id)) }
    wait_until(8, 9, 59)
    tab = kin.organizer.open_tab("/")
    expect not tab.is_visible("Needs you")
    wait_until(8, 10, 1)
    expect tab.texts(css(".needs-you a")) == ["Riddle 1: The wedding guest"]
    expect tab.texts(css(".needs-you small"))
      == ["Dealt on Mar 1, 2027. Still sealed: {if is_passed_on { "cy" } else { "bo" }}."]
    expect not kin.ann.client.open_tab("/").is_visible("Needs you")

    kin.organizer.send(Server.helping.open_story(1))
    wait(15s)
    expect not tab.is_visible("Needs you")
  })
}

test "held riddles come first, by day, and then the unsolved ones, oldest first" {
  play(() => {
    kin = gather_in_new_york(6)
    for number in [2, 1] {
      kin.deal_by_hand(number)
      wait(24h)
    }

    for member in [kin.ann, kin.bo] { member.open(2) }
    for (number, day) in [(3, 6), (4, 5), (5, 5), (6, 20)] {
      kin.give_day(number, march(day))
      kin.mark(number, [kin.bo, kin.al, kin.cy])
    }

    wait_until(10, 10)
    kin.organizer.send(Server.riddles.delete(5, Seen.of(goat_riddle())))
    tab = kin.organizer.open_tab("/")
    expect tab.texts(css(".needs-you a"))
      == [4, 3, 2, 1].map(number => "Riddle {number}: The wedding guest")
    expect tab.texts(css(".needs-you small"))[1..] == [
      "This riddle has 2 clues, but only 1 of the family can be dealt it. It will be tried again at 9:00 on Mar 10, 2027.",
      "Dealt on Mar 1, 2027. Every envelope is open.",
      "Dealt on Mar 2, 2027. Still sealed: al and cy.",
    ]
  })
}
