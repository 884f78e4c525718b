import test_tabs { css }
import server/scenarios
import ./game { gather, gather_in_new_york, march, set_zone, wait_until }
import ./helping
import ./main { play }
import ./riddles { goat_riddle }

with scenarios

pub fn too_late(day: Str) -> Text {
  "It's already past 9:00 on {day} 2027, in the family's time zone."
}

test "a day is refused once its 9:00 has passed, and so is any day for a riddle that's dealt" {
  play(() => {
    kin = gather_in_new_york(2)
    expect kin.give_day(1, Date { year: 2027, month: 2, day: 28 }) fails e
      and e.message == too_late("28 February")
    wait_until(1, 13, 59)
    kin.give_day(1, march(1))
    expect kin.day_of(1) == march(1)

    wait_until(1, 14, 1)
    expect kin.give_day(2, march(1)) fails e and e.message == too_late("1 March")
    expect kin.give_day(1, march(each(1, 2))) fails e
      and e.message == "That riddle has already been dealt."
    expect kin.day_of(1) is none and kin.day_of(2) is none
  })
}

test "a relative can't give a day, or clear one or all" {
  play(() => {
    kin = gather_in_new_york(2)
    kin.give_day(1, march(5))
    ann = kin.ann.client
    replies = [
      ann.post_call(Server.schedule.set_day(2, Edit.of(none, some(march(5))))),
      ann.post_call(Server.schedule.clear_day(1, Seen.of(some(march(5))))),
      ann.post_call(Server.schedule.clear_all()),
    ]

    expect replies.all(reply => reply.status() == 403)
    expect kin.day_of(1) == march(5) and kin.day_of(2) is none
  })
}

test "a day goes with its riddle's deal, even one that's taken back, or with the riddle" {
  play(() => {
    kin = gather_in_new_york(2)
    for number in [1, 2] { kin.give_day(number, march(5)) }
    kin.deal_by_hand(1)
    kin.organizer.send(Server.helping.take_back(1))
    expect kin.day_of(1) is none and kin.day_of(2) == march(5)
    kin.organizer.send(Server.riddles.delete(2, Seen.of(goat_riddle())))
  })
}

test "a day isn't changed or cleared from a screen that's behind" {
  play(() => {
    kin = gather_in_new_york(1)
    kin.give_day(1, march(6))
    seen = some(march(5))
    expect kin.organizer.send(Server.schedule.set_day(1, Edit.of(seen, some(march(7))))) fails e
      and e.code == "changed_elsewhere"
    expect kin.organizer.send(Server.schedule.clear_day(1, Seen.of(seen))) fails e
      and e.code == "changed_elsewhere"
  })
}

test "once there's a zone, an organizer gives a riddle a day, changes it and clears it"
    with test_tabs {
  play(() => {
    kin = gather()
    tab = kin.organizer.open_tab("/desk/{kin.write()}")
    expect tab.has_text(css(".day"), "first save the family's time zone")
      and not tab.is_visible("Its day")

    set_zone(kin.organizer, "America/New_York")
    tab.reload()
    tab.type("Its day", "2027-02-28")
    tab.click("Save the day")
    expect tab.has_text(css(".day"), too_late("28 February"))
      and tab.is_visible("It has no day yet.")
    for (typed, shown) in [
      ("2027-03-13", "Saturday, March 13"), ("2027-03-02", "Tuesday, March 2"),
    ] {
      tab.type("Its day", typed)
      tab.click("Save the day")
      expect tab.is_visible("It's due at 9:00 on {shown}, 2027.")
    }

    tab.click("Clear the day")
    expect tab.is_visible("It has no day yet.") and tab.value("Its day") == ""
  })
}

test "all days are cleared, once that's confirmed" with test_tabs {
  play(() => {
    kin = gather_in_new_york(2)
    for number in [1, 2] { kin.give_day(number, march(5)) }
    tab = kin.organizer.open_tab("/desk")
    tab.click("Clear all days")
    tab.click("Cancel")
    expect kin.day_of(1) == march(5)
    tab.click("Clear all days")
    tab.click("Clear them")
    expect kin.day_of(1) is none and kin.day_of(2) is none and not tab.is_visible("Clear all days")
  })
}
