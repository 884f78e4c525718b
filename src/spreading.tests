import tasks
import test_tabs { css }
import server/scenarios { kill, start, wait }
import ./account { signed_in }
import ./desk
import ./game { Family, april, gather_in_new_york, march, set_zone, wait_until }
import ./main { play }
import ./riddles { goat_riddle }
import ./schedule { too_late }

with scenarios

// Of seven riddles, number 2 is being played, and number 4 has 20 March.
fn seven_riddles() -> Family {
  kin = gather_in_new_york(7)
  kin.deal_by_hand(2)
  kin.give_day(4, march(20))
  kin
}

fn preview_of(kin: Family, first: Date, last: Date) -> Preview {
  kin.organizer.send(Server.spreading.preview(Span { first, last }))
}

fn shown(kin: Family, first: Int, last: Int) -> Seen<Spread> {
  :ready(spread) = preview_of(kin, march(first), march(last)) else panic("it can be spread")
  Seen.of(spread)
}

// Each riddle's day of the month, or 0.
fn days(kin: Family) -> List<Int> {
  kin.organizer.send(Server.desk.list()).map(entry => Int(entry.day?.day else 0))
}

test "a spread gives a day to each riddle that isn't dealt and has none" {
  (last, expected) =
    each((13, [2, 0, 4, 20, 6, 9, 11]), (3, [2, 0, 2, 20, 2, 3, 3]), (2, [2, 0, 2, 20, 2, 2, 2]))

  play(() => {
    kin = seven_riddles()
    seen = shown(kin, 2, last)
    expect days(kin) == [0, 0, 0, 20, 0, 0, 0]
    kin.organizer.send(Server.spreading.save(seen))
    expect days(kin) == expected
    wait_until(2, 14, 1)
    expect kin.teams()[0] == "al cy"
  })
}

test "after all days are cleared, nothing more is dealt, and a riddle that's out is still played" {
  play(() => {
    kin = seven_riddles()
    kin.organizer.send(Server.spreading.save(shown(kin, 2, 13)))
    kin.organizer.send(Server.schedule.clear_all())
    wait_until(31, 23, 59)
    expect signed_in("admin").send(Server.desk.list()).map(entry => entry.stage)
      == [:draft, :in_play, :draft, :draft, :draft, :draft, :draft]
  })
}

test "a spread is refused if it starts too late, ends before it starts, or has no riddles" {
  play(() => {
    kin = gather_in_new_york(1)
    seen = shown(kin, 1, 5)
    expect preview_of(kin, march(3), march(2)) == :refused("The last day is before the first.")
    wait_until(1, 14)
    expect preview_of(kin, march(1), march(5)) == :refused(too_late("1 March"))
    expect kin.organizer.send(Server.spreading.save(seen)) fails e
      and e.message == too_late("1 March")
    kin.give_day(1, march(9))
    expect preview_of(kin, march(2), march(5)) is :refused(reason)
      and reason.starts_with("There's nothing to spread.")
  })
}

test "a relative can't spread, or see what a spread would do" {
  play(() => {
    kin = gather_in_new_york(1)
    seen = shown(kin, 2, 5)
    expect kin.ann.client.send(Server.spreading.save(seen)) fails e and e.kind is :forbidden
    expect kin.ann.client.send(Server.spreading.preview(seen.value.span)) fails e
      and e.kind is :forbidden
    expect days(kin) == [0]
  })
}

test "nothing is saved if the result has changed since it was shown" {
  play(() => {
    kin = seven_riddles()
    seen = shown(kin, 2, 13)
    _ = kin.organizer.send(Server.riddles.write(goat_riddle()))
    expect kin.organizer.send(Server.spreading.save(seen)) fails e and e.code == "changed_elsewhere"
    expect days(kin) == [0, 0, 0, 20, 0, 0, 0, 0]
  })
}

test "of two spreads at once, one is saved whole" {
  play(() => {
    simulate(only: [], () => {
      kin = gather_in_new_york(2)
      seen = [shown(kin, 2, 5), shown(kin, 10, 11)]
      replies = tasks.map_index(2, i => kin.organizer.post_call(Server.spreading.save(seen[i])))
      expect replies.count(reply => reply.status() < 300) == 1
      expect days(kin) == if replies[0].status() < 300 { [2, 4] } else { [10, 11] }
    })
  })
}

test "the suggestion starts from the family's tomorrow" {
  play(() => {
    organizer = signed_in("admin")
    expect organizer.send(Server.spreading.suggestion()) fails e
      and e.message.starts_with("Save the family's time zone first.")
    set_zone(organizer, "Pacific/Honolulu")
    expect organizer.send(Server.spreading.suggestion()) == Span { first: march(1), last: april(3) }
  })
}

test "an organizer sees the days before saving, and a riddle that's written meanwhile stops the press"
    with test_tabs {
  set_time_limit(3m)
  play(() => {
    kin = seven_riddles()
    tab = kin.organizer.open_tab("/desk")
    tab.click("Spread over the countdown")
    expect tab.value("First day") == "2027-03-02" and tab.value("Last day") == "2027-04-03"
    tab.type("Last day", "2027-03-01")
    expect tab.is_visible("The last day is before the first.")
      and not tab.is_visible("Save these days")

    tab.type("Last day", "2027-03-13")
    expect tab.texts(css("dialog td:nth-child(2)")) == ["1", "3", "5", "6", "7"]
    expect tab.texts(css("dialog td:nth-child(3)"))
      == [2, 4, 6, 9, 11].map(day => "Mar {day}, 2027")

    // The page may or may not have heard of it by the press.
    _ = kin.organizer.send(Server.riddles.write(goat_riddle()))
    wait(each(0s, 30s))
    tab.click("Save these days")
    expect days(kin) == [0, 0, 0, 20, 0, 0, 0, 0]

    wait(5s)
    expect tab.texts(css("dialog td:nth-child(2)")) == ["1", "3", "5", "6", "7", "8"]
    tab.click("Save these days")
    expect days(kin) == [2, 0, 4, 20, 6, 8, 10, 12] and not tab.is_visible("First day")
  })
}

test "the organizer's own change of dates doesn't stop the press" with test_tabs {
  set_time_limit(3m)
  play(() => {
    kin = gather_in_new_york(2)
    tab = kin.organizer.open_tab("/desk")
    tab.click("Spread over the countdown")
    tab.type("Last day", "2027-03-05")
    tab.click("Save these days")
    expect days(kin) == [2, 4]
  })
}
