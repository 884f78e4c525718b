import calls { Edit, Seen }
import tasks
import server/scenarios { checkpoint, kill, start, wait }
import ./game { Family, april, gather_in_new_york, mailed, march, set_zone, wait_until }
import ./helping
import ./main { play }
import ./people { id_of, invited }
import ./schedule

with scenarios

test "each riddle is dealt at 9:00 on its day, on either side of the clocks going forward" {
  play(() => {
    kin = gather_in_new_york(2)
    kin.give_day(1, march(13))
    kin.give_day(2, march(14))
    since = checkpoint()
    wait_until(13, 13, 59)
    expect kin.teams() == ["", ""]
    wait_until(13, 14, 1)
    expect kin.teams() == ["ann bo", ""] and kin.day_of(1) is none
    expect mailed(since) == ["ann", "bo"]

    wait_until(14, 12, 59)
    expect kin.teams() == ["ann bo", ""]
    wait_until(14, 13, 1)
    expect kin.teams() == ["ann bo", "al cy"]
  })
}

test "a riddle is dealt on its day, even one after the birthday" {
  play(() => {
    kin = gather_in_new_york(1)
    set_zone(kin.organizer, "America/New_York", birthday: march(3))
    kin.give_day(1, march(5))
    wait_until(5, 13, 59)
    expect kin.teams() == [""]
    wait_until(5, 14, 1)
    expect kin.teams() == ["ann bo"]
  })
}

test "a day stands when whoever gave it is removed, and the team goes by the marks at the time" {
  play(() => {
    first = gather_in_new_york(1)
    first.give_day(1, march(2))
    kin = Family { ..first, organizer: invited("olga", :organizer).0 }
    kin.mark(1, [kin.ann, kin.bo])
    kin.organizer.send(Server.people.set_removed(id_of(kin.organizer, "admin"), true))
    wait_until(2, 14, 1)
    expect kin.teams() == ["al cy"]
  })
}

test "a riddle that can't have a team delays no other, and is tried at each later 9:00" {
  play(() => {
    kin = gather_in_new_york(2)
    for number in [1, 2] { kin.give_day(number, march(2)) }
    kin.leave_without_team(1)
    wait_until(2, 14, 1)
    expect kin.teams() == ["", "ann bo"] and kin.day_of(1) == march(2)

    wait_until(3, 17)
    kin.unmark(1, [kin.cy])
    wait_until(4, 13, 59)
    expect kin.teams() == ["", "ann bo"]
    wait_until(4, 14, 1)
    expect kin.teams() == ["al cy", "ann bo"]
  })
}

// Riddle `number` is held from that day on, although it could have a team by the time this returns.
fn hold(kin: Family, number: Int, day: Int) {
  kin.give_day(number, march(day))
  kin.leave_without_team(number)
  wait_until(day, 14, 1)
  kin.unmark(number, [kin.bo, kin.cy])
}

test "a held riddle isn't tried again once its day is changed or cleared" {
  play(() => {
    kin = gather_in_new_york(1)
    hold(kin, 1, 2)
    is_changed = each(true, false)
    if is_changed {
      kin.give_day(1, march(5))
    } else {
      kin.organizer.send(Server.schedule.clear_all())
    }

    wait_until(5, 13, 59)
    expect kin.teams() == [""]
    wait_until(5, 14, 1)
    expect kin.teams() == [if is_changed { "ann bo" } else { "" }]
  })
}

test "a held riddle goes ahead of one with a later day, whatever their numbers" {
  play(() => {
    kin = gather_in_new_york(2)
    kin.give_day(1, march(3))
    hold(kin, 2, 2)
    wait_until(3, 14, 1)
    expect kin.teams() == ["al cy", "ann bo"]
  })
}

test "a server that was off catches up by day, and a deal that's taken back isn't made again" {
  play(() => {
    kin = gather_in_new_york(2)
    kin.give_day(2, march(2))
    kin.give_day(1, march(3))
    kill()
    wait_until(5, 9)
    start([])
    wait(5s)
    expect kin.teams() == ["al cy", "ann bo"]

    kin.organizer.send(Server.helping.take_back(1))
    kill()
    start([])
    wait_until(12, 15)
    expect kin.teams() == ["", "ann bo"] and kin.day_of(1) is none
  })
}

test "a hundred riddles that have one day are dealt within its minute, as they would be by hand" {
  set_time_limit(3m)
  var teams = List<List<Text>>()
  for is_by_hand in [true, false] {
    play(() => {
      kin = gather_in_new_york(100)
      for number in 1..=100 {
        if is_by_hand { kin.deal_by_hand(number) } else { kin.give_day(number, march(2)) }
      }

      wait_until(2, 14, 1)
      teams.push(kin.teams())
    })
  }

  expect teams[0] == teams[1]
}

test "changing the zone moves a deal, and changing the birthday doesn't" {
  play(() => {
    kin = gather_in_new_york(1)
    kin.give_day(1, march(2))
    (zone, utc_hour) =
      each(("Europe/Rome", 8), ("America/New_York", 14), ("America/Los_Angeles", 17))
    set_zone(kin.organizer, zone, birthday: april(20))
    wait_until(2, utc_hour - 1, 59)
    expect kin.teams() == [""]
    wait_until(2, utc_hour, 1)
    expect kin.teams() == ["ann bo"]
  })
}

test "a riddle whose 9:00 has passed in the new zone is dealt at once" {
  play(() => {
    kin = gather_in_new_york(1)
    kin.give_day(1, march(1))
    set_zone(kin.organizer, "Europe/Rome")
    wait(1m)
    expect kin.teams() == ["ann bo"]
  })
}

test "a held riddle is tried at the new zone's next 9:00" {
  play(() => {
    kin = gather_in_new_york(1)
    hold(kin, 1, 2)
    (zone, day, utc_hour) = each(("America/Los_Angeles", 2, 17), ("Europe/Rome", 3, 8))
    set_zone(kin.organizer, zone)
    wait_until(day, utc_hour - 1, 59)
    expect kin.teams() == [""]
    wait_until(day, utc_hour, 1)
    expect kin.teams() == ["ann bo"]
  })
}

// It's held at 9:00 on 3 March in Kiritimati, which is 8:00 on 2 March in Pago Pago.
test "a held riddle isn't tried in a new zone before its own day has come there" {
  play(() => {
    kin = gather_in_new_york(1)
    set_zone(kin.organizer, "Pacific/Kiritimati")
    kin.give_day(1, march(3))
    kin.leave_without_team(1)
    wait_until(2, 19, 1)
    kin.unmark(1, [kin.bo])
    set_zone(kin.organizer, "Pacific/Pago_Pago")
    wait_until(3, 19, 59)
    expect kin.teams() == [""]
    wait_until(3, 20, 1)
    expect kin.teams() == ["ann bo"]
  })
}

test "at the stroke of 9:00, a deal by hand, a clearing and the countdown don't tread on each other" {
  set_time_limit(3m)
  play(() => {
    simulate(only: [], () => {
      kin = gather_in_new_york(2)
      for number in [1, 2] { kin.give_day(number, march(1)) }
      plan = dealing.Plan { number: 1, member_ids: [kin.ann.id, kin.bo.id] }
      wait_until(1, 14)
      replies = tasks.map_index(2, i => {
        if i == 0 {
          return kin.organizer.post_call(Server.dealing.deal(Seen.of(plan)))
        }

        kin.organizer.post_call(Server.schedule.clear_day(2, Seen.of(some(march(1)))))
      })

      wait(1m)
      expect replies.all(reply => reply.status() < 500)
      expect kin.teams() == ["ann bo", if replies[1].status() < 300 { "" } else { "al cy" }]
    })
  })
}

test "if the disk is full at 9:00, the riddles are dealt in order once it isn't" {
  play(() => {
    kin = gather_in_new_york(2)
    for number in [1, 2] { kin.give_day(number, march(1)) }
    wait_until(1, 13, 59)
    scenarios.set_disk_fault(:full)
    wait(5m)
    scenarios.set_disk_fault(:ok)
    wait(2m)
    expect kin.teams() == ["ann bo", "al cy"]
  })
}

test "if the power is cut while a morning's riddles are being dealt, each is still dealt once" {
  delay = each(0ms, 10ms, 20ms, 50ms, 1s)
  play(() => {
    kin = gather_in_new_york(4)
    for number in 1..=4 { kin.give_day(number, march(1)) }
    wait_until(1, 14)
    wait(delay)
    scenarios.power_loss()
    start([])
    wait(1m)
    expect kin.teams() == ["ann bo", "al cy", "ann cy", "al bo"]
  })
}
