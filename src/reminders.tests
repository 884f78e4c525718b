import server/scenarios { checkpoint, kill, set_peer, start, wait }
import ./game { Family, gather_in_new_york, last_mail_to, mailed, march, wait_until }
import ./helping
import ./main { play }
import ./people

with scenarios

// Riddle 1 has 5 March, but is dealt by hand to Ann and Bo at 10:00 UTC on the 1st. Ann opens her
// envelope.
pub fn dealt_early(riddle_count: Int = 1) -> Family {
  kin = gather_in_new_york(riddle_count)
  kin.give_day(1, march(5))
  wait_until(1, 10)
  kin.deal_by_hand(1)
  kin.ann.open(1)
  wait(1m)
  kin
}

test "whoever has held a sealed envelope for 72 hours is reminded, and never again" {
  play(() => {
    (kin, since) = (dealt_early(), checkpoint())
    wait_until(4, 9, 59)
    expect mailed(since) == []
    wait_until(4, 10, 1)
    expect mailed(since) == ["bo"]
    expect last_mail_to("bo", since) == [
      "Your envelope is still sealed, and your team needs its clue. Open it here:",
      "https://app.example/riddles/1",
    ]

    kill()
    start([])
    wait_until(20, 10)
    expect mailed(since) == ["bo"] and kin.teams() == ["ann bo"]
  })
}

test "passing an envelope on starts its count anew" {
  play(() => {
    kin = dealt_early()
    wait_until(3, 10)
    expect kin.organizer.send(Server.helping.pass_on(1, kin.bo.id)) == "cy"
    wait(1m)
    since = checkpoint()
    wait_until(6, 9, 59)
    expect mailed(since) == []
    wait_until(6, 10, 1)
    expect mailed(since) == ["cy"]
  })
}

test "a scheduled deal's envelopes have reminders too, each by its own count" {
  play(() => {
    kin = gather_in_new_york(1)
    kin.give_day(1, march(1))
    wait_until(2, 10)
    _ = kin.organizer.send(Server.helping.pass_on(1, kin.bo.id))
    wait(1m)
    since = checkpoint()
    wait_until(4, 14, 1)
    expect mailed(since) == ["ann"]
    wait_until(5, 10, 1)
    expect mailed(since) == ["ann", "cy"]
  })
}

type Reason = opened | taken_back | solved | removed

test "no reminder goes, even from the queue, after an opening, a take-back, a solving or a removal" {
  (reason, is_queued) = (each(Reason.all), each(false, true))
  play(() => {
    kin = gather_in_new_york(1)
    kin.deal_by_hand(1)
    wait(1m)
    since = checkpoint()
    if is_queued { set_peer("smtp", :down) }
    wait(if is_queued { 73h } else { 71h })
    match reason {
      :opened => kin.bo.open(1)
      :taken_back => kin.organizer.send(Server.helping.take_back(1))
      :solved => kin.ann.solve(1)
      :removed => kin.organizer.send(Server.people.set_removed(kin.bo.id, true))
    }

    set_peer("smtp", :ok)
    wait(2h)
    expect mailed(since) == if reason is :opened | :removed { ["ann"] } else { [] }
  })
}

test "a reminder that's held up isn't sent for a new deal of the same riddle" {
  play(() => {
    kin = gather_in_new_york(1)
    kin.deal_by_hand(1)
    wait(1m)
    set_peer("smtp", :down)
    wait(72h)
    kin.organizer.send(Server.helping.take_back(1))
    kin.deal_by_hand(1)
    since = checkpoint()
    set_peer("smtp", :ok)
    wait(1h)
    expect mailed(since) == ["ann", "bo"]  // for the new envelopes
    wait(72h)
    expect mailed(since) == ["ann", "ann", "bo", "bo"]
  })
}
