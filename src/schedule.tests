// The scenes of the schedule start on 1 March 2027, just after 09:00 UTC, which is 4:00 in New
// York. The clocks there go forward on 14 March.
import test_tabs { css }
import server/scenarios { TestClient, checkpoint, wait }
import ./account { signed_in }
import ./branches
import ./desk
import ./game { Player, gather }
import ./helping
import ./main { play }
import ./party { Party }
import ./people { invited }
import ./riddles { goat_riddle }
import ./dealing

with scenarios

// Ann and Cy are in North, and Bo and Di in South. The first riddle goes to Ann and Bo.
pub data Cousins { organizer: TestClient, ann: Player, bo: Player, cy: Player, di: Player }

pub fn gather_in_new_york(riddle_count: Int) -> Cousins {
  organizer = signed_in("admin")
  set_zone(organizer, "America/New_York")
  north = organizer.send(Server.branches.add("North"))
  south = organizer.send(Server.branches.add("South"))
  for _ in 0..riddle_count { _ = organizer.send(Server.riddles.write(goat_riddle())) }
  Cousins {
    organizer,
    ann: cousin("ann", north),
    bo: cousin("bo", south),
    cy: cousin("cy", north),
    di: cousin("di", south),
  }
}

fn cousin(name: Str, branch_id: Text) -> Player {
  (client, id) = invited(name, branch_id: branch_id)
  Player { client, id }
}

pub fn set_zone(organizer: TestClient, zone: Text, birthday: Date = april(10)) {
  party = Party { honoree: "Rosa", birthday, zone }
  _ = organizer.send(Server.party.set(Edit.of(organizer.send(Server.party.details()), some(party))))
}

pub fn march(day: Int) -> Date { Date.of(2027, 3, day) else panic("March has that day") }
pub fn april(day: Int) -> Date { Date.of(2027, 4, day) else panic("April has that day") }

// How long it is until a time in March, by UTC.
pub fn time_until(day: Int, hour: Int, minute: Int = 0) -> Duration {
  Duration.from_ms((march(day).start_of_day() + 1h * hour + 1m * minute).ms() - checkpoint().at)
}

pub fn wait_until(day: Int, hour: Int, minute: Int = 0) { wait(time_until(day, hour, minute)) }

pub fn Cousins.day_of(self, number: Int) -> Date? {
  @organizer.send(Server.desk.overview(number)).day
}

pub fn Cousins.give_day(self, number: Int, day: Date) {
  _ = @organizer.send(Server.schedule.set_day(number, Edit.of(@day_of(number), some(day))))
}

pub fn Cousins.deal_by_hand(self, number: Int) {
  :ready(proposal) =
    @organizer.send(Server.desk.overview(number)).outlook else panic("it has a team")
  @organizer.send(Server.dealing.deal(Seen.of(proposal.plan)))
}

pub fn Cousins.set_knows(self, number: Int, knower: Player, knows: Bool) {
  @organizer.send(Server.riddles.set_knows(number, knower.id, knows))
}

// Who holds each riddle, in order of number.
pub fn Cousins.teams(self) -> List<Text> {
  @organizer.send(Server.desk.list()).map(entry => entry.team.join(" "))
}

pub fn too_late(day: Str) -> Text {
  "It's already past 9:00 on {day} 2027, in the family's time zone."
}

test "a day is refused once its 9:00 has passed, and so is any day for a riddle that's dealt" {
  play(() => {
    kin = gather_in_new_york(2)
    expect kin.give_day(1, Date { year: 2027, month: 2, day: 28 }) fails e
      and e.message == too_late("28 February")
    wait_until(1, 13, 59)
    kin.give_day(1, march(1))
    expect kin.day_of(1) == march(1)

    wait_until(1, 14, 1)
    expect kin.give_day(2, march(1)) fails e and e.message == too_late("1 March")
    expect kin.give_day(1, march(each(1, 2))) fails e
      and e.message == "That riddle has already been dealt."
    expect kin.day_of(1) is none and kin.day_of(2) is none
  })
}

test "a relative can't give a day, or clear one or all" {
  play(() => {
    kin = gather_in_new_york(2)
    kin.give_day(1, march(5))
    ann = kin.ann.client
    replies = [
      ann.post_call(Server.schedule.set_day(2, Edit.of(none, some(march(5))))),
      ann.post_call(Server.schedule.clear_day(1, Seen.of(some(march(5))))),
      ann.post_call(Server.schedule.clear_all()),
    ]

    expect replies.all(reply => reply.status() == 403)
    expect kin.day_of(1) == march(5) and kin.day_of(2) is none
  })
}

test "a day goes with its riddle's deal, even one that's taken back, or with the riddle" {
  play(() => {
    kin = gather_in_new_york(2)
    for number in [1, 2] { kin.give_day(number, march(5)) }
    kin.deal_by_hand(1)
    kin.organizer.send(Server.helping.take_back(1))
    expect kin.day_of(1) is none and kin.day_of(2) == march(5)
    kin.organizer.send(Server.riddles.delete(2, Seen.of(goat_riddle())))
  })
}

test "a day isn't changed or cleared from a screen that's behind" {
  play(() => {
    kin = gather_in_new_york(1)
    kin.give_day(1, march(6))
    seen = some(march(5))
    expect kin.organizer.send(Server.schedule.set_day(1, Edit.of(seen, some(march(7))))) fails e
      and e.code == "changed_elsewhere"
    expect kin.organizer.send(Server.schedule.clear_day(1, Seen.of(seen))) fails e
      and e.code == "changed_elsewhere"
  })
}

test "once there's a zone, an organizer gives a riddle a day, changes it and clears it"
    with test_tabs {
  play(() => {
    kin = gather()
    tab = kin.organizer.open_tab("/desk/{kin.write()}")
    expect tab.has_text(css(".day"), "first save the family's time zone")
      and not tab.is_visible("Its day")

    set_zone(kin.organizer, "America/New_York")
    tab.reload()
    tab.type("Its day", "2027-02-28")
    tab.click("Save the day")
    expect tab.has_text(css(".day"), too_late("28 February"))
      and tab.is_visible("It has no day yet.")
    for (typed, shown) in [
      ("2027-03-13", "Saturday, March 13"), ("2027-03-02", "Tuesday, March 2"),
    ] {
      tab.type("Its day", typed)
      tab.click("Save the day")
      expect tab.is_visible("It's due at 9:00 on {shown}, 2027.")
    }

    tab.click("Clear the day")
    expect tab.is_visible("It has no day yet.") and tab.value("Its day") == ""
  })
}

test "all days are cleared, once that's confirmed" with test_tabs {
  play(() => {
    kin = gather_in_new_york(2)
    for number in [1, 2] { kin.give_day(number, march(5)) }
    tab = kin.organizer.open_tab("/desk")
    tab.click("Clear all days")
    tab.click("Cancel")
    expect kin.day_of(1) == march(5)
    tab.click("Clear all days")
    tab.click("Clear them")
    expect kin.day_of(1) is none and kin.day_of(2) is none and not tab.is_visible("Clear all days")
  })
}
