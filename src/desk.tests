import test_tabs { css, role }
import server/scenarios { wait }
import ./game { april, gather, gather_in_new_york, march, wait_until }
import ./main { play }
import ./people { Placement }

with scenarios

test "the list shows each riddle's stage and team, and how many are at each stage" with test_tabs {
  play(() => {
    kin = gather()
    (solved, in_play) = (kin.deal_first(), kin.write())
    kin.deal_to(in_play, [kin.al, kin.cy])
    for _ in 0..2 { _ = kin.write() }
    kin.ann.open(solved)
    _ = kin.ann.answer(solved, "goat")
    kin.cy.open(in_play)

    tab = kin.organizer.open_tab("/desk")
    expect tab.texts(css(".stats dt")) == ["Not dealt yet", "Being played", "Solved"]
    expect tab.texts(css(".stats dd")) == ["2", "1", "1"]
    expect tab.texts(css("tbody tr:nth-child(1) td"))[1..]
      == ["2", "Being played", "Played for 0 days", "al and cy", "1 envelope"]
    expect tab.texts(css("tbody tr:nth-child(4) td"))[1..] == ["1", "Solved", "", "ann and bo", ""]

    kin.al.open(in_play)
    tab.reload()
    expect tab.texts(css("tbody tr:nth-child(1) td")).last() == ""
  })
}

test "the list shows each riddle's day, or how many whole days it has been played, and sorts by that"
    with test_tabs {
  play(() => {
    kin = gather_in_new_york(8)
    wait_until(1, 10)
    kin.deal_by_hand(6)
    wait_until(10, 9)
    kin.deal_by_hand(2)
    for (number, day) in [(1, april(2)), (7, march(20)), (4, march(20)), (8, march(13))] {
      kin.give_day(number, day)
    }

    wait_until(12, 9, 59)
    tab = kin.organizer.open_tab("/desk")
    expect tab.texts(css("td:nth-child(2)")) == ["6", "2", "8", "4", "7", "1", "5", "3"]
    expect tab.texts(css("td:nth-child(4)")) == [
      "Played for 10 days", "Played for 2 days", "Mar 13, 2027", "Mar 20, 2027", "Mar 20, 2027",
      "Apr 2, 2027", "", "",
    ]

    wait(2m)
    expect tab.texts(css("td:nth-child(4)"))[0] == "Played for 11 days"
    tab.click("When")
    expect tab.texts(css("td:nth-child(2)")) == ["1", "4", "7", "8", "2", "6", "5", "3"]
  })
}

test "the list shows Held beside a held riddle's day, until it's given another" with test_tabs {
  play(() => {
    kin = gather_in_new_york(3)
    wait_until(1, 10)
    kin.deal_by_hand(1)
    for (number, day) in [(2, 2), (3, 9)] { kin.give_day(number, march(day)) }
    kin.leave_without_team(2)
    wait_until(2, 13, 59)
    tab = kin.organizer.open_tab("/desk")
    expect tab.texts(css("td:nth-child(4)")) == ["Played for 1 day", "Mar 2, 2027", "Mar 9, 2027"]

    wait_until(2, 14, 1)
    expect tab.texts(css("td:nth-child(4)"))
      == ["Played for 1 day", "Mar 2, 2027 Held", "Mar 9, 2027"]

    kin.give_day(2, march(5))
    wait(15s)
    expect tab.texts(css("td:nth-child(4)")) == ["Played for 1 day", "Mar 5, 2027", "Mar 9, 2027"]
  })
}

test "an organizer marks who knows a story, sees the team change, and deals it" with test_tabs {
  play(() => {
    kin = gather()
    _ = kin.deal_first()
    tab = kin.organizer.open_tab("/desk/{kin.write()}")
    expect tab.texts(css(".team strong")) == ["al", "cy"]
      and not tab.has_text(css("main"), "ahead of")

    tab.type("Who already knows this story?", "c")
    tab.click(role(:option, "cy (West, cy@example.com)"))
    expect tab.texts(css(".team strong")) == ["al", "bo"]
    expect tab.texts(css(".team small")) == ["No teams so far", "1 team so far"]

    tab.click("Deal this riddle")
    expect tab.is_visible("Being played") and kin.bo.room(2).team.size == 2
    expect tab.texts(css(".clues small")) == ["al's clue", "bo's clue"]
    expect tab.has_text(css(".clues li:last-child"), "It ate the veil.")
    expect tab.is_visible("Answer: A goat (or Pepito)") and tab.is_visible("The story, 1948")

    tab.visit("/family")
    expect tab.texts(css(".branch small")) == ["1 team", "1 team", "2 teams"]
  })
}

test "an organizer is told when someone is dealt in early, or there can't be a team"
    with test_tabs {
  play(() => {
    kin = gather()
    for_others = kin.write()
    kin.mark(for_others, [kin.ann, kin.al])
    kin.deal_to(for_others, [kin.bo, kin.cy])

    number = kin.write()
    tab = kin.organizer.open_tab("/desk/{number}")
    expect tab.texts(css(".team strong")) == ["ann", "bo"] and tab.has_text(css("main"), "ahead of")
    kin.leave_without_team(number)
    tab.reload()
    expect tab.has_text(css(".alert"), "from one branch") and not tab.is_visible("Deal this riddle")

    tab.click("Delete")
    tab.click("Delete riddle")
    expect tab.address() == "/desk" and tab.texts(css(".stats dd")) == ["0", "1", "0"]
  })
}

test "a riddle is dealt once, whatever the network does" with test_tabs {
  play(() => {
    kin = gather()
    tab = kin.organizer.open_tab("/desk/{kin.write()}")
    tab.set_network(each(:lost_request(1), :lost_reply(1), :repeat(5s)))
    tab.click("Deal this riddle")
    wait(45s)
    expect tab.is_visible("Being played") and not tab.has_text(css("body"), "already been dealt")
    expect kin.ann.client.send(Server.family.everyone()).sum(member => member.team_count) == 2
  })
}

test "a deal doesn't overtake a mark that was made before it" with test_tabs {
  play(() => {
    kin = gather()
    number = kin.write()
    tab = kin.organizer.open_tab("/desk/{number}")
    tab.set_network(:late_request(5s))
    for (typed, option) in [
      ("cy", "cy (West, cy@example.com)"),
      ("bo", "bo (South, bo@example.com)"),
    ] {
      tab.type("Who already knows this story?", typed)
      tab.click(role(:option, option))
    }

    tab.click("Deal this riddle")
    wait(45s)
    expect kin.bo.room(number) fails e and e.message == "You aren't on this riddle's team."
    expect tab.is_visible("Not dealt yet") and tab.has_text(css("main"), "from one branch")
  })
}

table Cousin | label: Str {
  al         | "al (North, al@example.com)"
  cy         | "cy (West, cy@example.com)"
}

type Toggles = List<Cousin> where it.size <= 4
type Trouble = slow_there | slow_back | offline

// Ann and Bo hold riddle 1. So Al and Cy are next in line, for its envelopes and for riddle 2.
test "marks count from when they're made, whatever is pressed next and however slow the network is" (
  toggles: Toggles,
  trouble: Trouble,
  passes_on: Bool,
) with test_tabs {
  set_time_limit(3m)
  number = if passes_on { 1 } else { 2 }
  play(() => {
    kin = gather()
    _ = (kin.deal_first(), kin.write())
    tab = kin.organizer.open_tab("/desk/{number}")
    match trouble {
      :slow_there => tab.set_network(:late_request(5s), optional: true)
      :slow_back => tab.set_network(:late_reply(5s), optional: true)
      :offline => tab.set_network(:offline, optional: true)
    }

    var marked = Set<Text>()
    for cousin in toggles {
      if marked.swap_remove(cousin.name) {
        tab.click("Remove: {cousin.label}")
      } else {
        marked.add(cousin.name)
        tab.type("Who already knows this story?", cousin.name)
        tab.click(role(:option, cousin.label))
      }
    }

    if passes_on {
      tab.click("Pass on ann's envelope")
      tab.click("Pass it on")
    } else {
      tab.click("Deal this riddle")
    }

    tab.set_network(:ok)
    wait(45s)
    overview = kin.organizer.send(Server.desk.overview(number))
    expect Set.of(overview.knowers.map(knower => knower.name)) == marked
    if overview.outlook is :dealt(progress) {
      expect not progress.team.any(member => marked.has(member.tag.name))
    }
  })
}

test "an organizer can tell a father from his son when marking who knows a story" with test_tabs {
  play(() => {
    kin = gather(["John", "John", "bo", "cy"])
    number = kin.write()
    tab = kin.organizer.open_tab("/desk/{number}")
    tab.type("Who already knows this story?", "john")
    offered = tab.texts(css("[role=option]"))
    expect offered.size == 2 and offered[0] != offered[1]

    tab.click(role(:option, "John (North, al@example.com)"))
    expect kin.organizer.send(Server.desk.overview(number)).knowers.map(it => it.id) == [kin.al.id]
  })
}

// People choose their own names, so a name may read like anyone else's name or label.
table Alias | text: Str {
  john      | "John"
  padded    | " John "
  cyrillic  | "J\u{43e}hn"
  labeled   | "John (North)"
}

type Position = Int where 0 <= it < 4

test "whatever relatives call themselves, the one who is picked by address is marked" (
  aliases: [Alias; 4],
  at: Position,
) with test_tabs {
  set_time_limit(3m)
  play(() => {
    kin = gather(aliases.map(alias => alias.text))
    players = [kin.ann, kin.al, kin.bo, kin.cy]
    kin.place(kin.cy, Placement { branch_id: none })
    address = "{["ann", "al", "bo", "cy"][at]}@example.com"

    number = kin.write()
    tab = kin.organizer.open_tab("/desk/{number}")
    tab.type("Who already knows this story?", "hn")
    offered = tab.texts(css("[role=option]")).filter(label => label.contains(address))
    expect offered.size == 1
    tab.click(role(:option, offered[0]))
    expect kin.organizer.send(Server.desk.overview(number)).knowers.map(it => it.id)
      == [players[at].id]
    expect tab.has_text(css(".chip"), address)
  })
}
