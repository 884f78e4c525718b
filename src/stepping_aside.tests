// "I already know this story", which is `playing.step_aside`.
import tasks
import test_tabs { css }
import server/scenarios { becomes_true, checkpoint, kill, start, wait }
import ./branches
import ./desk
import ./family
import ./game { Family, gather_in_new_york, last_mail_to, mailed, wait_until }
import ./helping
import ./main { play }
import ./needs
import ./people { invited }
import ./playing

with scenarios

// Riddle 1 is dealt to Ann and Bo at 10:00 UTC on 1 March, and riddle 2 isn't dealt.
fn dealt_at_ten() -> Family {
  kin = gather_in_new_york(2)
  wait_until(1, 10)
  kin.deal_by_hand(1)
  wait(1m)
  expect kin.teams() == ["ann bo", ""]
  kin
}

// Who is marked as knowing each riddle.
fn knowers(kin: Family) -> List<Text> {
  [1, 2].map(number => {
    kin.organizer.send(Server.desk.overview(number)).knowers.map(tag => Text(tag.name)).join(" ")
  })
}

// Those of Ann, Al, Bo and Cy.
fn turn_counts(kin: Family) -> List<Int> {
  everyone = kin.organizer.send(Server.family.everyone())
  [kin.ann, kin.al, kin.bo, kin.cy].filter_map(player => {
    everyone.first_where(member => member.tag.id == player.id)?.team_count
  })
}

test "a member is marked and keeps their turn, and only the new holder of their clue is mailed" {
  play(() => {
    (kin, since) = (dealt_at_ten(), checkpoint())
    expect kin.bo.step_aside(1) == "cy"
    expect kin.teams() == ["ann cy", ""] and knowers(kin) == ["bo", ""]
    expect turn_counts(kin) == [1, 0, 1, 1]
    expect kin.bo.room(1) fails e and e.kind is :forbidden

    wait(1m)
    expect mailed(since) == ["cy"]
    expect last_mail_to("cy", since) == [
      "You've been dealt a clue to a family riddle. Open it, and meet your team:",
      "https://app.example/riddles/1",
    ]

    expect kin.cy.room(1).clue is none
    kin.cy.open(1)
    expect kin.cy.room(1).clue == "It ate the veil."
  })
}

test "the rest of the team keep their clues and tries, and the hints and wrong answers stay" {
  play(() => {
    kin = dealt_at_ten()
    kin.ann.open(1)
    expect kin.ann.answer(1, "cat") == :wrong
    kin.organizer.send(Server.helping.hint(1, "Think of farms."))
    _ = kin.bo.step_aside(1)

    (anns, cys) = (kin.ann.room(1), kin.cy.room(1))
    expect anns.clue == "It had a beard." and anns.tries_left == 2
    expect anns.team.map(member => member.tag.name) == ["ann", "cy"]
    expect cys.hints == ["Think of farms."] and cys.wrong_answers.map(it => it.text) == ["cat"]
    expect cys.tries_left == 3
  })
}

test "the envelope goes to whoever has been on the fewest teams" {
  play(() => {
    kin = dealt_at_ten()
    kin.deal_by_hand(2)
    _ = invited("ed", branch_id: kin.organizer.send(Server.branches.add("East")))
    expect kin.bo.step_aside(1) == "ed"
    expect kin.teams() == ["ann ed", "al cy"]
  })
}

test "a member whose envelope nobody can take keeps it, and isn't marked" {
  play(() => {
    kin = dealt_at_ten()
    _ = kin.bo.step_aside(1)
    expect kin.cy.step_aside(1) fails e and e.message.contains("a team needs two branches")
    expect kin.teams() == ["ann cy", ""] and knowers(kin) == ["bo", ""]
  })
}

test "a member who has opened their envelope keeps it, since its clue would have a second reader" {
  play(() => {
    kin = dealt_at_ten()
    kin.bo.open(1)
    expect kin.bo.step_aside(1) fails e and e.message.starts_with("You've opened your envelope")
    expect kin.teams() == ["ann bo", ""] and knowers(kin) == ["", ""]
  })
}

test "the mark of a member who stepped aside outlasts a deal that's taken back" {
  play(() => {
    kin = dealt_at_ten()
    _ = kin.bo.step_aside(1)
    kin.organizer.send(Server.helping.take_back(1))
    expect knowers(kin) == ["bo", ""]
    kin.deal_by_hand(1)
    expect kin.teams() == ["ann cy", ""]
  })
}

test "an organizer can take the mark off, but the member gets no other envelope in that deal" {
  play(() => {
    kin = dealt_at_ten()
    _ = kin.bo.step_aside(1)
    kin.unmark(1, [kin.bo])
    expect knowers(kin) == ["", ""] and turn_counts(kin) == [1, 0, 1, 1]
    expect kin.cy.step_aside(1) fails e and e.message.starts_with("Nobody can take your envelope")
  })
}

test "a request that arrives twice moves the envelope once, and only its 72 hours start anew" {
  play(() => {
    kin = dealt_at_ten()
    wait_until(3, 10)
    same_call = kin.bo.client.with_header("idempotency-key", "one-press")
    for _ in 0..2 { expect same_call.send(Server.playing.step_aside(1)) == "cy" }
    expect kin.bo.step_aside(1) fails e and e.kind is :forbidden
    expect kin.teams() == ["ann cy", ""] and knowers(kin) == ["bo", ""]

    wait(1m)
    since = checkpoint()
    wait_until(6, 9, 59)
    expect mailed(since) == ["ann"]  // Ann's reminder, on the 4th
    wait_until(6, 10, 1)
    expect mailed(since) == ["ann", "cy"]

    wait_until(8, 9, 59)
    expect kin.organizer.send(Server.needs.stalled()).is_empty()
    wait_until(8, 10, 1)
    expect kin.organizer.send(Server.needs.stalled()).map(riddle => riddle.number) == [1]
  })
}

test "nobody steps aside who isn't on the team, or once the riddle is solved" {
  play(() => {
    kin = dealt_at_ten()
    for (client, number) in [
      (kin.al.client, 1),
      (kin.organizer, 1),
      (kin.bo.client, 2),
      (kin.bo.client, 9),
    ] {
      expect client.send(Server.playing.step_aside(number)) fails e
        and e.message.starts_with("You aren't on this riddle's team, so")
    }

    if each(true, false) {
      kin.ann.solve(1)
      expect kin.bo.step_aside(1) fails e
        and e.message
          == "Your team has already solved this one. You can read its story in the book."
    } else {
      kin.ann.open(1)
      kin.organizer.send(Server.helping.open_story(1))
      expect kin.bo.step_aside(1) fails e
        and e.message == "The organizers have opened this story. You can read it in the book."
    }

    expect kin.teams() == ["ann bo", ""] and knowers(kin) == ["", ""]
  })
}

type Rival = presses_again | opens | is_passed_on

test "if a member presses just as their envelope is opened or passed on, only one of those happens" {
  set_time_limit(3m)
  play(() => {
    rival = each(Rival.all)
    simulate(only: [], () => {
      kin = dealt_at_ten()
      replies = tasks.map_index(2, i => {
        if i == 0 or rival == :presses_again {
          return kin.bo.client.post_call(Server.playing.step_aside(1))
        }

        if rival == :opens {
          return kin.bo.client.post_call(Server.playing.open_envelope(1))
        }

        kin.organizer.post_call(Server.helping.pass_on(1, kin.bo.id))
      })

      expect replies.count(reply => reply.status() < 300) == 1
        and replies.all(reply => reply.status() < 500)
      is_marked = replies[0].status() < 300 or rival == :presses_again
      expect knowers(kin)[0] == if is_marked { "bo" } else { "" }
      expect kin.teams()[0] == if is_marked or rival == :is_passed_on { "ann cy" } else { "ann bo" }
    })
  })
}

test "if two members press at once and only one relative is free, only one is marked" {
  set_time_limit(3m)
  play(() => {
    simulate(only: [], () => {
      kin = dealt_at_ten()
      kin.mark(1, [kin.al, kin.cy])
      _ = invited("ed", branch_id: kin.organizer.send(Server.branches.add("East")))
      team = [kin.ann, kin.bo]
      replies = tasks.map_index(2, i => team[i].client.post_call(Server.playing.step_aside(1)))
      expect replies.count(reply => reply.contains("Nobody can take your envelope")) == 1
      expect (kin.teams()[0], knowers(kin)[0])
        == if replies[0].status() < 300 { ("ed bo", "al cy ann") } else { ("ann ed", "al cy bo") }
    })
  })
}

test "a press does both or neither, even if the server crashes or its disk fails" {
  set_time_limit(3m)
  play(() => {
    kin = dealt_at_ten()
    same_call = kin.bo.client.with_header("idempotency-key", "one-press")
    _ = simulate(() => same_call.post_call(Server.playing.step_aside(1)))
    expect (kin.teams()[0], knowers(kin)[0]) is ("ann bo", "") | ("ann cy", "bo")
    expect same_call.send(Server.playing.step_aside(1)) == "cy"

    kill()
    start([])
    expect kin.teams() == ["ann cy", ""] and knowers(kin) == ["bo", ""]
  })
}

// ## Through the page

const button = "I already know this story"
const thanks = "Thank you for saying so. cy has your envelope now."

test "a member cancels, and then confirms, and is thanked on their first screen" with test_tabs {
  play(() => {
    kin = dealt_at_ten()
    (bo, ann) = (kin.bo.client.open_tab("/"), kin.ann.client.open_tab("/riddles/1"))
    bo.click("Go to riddle 1")
    bo.click(button)
    bo.click("Cancel")
    expect bo.address() == "/riddles/1" and kin.teams()[0] == "ann bo" and knowers(kin)[0] == ""

    bo.click(button)
    bo.click("Give it up")
    expect bo.address() == "/" and bo.is_visible(thanks) and bo.count(css(".own-riddle")) == 0
    wait(15s)
    expect ann.texts(css(".team strong")) == ["ann (you)", "cy"]

    desk = kin.organizer.open_tab("/desk/1")
    expect desk.has_text(css(".chip"), "bo (South, bo@example.com)")
    desk.click("Remove: bo (South, bo@example.com)")
    expect knowers(kin)[0] == ""
  })
}

test "a member who steps aside is thanked, whatever the network does" with test_tabs {
  play(() => {
    kin = dealt_at_ten()
    tab = kin.bo.client.open_tab("/riddles/1")
    tab.click(button)
    tab.set_network(
      each(:lost_request(1), :lost_reply(1), :lost_reply(3), :late_reply(5s), :repeat(5s))
    )
    tab.click("Give it up")
    expect becomes_true(45s, () => tab.is_visible(thanks))
    wait(45s)
    expect tab.address() == "/" and kin.teams()[0] == "ann cy" and knowers(kin)[0] == "bo"
  })
}

test "a member who steps aside isn't shown a refusal while their first screen is loading"
    with test_tabs {
  play(() => {
    kin = dealt_at_ten()
    tab = kin.bo.client.open_tab("/riddles/1")
    tab.click(button)
    tab.set_network(:late_reply(1s), only: "/_calls/board/today")
    tab.click("Give it up")
    expect not tab.screen().contains("You aren't on")
    wait(2s)
    expect tab.is_visible(thanks) and tab.address() == "/"
  })
}

type Obstacle = nobody_is_free | solved | opened_elsewhere | taken_back

test "a member whose press can't go through is told why, and what to do instead" with test_tabs {
  play(() => {
    kin = dealt_at_ten()
    tab = kin.bo.client.open_tab("/riddles/1")
    tab.click(button)
    (why, instead) = match each(Obstacle.all) {
      :nobody_is_free => {
        kin.mark(1, [kin.cy])
        ("a team needs two branches", "Leave it sealed and tell an organizer")
      }
      :solved => {
        kin.ann.solve(1)
        ("Your team has already solved this one.", "You can read its story in the book.")
      }
      :opened_elsewhere => {
        kin.bo.open(1)
        ("You've opened your envelope", "let them find the answer")
      }
      :taken_back => {
        kin.organizer.send(Server.helping.take_back(1))
        ("you have no envelope to give up", "you can tell an organizer")
      }
    }

    tab.click("Give it up")
    wait(30s)
    expect tab.has_text(css("body"), why) and tab.has_text(css("body"), instead)
    expect tab.address() == "/riddles/1" and not knowers(kin)[0].contains("bo")
  })
}

test "if the riddle is solved while a member is asked to confirm, the question goes and they see why"
    with test_tabs {
  play(() => {
    kin = dealt_at_ten()
    tab = kin.bo.client.open_tab("/riddles/1")
    tab.click(button)
    kin.ann.solve(1)
    wait(15s)
    expect tab.is_visible("Your team solved it!") and tab.is_visible("Read the story")
    expect not tab.is_visible("Give it up") and not tab.is_visible(button)
  })
}

test "a member whose envelope is open is told at once that they can't step aside" with test_tabs {
  play(() => {
    kin = dealt_at_ten()
    tab = kin.bo.client.open_tab("/riddles/1")
    tab.click("Open your envelope")
    tab.click(button)
    expect tab.has_text(css("body"), "You've opened your envelope, so it stays with you")
    expect tab.is_visible("It ate the veil.") and knowers(kin)[0] == ""
  })
}
