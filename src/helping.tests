import tasks
import test_tabs { css }
import server/scenarios { becomes_true, checkpoint, wait }
import ./game { Family, Player, gather }
import ./main { play }
import ./people { Placement }
import ./family
import ./playing
import ./book
import ./desk

with scenarios

fn replace_holder(kin: Family, number: Int, holder: Player) -> Text {
  kin.organizer.send(Server.helping.pass_on(number, holder.id))
}

test "a sealed envelope goes to the next in line from another branch, and never comes back" {
  play(() => {
    kin = gather()
    number = kin.deal_first()
    kin.ann.open(number)
    expect replace_holder(kin, number, kin.ann) fails e
      and e.message.starts_with("They've opened their envelope")

    // Al has had no turn either, but is from Ann's branch.
    expect replace_holder(kin, number, kin.bo) == "cy"
    expect kin.bo.open(number) fails e and e.message == "You aren't on this riddle's team."
    kin.cy.open(number)
    expect kin.cy.room(number).clue == "It ate the veil."
    expect replace_holder(kin, number, kin.bo) fails e
      and e.message == "They're no longer on this team."

    // Bo's turn still counts, along with Ann's and Cy's.
    expect kin.ann.client.send(Server.family.everyone()).filter(it => it.team_count == 1).size == 3
  })
}

test "an envelope isn't passed to someone who knows the story, or has already had it" {
  play(() => {
    kin = gather()
    number = kin.deal_first()
    kin.mark(number, [kin.al])
    expect replace_holder(kin, number, kin.ann) == "cy"
    expect replace_holder(kin, number, kin.cy) fails e
      and e.message.starts_with("Nobody who would keep")
  })
}

test "a teammate whose branch has been cleared doesn't count as a second branch" {
  play(() => {
    kin = gather()
    number = kin.write(["One", "Two", "Three"])
    kin.deal_to(number, [kin.ann, kin.bo, kin.cy])
    kin.place(kin.bo, Placement { branch_id: none })

    // Only Al is free, and he's from Ann's branch.
    expect replace_holder(kin, number, kin.cy) fails e
      and e.message.starts_with("Nobody who would keep")
    expect replace_holder(kin, number, kin.bo) == "al"
  })
}

test "if an envelope is opened just as it's passed on or taken back, only one of those happens" {
  play(() => {
    undoes_deal = each(false, true)
    simulate(only: [], () => {
      kin = gather()
      number = kin.deal_first()
      replies = tasks.map_index(2, i => {
        if i == 0 {
          return kin.bo.client.post_call(Server.playing.open_envelope(number))
        }

        if undoes_deal {
          return kin.organizer.post_call(Server.helping.take_back(number))
        }

        kin.organizer.post_call(Server.helping.pass_on(number, kin.bo.id))
      })

      expect replies.count(reply => reply.status() < 300) == 1
      expect (replies[0].status() < 300) != (kin.bo.room(number) fails _)
    })
  })
}

test "a deal that's taken back leaves no turns or hints behind" {
  play(() => {
    kin = gather()
    number = kin.deal_first()
    kin.organizer.send(Server.helping.hint(number, "Think of farms."))
    expect kin.bo.room(number).hints == ["Think of farms."]
    kin.organizer.send(Server.helping.take_back(number))
    expect kin.organizer.send(Server.helping.hint(number, "Too late.")) fails e
      and e.message == "That riddle isn't with a team."

    kin.deal_to(number, [kin.ann, kin.bo])
    expect kin.bo.room(number).hints.is_empty()
  })
}

test "a hint that quotes one of its riddle's clues is refused, and nobody is mailed" {
  play(() => {
    kin = gather()
    (number, other) = (kin.deal_first(), kin.write(["It was white.", "It wore a bell."]))
    kin.deal_to(other, [kin.al, kin.cy])
    wait(1m)
    since = checkpoint()
    for text in ["Remember: it had a BEARD", "It  had, a beard!"] {
      expect kin.organizer.send(Server.helping.hint(number, text)) fails e
        and e.message.contains("clue 1, “It had a beard.”")
    }

    wait(1m)
    expect since.outgoing_calls("MAIL").is_empty()
    for text in ["Think of a beard", "It had a bearded look"] {
      kin.organizer.send(Server.helping.hint(number, text))
    }

    kin.organizer.send(Server.helping.hint(other, "It had a beard."))
    expect kin.bo.room(number).hints == ["Think of a beard", "It had a bearded look"]
    expect kin.cy.room(other).hints == ["It had a beard."]
    expect becomes_true(1m, () => since.outgoing_calls("MAIL").size == 6)
  })
}

test "an organizer can accept a near miss, but only for the riddle that it was given to" {
  play(() => {
    kin = gather()
    (number, other) = (kin.deal_first(), kin.write())
    kin.deal_to(other, [kin.al, kin.cy])
    kin.ann.open(number)
    expect kin.ann.answer(number, "a billy goat") == :wrong
    guess_id = kin.ann.room(number).wrong_answers[0].id
    expect kin.ann.client.send(Server.helping.accept(number, guess_id)) fails e
      and e.kind is :forbidden
    expect kin.organizer.send(Server.helping.accept(other, guess_id)) fails e
      and e.kind is :not_found

    kin.organizer.send(Server.helping.accept(number, guess_id))
    expect kin.cy.client.send(Server.book.contents()).map(chapter => chapter.number) == [number]
    expect replace_holder(kin, number, kin.bo) fails e
      and e.message == "That riddle has already been solved."
  })
}

fn open_story_of(kin: Family, number: Int) { kin.organizer.send(Server.helping.open_story(number)) }

test "only an organizer opens a story, and only between its first opened envelope and its solving" {
  play(() => {
    kin = gather()
    number = kin.deal_first()
    expect open_story_of(kin, kin.write()) fails e and e.message == "That riddle isn't with a team."
    expect open_story_of(kin, number) fails e
      and e.message.starts_with("Nobody has opened an envelope yet.")
    kin.ann.open(number)
    expect kin.ann.client.send(Server.helping.open_story(number)) fails e and e.kind is :forbidden

    open_story_of(kin, number)
    expect open_story_of(kin, number) fails e
      and e.message == "That riddle has already been solved."
    expect kin.ann.answer(number, "goat") fails e
      and e.message == "The organizers have opened this story."

    // Ann and Bo have had their turns.
    kin.deal_to(kin.write(), [kin.al, kin.cy])
  })
}

test "if a team answers just as its story is opened, the book credits whichever went through" {
  play(() => {
    simulate(only: [], () => {
      kin = gather()
      number = kin.deal_first()
      kin.ann.open(number)
      replies = tasks.map_index(2, i => {
        if i == 0 {
          return kin.ann.client.post_call(Server.playing.answer(number, "goat"))
        }

        kin.organizer.post_call(Server.helping.open_story(number))
      })

      expect replies.count(reply => reply.status() < 300) == 1
      expect kin.cy.client.send(Server.book.story(number)).chapter.is_solved_by_team
        == (replies[0].status() < 300)
    })
  })
}

// ## Through the page

test "an organizer passes an envelope on, sends a hint, and accepts a near miss" with test_tabs {
  play(() => {
    kin = gather()
    number = kin.deal_first()
    kin.ann.open(number)
    _ = kin.ann.answer(number, "a billy goat")
    (desk, room) =
      (kin.organizer.open_tab("/desk/{number}"), kin.ann.client.open_tab("/riddles/{number}"))
    expect not desk.is_visible("Take this deal back")
      and not desk.is_visible("Pass on ann's envelope")

    desk.click("Pass on bo's envelope")
    desk.click("Pass it on")
    expect desk.is_visible("cy has the envelope now.")
      and desk.texts(css(".team strong")) == ["ann", "cy"]
    desk.type("A hint for the whole team", "Think of farms.")
    desk.click("Send hint")
    expect becomes_true(15s, () => room.has_text(css("main"), "Think of farms."))

    desk.click("Accept a billy goat")
    desk.click("Accept it")
    expect desk.is_visible("See it in the book") and not desk.is_visible("Send hint")
    expect becomes_true(15s, () => room.is_visible("Your team solved it!"))
  })
}

test "an organizer who takes a deal back is told if an envelope has just been opened"
    with test_tabs {
  play(() => {
    kin = gather()
    number = kin.deal_first()
    desk = kin.organizer.open_tab("/desk/{number}")
    desk.click("Take this deal back")
    desk.click("Take them back")
    desk.click("Deal this riddle")

    desk.click("Take this deal back")
    kin.bo.open(number)
    desk.click("Take them back")
    expect desk.has_text(css("body"), "Someone has opened their envelope")
      and desk.is_visible("Being played")
  })
}

test "an organizer opens the story of a team that opened its envelopes and went quiet"
    with test_tabs {
  play(() => {
    kin = gather()
    number = kin.deal_first()
    for member in [kin.ann, kin.bo] { member.open(number) }
    desk = kin.organizer.open_tab("/desk/{number}")
    desk.click("Open the story")
    expect desk.has_text(css("dialog"), "for good")
    expect kin.cy.client.send(Server.book.contents()).is_empty()

    desk.click("Open it")
    expect kin.cy.client.send(Server.book.story(number)).text == "Nobody had shut the gate."
  })
}

test "a story that the organizers opened counts as solved, but no screen credits its team"
    with test_tabs {
  play(() => {
    kin = gather()
    number = kin.deal_first()
    kin.ann.open(number)
    wait(48h)
    open_story_of(kin, number)

    reader = kin.cy.client.open_tab("/")
    expect reader.is_visible("1 of 1 memory opened") and reader.count(css(".candle.solved")) == 1
    for address in ["/book/{number}", "/book/all"] {
      reader.visit(address)
      expect reader.is_visible("Opened by the organizers on March 3, 2027.")
      expect reader.is_visible("Nobody had shut the gate.")
        and reader.is_visible("The answer: A goat")
      expect reader.has_text(css(".clues li:first-child"), "It had a beard.")
      expect reader.has_text(css(".clues li:last-child"), "It ate the veil.")
      expect not reader.screen().lower_ascii().contains("solved")
    }

    room = kin.bo.client.open_tab("/riddles/{number}")
    expect room.is_visible("The organizers have opened this story")
    expect not room.screen().lower_ascii().contains("solved")
  })
}

test "a team that answers while the organizer is being asked to confirm keeps the credit"
    with test_tabs {
  play(() => {
    kin = gather()
    number = kin.deal_first()
    kin.ann.open(number)
    desk = kin.organizer.open_tab("/desk/{number}")
    desk.click("Open the story")
    expect kin.ann.answer(number, "goat") == :right

    // If the page hears of that before the press, it withdraws the question.
    if each(true, false) {
      desk.click("Open it")
      expect desk.has_text(css("body"), "That riddle has already been solved.")
    } else {
      wait(15s)
      expect desk.has_text(css("body"), "This page changed before you could answer")
    }

    desk.click("See it in the book")
    expect desk.is_visible("Solved by ann and bo on March 1, 2027.")
  })
}

// How far a member got before they stopped for good.
type Effort = nothing | opened | answered_wrongly
data Quitter { effort: Effort, is_removed: Bool }

test "however a team goes quiet, an organizer alone can get its riddle back or into the book" (
  quitters: [Quitter; 3],
) with test_tabs {
  set_time_limit(3m)
  play(() => {
    kin = gather()
    (number, team) = (kin.write(["One", "Two", "Three"]), [kin.ann, kin.bo, kin.cy])
    kin.deal_to(number, team)
    for i, quitter in quitters {
      if quitter.effort != :nothing { team[i].open(number) }
      if quitter.effort == :answered_wrongly { _ = team[i].answer(number, "cat") }
      if quitter.is_removed {
        kin.organizer.send(Server.people.set_removed(team[i].id, true))
      }
    }

    desk = kin.organizer.open_tab("/desk/{number}")
    ways_out = [("Take this deal back", "Take them back"), ("Open the story", "Open it")]
    for (button, confirmation) in ways_out {
      if not desk.is_visible(button) { continue }
      desk.click(button)
      desk.click(confirmation)
    }

    is_untouched = quitters.all(quitter => quitter.effort == :nothing)
    expect kin.organizer.send(Server.desk.stage(number))
      == if is_untouched { :draft } else { :solved }
  })
}

test "an organizer is told which clue a hint or a question quotes, and keeps what they typed"
    with test_tabs {
  play(() => {
    kin = gather()
    number = kin.deal_first()
    (address, field, button) = each(
      ("/desk/{number}", "A hint for the whole team", "Send hint"),
      ("/desk/{number}/edit", "Question", "Save riddle"),
    )

    desk = kin.organizer.open_tab(address)
    desk.type(field, "Well, it ate the veil")
    desk.click(button)
    expect desk.is_visible(
      "That quotes clue 2, “It ate the veil.”, which only one of the team may see."
    )
    expect desk.value(field) == "Well, it ate the veil"
      and desk.attribute(field, "aria-invalid") == "true"

    desk.type(field, "Well, it ate")
    desk.click(button)
    expect kin.bo.client.open_tab("/riddles/{number}").has_text(css("main"), "Well, it ate")
  })
}
