import server/scenarios { checkpoint, set_peer, wait }
import ./game { gather, gather_in_new_york, last_mail_to, mailed, march, wait_until }
import ./main { play }
import ./helping
import ./people { invited }
import ./riddles { rewrite_as }

test "whoever gets an envelope or a hint is mailed a link, and none of the riddle's words"
    with scenarios {
  play(() => {
    kin = gather()
    since = checkpoint()
    number = kin.deal_first()
    wait(1m)
    expect mailed(since) == ["ann", "bo"]
    expect last_mail_to("bo", since) == [
      "You've been dealt a clue to a family riddle. Open it, and meet your team:",
      "https://app.example/riddles/1",
    ]

    _ = kin.organizer.send(Server.helping.pass_on(number, kin.bo.id))
    wait(1m)
    expect mailed(since) == ["ann", "bo", "cy"]
    kin.organizer.send(Server.helping.hint(number, "Think of farms."))
    wait(1m)
    expect mailed(since) == ["ann", "ann", "bo", "cy", "cy"]
  })
}

test "mail that's held up is sent later, unless its envelope has been passed on" with scenarios {
  play(() => {
    kin = gather()
    set_peer("smtp", :down)
    _ = kin.organizer.send(Server.helping.pass_on(kin.deal_first(), kin.bo.id))
    wait(1m)
    since = checkpoint()
    set_peer("smtp", :ok)
    wait(16m)
    expect mailed(since) == ["ann", "cy"]
  })
}

test "each organizer is mailed once about a held riddle, until it's held on a new day"
    with scenarios {
  play(() => {
    kin = gather_in_new_york(2)
    names = ["admin", "olga", "demoted", "removed", "al"]
    ids = names[1..4].map(name => invited(name, :organizer).1)
    kin.organizer.send(Server.people.set_role(ids[1], :relative))
    kin.organizer.send(Server.people.set_removed(ids[2], true))
    for number in [1, 2] { kin.give_day(number, march(2)) }
    kin.leave_without_team(1)

    since = checkpoint()
    wait_until(2, 14, 1)
    expect mailed(since, among: names) == ["admin", "olga"]
    expect last_mail_to("olga", since) == [
      "Riddle 1 is held, since it can't have a team. It's tried again at 9:00 each day. See why:",
      "https://app.example/desk/1",
    ]

    wait_until(3, 17)
    expect mailed(since, among: names) == ["admin", "olga"]
    kin.give_day(1, march(4))
    wait_until(4, 14, 1)
    expect mailed(since, among: names) == ["admin", "admin", "olga", "olga"]
  })
}

test "mail about a held riddle isn't sent late, to a former organizer or once its day is cleared"
    with scenarios {
  play(() => {
    kin = gather_in_new_york(2)
    olga_id = invited("olga", :organizer).1
    for number in [1, 2] {
      kin.give_day(number, march(1))
      kin.leave_without_team(number)
    }

    set_peer("smtp", :down)
    wait_until(1, 14, 1)
    kin.organizer.send(Server.people.set_role(olga_id, :relative))
    kin.give_day(2, march(5))
    since = checkpoint()
    set_peer("smtp", :ok)
    wait(15m)
    expect mailed(since, among: ["admin", "olga"]) == ["admin"]
  })
}

test "no kind of mail has any of a riddle's words, in its subject or its text" with scenarios {
  play(() => {
    (kin, since) = (gather_in_new_york(2), checkpoint())
    for number in [1, 2] {
      rewrite_as(kin.organizer, number, it => {
        (it.title, it.story, it.question) = ("zebra title", "zebra story", "zebra question")
        (it.clues[0].text, it.clues[1].text) = ("zebra one", "zebra two")
        (it.answer, it.other_answers) = ("zebra answer", ["zebra other"])
      })

      kin.give_day(number, march(1))
    }

    kin.leave_without_team(2)
    wait_until(1, 15)
    kin.organizer.send(Server.helping.hint(1, "zebra hint"))
    wait_until(5, 15)
    expect mailed(since) == ["ann", "ann", "ann", "bo", "bo", "bo", "admin"]
    expect since.places_reached("zebra") == []
  })
}
