import server/scenarios { Checkpoint, checkpoint, last_as_reply, set_peer, wait }
import ./game { gather, gather_in_new_york, march, wait_until }
import ./main { play }
import ./helping
import ./people { invited }
import ./riddles { rewrite_as }

// How many mails Ann, Al, Bo and Cy have each been sent.
fn mail_counts(since: Checkpoint) -> List<Int> {
  wait(1m)
  mail_counts_of(["ann", "al", "bo", "cy"], since)
}

pub fn mail_counts_of(names: [Str], since: Checkpoint) -> List<Int> {
  names.map(name => Int(since.outgoing_calls("MAIL {name}@example.com").size))
}

test "whoever gets an envelope or a hint is mailed a link, and none of the riddle's words"
    with scenarios {
  play(() => {
    kin = gather()
    since = checkpoint()
    number = kin.deal_first()
    expect mail_counts(since) == [1, 0, 1, 0]
    expect last_as_reply(since.outgoing_calls("MAIL bo@example.com")).body
        .lines()
        .filter(line => not line.is_blank())
      == [
        "You've been dealt a clue to a family riddle. Open it, and meet your team:",
        "https://app.example/riddles/1",
      ]

    _ = kin.organizer.send(Server.helping.pass_on(number, kin.bo.id))
    expect mail_counts(since) == [1, 0, 1, 1]
    kin.organizer.send(Server.helping.hint(number, "Think of farms."))
    expect mail_counts(since) == [2, 0, 1, 2]
  })
}

test "mail that's held up is sent later, unless its envelope has been passed on" with scenarios {
  play(() => {
    kin = gather()
    set_peer("smtp", :down)
    _ = kin.organizer.send(Server.helping.pass_on(kin.deal_first(), kin.bo.id))
    wait(1m)
    since = checkpoint()
    set_peer("smtp", :ok)
    wait(15m)
    expect mail_counts(since) == [1, 0, 0, 1]
  })
}

pub fn last_mail_to(name: Str, since: Checkpoint) -> List<Text> {
  mail = last_as_reply(since.outgoing_calls("MAIL {name}@example.com"))
  mail.body.lines().filter(line => not line.is_blank()).map(line => Text(line))
}

test "each organizer is mailed once about a held riddle, until it's held on a new day"
    with scenarios {
  play(() => {
    kin = gather_in_new_york(2)
    names = ["admin", "olga", "demoted", "removed", "al"]
    ids = names[1..4].map(name => invited(name, :organizer).1)
    kin.organizer.send(Server.people.set_role(ids[1], :relative))
    kin.organizer.send(Server.people.set_removed(ids[2], true))
    for number in [1, 2] { kin.give_day(number, march(2)) }
    kin.mark(1, [kin.bo, kin.cy])

    since = checkpoint()
    wait_until(2, 14, 1)
    expect mail_counts_of(names, since) == [1, 1, 0, 0, 0]
    expect last_mail_to("olga", since) == [
      "Riddle 1 is held, since it can't have a team. It's tried again at 9:00 each day. See why:",
      "https://app.example/desk/1",
    ]

    wait_until(3, 17)
    expect mail_counts_of(names, since) == [1, 1, 0, 0, 0]
    kin.give_day(1, march(4))
    wait_until(4, 14, 1)
    expect mail_counts_of(names, since) == [2, 2, 0, 0, 0]
  })
}

test "mail about a held riddle isn't sent late, to a former organizer or once its day is cleared"
    with scenarios {
  play(() => {
    kin = gather_in_new_york(2)
    olga_id = invited("olga", :organizer).1
    for number in [1, 2] {
      kin.give_day(number, march(1))
      kin.mark(number, [kin.bo, kin.cy])
    }

    set_peer("smtp", :down)
    wait_until(1, 14, 1)
    kin.organizer.send(Server.people.set_role(olga_id, :relative))
    kin.give_day(2, march(5))
    since = checkpoint()
    set_peer("smtp", :ok)
    wait(15m)
    expect mail_counts_of(["admin", "olga"], since) == [1, 0]
  })
}

test "no kind of mail has any of a riddle's words, in its subject or its text" with scenarios {
  play(() => {
    (kin, since) = (gather_in_new_york(2), checkpoint())
    for number in [1, 2] {
      rewrite_as(kin.organizer, number, it => {
        (it.title, it.story, it.question) = ("zebra title", "zebra story", "zebra question")
        (it.clues[0].text, it.clues[1].text) = ("zebra one", "zebra two")
        (it.answer, it.other_answers) = ("zebra answer", ["zebra other"])
      })

      kin.give_day(number, march(1))
    }

    kin.mark(2, [kin.bo, kin.cy])
    wait_until(1, 15)
    kin.organizer.send(Server.helping.hint(1, "zebra hint"))
    wait_until(5, 15)
    expect mail_counts_of(["ann", "bo", "admin"], since) == [3, 3, 1]
    expect since.places_reached("zebra") == []
  })
}
