import server/scenarios { Checkpoint, checkpoint, last_as_reply, set_peer, wait }
import ./game { gather }
import ./main { play }
import ./helping

// How many mails Ann, Al, Bo and Cy have each been sent.
fn mail_counts(since: Checkpoint) -> List<Int> {
  wait(1m)
  mail_counts_of(["ann", "al", "bo", "cy"], since)
}

pub fn mail_counts_of(names: [Str], since: Checkpoint) -> List<Int> {
  names.map(name => Int(since.outgoing_calls("MAIL {name}@example.com").size))
}

test "whoever gets an envelope or a hint is mailed a link, and none of the riddle's words"
    with scenarios {
  play(() => {
    kin = gather()
    since = checkpoint()
    number = kin.deal_first()
    expect mail_counts(since) == [1, 0, 1, 0]
    expect last_as_reply(since.outgoing_calls("MAIL bo@example.com")).body
        .lines()
        .filter(line => not line.is_blank())
      == [
        "You've been dealt a clue to a family riddle. Open it, and meet your team:",
        "https://app.example/riddles/1",
      ]

    _ = kin.organizer.send(Server.helping.pass_on(number, kin.bo.id))
    expect mail_counts(since) == [1, 0, 1, 1]
    kin.organizer.send(Server.helping.hint(number, "Think of farms."))
    expect mail_counts(since) == [2, 0, 1, 2]
  })
}

test "mail that's held up is sent later, unless its envelope has been passed on" with scenarios {
  play(() => {
    kin = gather()
    set_peer("smtp", :down)
    _ = kin.organizer.send(Server.helping.pass_on(kin.deal_first(), kin.bo.id))
    wait(1m)
    since = checkpoint()
    set_peer("smtp", :ok)
    wait(15m)
    expect mail_counts(since) == [1, 0, 0, 1]
  })
}
