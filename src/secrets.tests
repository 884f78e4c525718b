// Each test plays a scene twice, changing only a secret, and fails if any route then sends an
// outsider something different. That includes routes that are added later.
import calls { Edit, Seen }
import time
import server/scenarios { Reply, TestClient, anonymous }
import server/two_worlds
import ./account { Profile, joined }
import ./game { Family, april, gather, march, set_zone }
import ./main { play }
import ./photos { tiny_photo }
import ./riddle_rows { Manuscript }
import ./riddles { goat_riddle, rewrite_as }
import ./board
import ./book
import ./helping
import ./margins
import ./playing
import ./people
import ./schedule
import ./spreading { Slot, Span, Spread }

with scenarios

fn submit(kin: Family, written: Manuscript) -> Reply {
  kin.organizer.post_call(Server.riddles.write(written))
}

// The test can't make up these calls. A refusal that depended on whether the riddle is as the
// caller says would let them check a guess at it.
fn pose_as_organizer(kin: Family, outsiders: [TestClient], number: Int = 1) {
  spread = Spread {
    span: Span { first: april(1), last: april(2) },
    slots: [Slot { number: 3, day: april(1) }],
  }

  for outsider in outsiders {
    _ = outsider.post_call(Server.riddles.write(goat_riddle()))
    _ = outsider.post_call(Server.riddles.rewrite(number, Edit.of(goat_riddle(), goat_riddle())))
    _ = outsider.post_call(Server.riddles.delete(number, Seen.of(goat_riddle())))
    _ = outsider.post_call(Server.photos.add(number, tiny_photo()))
    _ = outsider.post_call(Server.helping.pass_on(number, kin.bo.id))
    _ = outsider.post_call(Server.helping.take_back(number))
    _ = outsider.post_call(Server.helping.hint(number, "Think of farms."))
    _ = outsider.post_call(Server.helping.accept(number, "goat"))
    _ = outsider.post_call(Server.helping.open_story(number))
    _ = outsider.post_call(Server.schedule.set_day(number, Edit.of(some(april(1)), some(april(2)))))
    _ = outsider.post_call(Server.schedule.clear_day(number, Seen.of(some(april(1)))))
    _ = outsider.post_call(Server.spreading.preview(spread.span))
    _ = outsider.post_call(Server.spreading.save(Seen.of(spread)))
  }
}

test "nobody can tell what a clue says but its holder, not even their teammate" {
  set_time_limit(5m)
  two_worlds.run(play, worlds => {
    kin = gather()
    outsiders = [kin.ann.client, kin.cy.client, joined("walt"), anonymous()]
    _ = worlds.secretly_either(
      owner: kin.organizer,
      outsiders: outsiders,
      () => submit(kin, goat_riddle(["It had a beard.", "It ate the veil."])),
      () => submit(kin, goat_riddle(["It had a beard.", "It wore a bell."])),
    )

    kin.deal_to(1, [kin.ann, kin.bo])
    for member in [kin.ann, kin.bo] { member.open(1) }
    _ = kin.ann.answer(1, "cat")
    _ = kin.ann.room(1)
    pose_as_organizer(kin, outsiders)
  })
}

test "someone whose envelope was passed on, or who gave it up, can't tell what was in it" {
  set_time_limit(5m)
  gives_it_up = each(false, true)
  two_worlds.run(play, worlds => {
    kin = gather()
    _ = worlds.secretly_either(
      owner: kin.organizer,
      outsiders: [kin.bo.client],
      () => submit(kin, goat_riddle(["It had a beard.", "It ate the veil."])),
      () => submit(kin, goat_riddle(["It had a beard.", "It wore a bell."])),
    )

    kin.deal_to(1, [kin.ann, kin.bo])
    _ = (kin.bo.room(1), kin.bo.client.send(Server.board.today()))
    _ = if gives_it_up {
      kin.bo.step_aside(1)
    } else {
      kin.organizer.send(Server.helping.pass_on(1, kin.bo.id))
    }

    kin.cy.open(1)
    pose_as_organizer(kin, [kin.bo.client])
  })
}

test "no relative can tell an unsolved riddle's title, year, story or answers" {
  set_time_limit(5m)
  two_worlds.run(
    play,
    worlds => {
      kin = gather()
      other = Manuscript {
        ..goat_riddle(),
        title: "Lace",
        year: none,
        story: "Hot.",
        answer: "Mule",
        other_answers: [],
      }

      _ = worlds.secretly_either(
        owner: kin.organizer,
        outsiders: [kin.ann.client, kin.cy.client],
        () => submit(kin, goat_riddle()),
        () => submit(kin, other),
      )

      kin.deal_to(1, [kin.ann, kin.bo])
      kin.ann.open(1)
      _ = kin.ann.room(1)
      pose_as_organizer(kin, [kin.ann.client, kin.cy.client])
    },
    except: ["POST /_calls/playing/answer"],
  )  // A right answer is meant to tell.
}

test "those who aren't on a team can't tell its answers, its hints or how to reach its members" {
  set_time_limit(5m)
  two_worlds.run(play, worlds => {
    kin = gather()
    number = kin.deal_first()
    kin.ann.open(number)
    _ = worlds.secretly(owner: kin.ann.client, outsiders: [kin.cy.client], () => {
      profile = kin.ann.client.send(Server.account.me()).profile
      _ = kin.ann.client.send(Server.account.set_profile(Edit.of(profile, Profile {
        ..profile,
        contact: "555 0100",
      })))

      kin.organizer.send(Server.helping.hint(number, "Think of farms."))
      kin.ann.client.post_call(Server.playing.answer(number, "cat"))
    })

    pose_as_organizer(kin, [kin.cy.client])
  })
}

test "a relative can't tell the email address of someone who is invited" {
  set_time_limit(5m)
  two_worlds.run(play, worlds => {
    kin = gather()
    _ = worlds.secretly_either(
      owner: kin.organizer,
      outsiders: [kin.bo.client, anonymous()],
      () => kin.organizer.post_call(Server.people.invite("Ivy", "ivy@example.com", none)),
      () => kin.organizer.post_call(Server.people.invite("Ivy", "ivo@example.com", none)),
    )

    pose_as_organizer(kin, [kin.bo.client, anonymous()])
  })
}

test "a relative can't tell which riddle has the next day, or what days the others have" {
  set_time_limit(5m)
  two_worlds.run(play, worlds => {
    kin = gather()
    set_zone(kin.organizer, "America/New_York")
    for _ in 0..3 { _ = kin.write() }
    _ = worlds.secretly_either(
      owner: kin.organizer,
      outsiders: [kin.ann.client],
      () => give_days(kin, [(2, march(20)), (1, april(1))]),
      () => give_days(kin, [(3, march(20)), (2, april(5)), (1, april(6))]),
    )

    expect kin.ann.client.send(Server.board.today()).next_day == march(20)
    pose_as_organizer(kin, [kin.ann.client])
  })
}

fn give_days(kin: Family, days: [(Int, time.Date)]) -> Reply {
  replies = days.map(((number, day)) => {
    kin.organizer.post_call(Server.schedule.set_day(number, Edit.of(none, some(day))))
  })

  replies[0]
}

// ## Beside a book that has stories in it

// Riddle 1 is solved, and has a photo and a note in its margin. So Al, Cy and Bo are next in line.
fn gather_with_a_story() -> Family {
  kin = gather()
  number = kin.deal_first()
  kin.organizer.send(Server.photos.add(number, tiny_photo()))
  kin.ann.solve(number)
  kin.cy.client.send(Server.margins.write(number, "I was there."))
  kin
}

// Writes riddle 2, with a photo that's `padding` bytes longer than riddle 1's.
fn submit_with_photo(kin: Family, written: Manuscript, padding: Int) -> Reply {
  _ = submit(kin, written)
  var photo = tiny_photo()
  photo.bytes.grow_by(padding, 0)
  kin.organizer.post_call(Server.photos.add(2, photo))
}

fn first_version() -> Manuscript {
  Manuscript { ..goat_riddle(["Horns", "Hooves", "A beard"]), year: 1930 }
}

// This shares only its question and its middle clue with the first, and would come after riddle 1
// in the book where that one would come before.
fn second_version() -> Manuscript {
  Manuscript {
    ..goat_riddle(["Long ears", "Hooves", "A bray"]),
    title: "Lace",
    year: 1999,
    story: "Hot.",
    answer: "Mule",
    other_answers: [],
  }
}

test "between two stories, a team member learns only the question and their own clue" {
  set_time_limit(5m)
  two_worlds.run(
    play,
    worlds => {
      kin = gather_with_a_story()
      _ = worlds.secretly_either(
        owner: kin.organizer,
        outsiders: [kin.cy.client],
        () => submit_with_photo(kin, first_version(), 1),
        () => submit_with_photo(kin, second_version(), 2),
      )

      kin.deal_to(2, [kin.al, kin.cy, kin.bo])
      for member in [kin.al, kin.cy, kin.bo] { member.open(2) }
      expect kin.cy.room(2).clue == "Hooves"

      later = kin.write()
      kin.deal_to(later, [kin.ann, kin.cy])
      kin.cy.solve(later)
      expect kin.cy.client.send(Server.book.whole()).map(it => it.chapter.number) == [1, later]
      worlds.also_get(["/photos/2"])
      pose_as_organizer(kin, [kin.cy.client], number: 2)
    },
    except: ["POST /_calls/playing/answer"],
  )  // A right answer is meant to tell.
}

test "someone who has solved one riddle learns nothing of another, as a draft or in play" {
  set_time_limit(5m)
  is_dealt = each(false, true)
  two_worlds.run(play, worlds => {
    kin = gather_with_a_story()
    _ = worlds.secretly_either(
      owner: kin.organizer,
      outsiders: [kin.ann.client],
      () => submit_with_photo(kin, first_version(), 1),
      () => submit(kin, Manuscript { ..second_version(), question: "Who brayed?" }),
    )

    if is_dealt {
      kin.deal_to(2, [kin.al, kin.cy, kin.bo])
      kin.al.open(2)
    }

    _ = kin.ann.client.post_call(Server.playing.answer(2, "goat"))
    _ = kin.ann.client.post_call(Server.playing.step_aside(2))
    worlds.also_get(["/photos/2"])
    pose_as_organizer(kin, [kin.ann.client], number: 2)
  })
}

test "with a sealed envelope or no tries left, no route tells whether an answer is right" {
  set_time_limit(5m)
  two_worlds.run(play, worlds => {
    kin = gather_with_a_story()
    outsiders = [kin.cy.client, kin.bo.client]
    _ = worlds.secretly_either(
      owner: kin.organizer,
      outsiders: outsiders,
      () => submit(kin, first_version()),
      () => submit(kin, second_version()),
    )

    kin.deal_to(2, [kin.al, kin.cy, kin.bo])
    kin.cy.open(2)
    for guess in ["cat", "dog", "pig"] { expect kin.cy.answer(2, guess) == :wrong }
    for outsider in outsiders {
      for guess in ["goat", "mule"] { _ = outsider.post_call(Server.playing.answer(2, guess)) }
    }

    pose_as_organizer(kin, outsiders, number: 2)
  })
}

test "someone who is waiting, or has been removed, can't tell what's in the book" {
  set_time_limit(5m)
  two_worlds.run(play, worlds => {
    kin = gather_with_a_story()
    kin.organizer.send(Server.people.set_removed(kin.bo.id, true))
    outsiders = [kin.bo.client, joined("walt"), anonymous()]
    _ = worlds.secretly(owner: kin.organizer, outsiders: outsiders, () => {
      rewrite_as(kin.organizer, 1, it => { it.story = "Hot." })
      kin.al.client.post_call(Server.margins.write(1, "So was I."))
    })

    worlds.also_get(["/photos/1"])
    pose_as_organizer(kin, outsiders)
  })
}
