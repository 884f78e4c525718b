// Each test plays a scene twice, changing only a secret, and fails if any route then sends an
// outsider something different. That includes routes that are added later.
import calls { Edit, Seen }
import server/scenarios { Reply, TestClient, anonymous }
import server/two_worlds
import ./account { Profile, joined }
import ./game { Family, gather }
import ./main { play }
import ./photos { tiny_photo }
import ./riddle_rows { Manuscript }
import ./riddles { goat_riddle }
import ./board
import ./helping
import ./playing
import ./people

with scenarios

fn submit(kin: Family, written: Manuscript) -> Reply {
  kin.organizer.post_call(Server.riddles.write(written))
}

// The test can't make up these calls. A refusal that depended on whether the riddle is as the
// caller says would let them check a guess at it.
fn pose_as_organizer(kin: Family, outsiders: [TestClient]) {
  for outsider in outsiders {
    _ = outsider.post_call(Server.riddles.write(goat_riddle()))
    _ = outsider.post_call(Server.riddles.rewrite(1, Edit.of(goat_riddle(), goat_riddle())))
    _ = outsider.post_call(Server.riddles.delete(1, Seen.of(goat_riddle())))
    _ = outsider.post_call(Server.photos.add(1, tiny_photo()))
    _ = outsider.post_call(Server.helping.pass_on(1, kin.bo.id))
    _ = outsider.post_call(Server.helping.take_back(1))
  }
}

test "nobody can tell what a clue says but its holder, not even their teammate" {
  set_time_limit(5m)
  two_worlds.run(play, worlds => {
    kin = gather()
    outsiders = [kin.ann.client, kin.cy.client, joined("walt"), anonymous()]
    _ = worlds.secretly_either(
      owner: kin.organizer,
      outsiders: outsiders,
      () => submit(kin, goat_riddle(["It had a beard.", "It ate the veil."])),
      () => submit(kin, goat_riddle(["It had a beard.", "It wore a bell."])),
    )

    kin.deal_to(1, [kin.ann, kin.bo])
    for member in [kin.ann, kin.bo] { member.open(1) }
    _ = kin.ann.answer(1, "cat")
    _ = kin.ann.room(1)
    pose_as_organizer(kin, outsiders)
  })
}

test "someone whose envelope was passed on can't tell what was in it" {
  set_time_limit(5m)
  two_worlds.run(play, worlds => {
    kin = gather()
    _ = worlds.secretly_either(
      owner: kin.organizer,
      outsiders: [kin.bo.client],
      () => submit(kin, goat_riddle(["It had a beard.", "It ate the veil."])),
      () => submit(kin, goat_riddle(["It had a beard.", "It wore a bell."])),
    )

    kin.deal_to(1, [kin.ann, kin.bo])
    _ = (kin.bo.room(1), kin.bo.client.send(Server.board.today()))
    _ = kin.organizer.send(Server.helping.pass_on(1, kin.bo.id))
    kin.cy.open(1)
    pose_as_organizer(kin, [kin.bo.client])
  })
}

test "no relative can tell an unsolved riddle's title, year, story or answers" {
  set_time_limit(5m)
  two_worlds.run(
    play,
    worlds => {
      kin = gather()
      other = Manuscript {
        ..goat_riddle(),
        title: "Lace",
        year: none,
        story: "Hot.",
        answer: "Mule",
        other_answers: [],
      }

      _ = worlds.secretly_either(
        owner: kin.organizer,
        outsiders: [kin.ann.client, kin.cy.client],
        () => submit(kin, goat_riddle()),
        () => submit(kin, other),
      )

      kin.deal_to(1, [kin.ann, kin.bo])
      kin.ann.open(1)
      _ = kin.ann.room(1)
      pose_as_organizer(kin, [kin.ann.client, kin.cy.client])
    },
    except: ["POST /_calls/playing/answer"],
  )  // A right answer is meant to tell.
}

test "those who aren't on a team can't tell its answers, its hints or how to reach its members" {
  set_time_limit(5m)
  two_worlds.run(play, worlds => {
    kin = gather()
    number = kin.deal_first()
    kin.ann.open(number)
    _ = worlds.secretly(owner: kin.ann.client, outsiders: [kin.cy.client], () => {
      profile = kin.ann.client.send(Server.account.me()).profile
      _ = kin.ann.client.send(Server.account.set_profile(Edit.of(profile, Profile {
        ..profile,
        contact: "555 0100",
      })))

      kin.organizer.send(Server.helping.hint(number, "Think of farms."))
      kin.ann.client.post_call(Server.playing.answer(number, "cat"))
    })

    pose_as_organizer(kin, [kin.cy.client])
  })
}

test "a relative can't tell the email address of someone who is invited" {
  set_time_limit(5m)
  two_worlds.run(play, worlds => {
    kin = gather()
    _ = worlds.secretly_either(
      owner: kin.organizer,
      outsiders: [kin.bo.client, anonymous()],
      () => kin.organizer.post_call(Server.people.invite("Ivy", "ivy@example.com", none)),
      () => kin.organizer.post_call(Server.people.invite("Ivy", "ivo@example.com", none)),
    )

    pose_as_organizer(kin, [kin.bo.client, anonymous()])
  })
}
