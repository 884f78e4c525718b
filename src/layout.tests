// What people type has to be readable on every screen that shows it. These run in Chromium.
import calls { Edit }
import test_tabs { BrowserTab, css }
import time
import server/scenarios { TestClient, wait }
import ./account { joined }
import ./branches
import ./family
import ./game { gather, march }
import ./helping
import ./main { play }
import ./margins
import ./party { Party }
import ./riddles { rewrite_as }

with scenarios, test_tabs

// Its six short lines would fit on one, if they were run together.
fn verse(title: Str) -> Text { "{title}\n2\n3\n4\n5\n6" }

fn expect_each_line(tab: BrowserTab, address: Str, titles: [Str]) {
  tab.visit(address)
  for title in titles {
    boxes = tab.bounding_boxes(css("h1, p, li, blockquote", showing: title))
    expect boxes.all(box => box.height > 6.0 * 16.0)
  }
}

test "a question, a clue, a hint or a note that's written in verse is read in verse" {
  set_time_limit(3m)
  play(() => {
    kin = gather()
    number = kin.write([verse("Beard"), "It ate the veil."])
    rewrite_as(kin.organizer, number, it => { it.question = verse("Uninvited") })
    kin.deal_to(number, [kin.ann, kin.bo])
    kin.ann.open(number)
    kin.organizer.send(Server.helping.hint(number, verse("Farms")))

    (anns, organizers) = (kin.ann.client.open_tab("/"), kin.organizer.open_tab("/"))
    expect_each_line(anns, "/", ["Uninvited"])
    expect_each_line(anns, "/riddles/{number}", ["Uninvited", "Beard", "Farms"])
    expect_each_line(organizers, "/desk/{number}", ["Uninvited", "Beard", "Farms"])

    kin.ann.solve(number)
    kin.ann.client.send(Server.margins.write(number, verse("Remember")))
    expect_each_line(anns, "/book/{number}", ["Uninvited", "Beard", "Remember"])
  })
}

test "on a phone a riddle's team is between the clue and the answer, and otherwise it's beside them" {
  set_time_limit(3m)
  play(() => {
    kin = gather()
    number = kin.deal_first()
    kin.ann.open(number)
    tab = kin.ann.client.open_tab("/riddles/{number}")
    for width in [390, 1280] {
      tab.resize(width, 800)
      [clue, team, answer] = [".letter", ".whom-to-call", "form"].map(
        part => tab.bounding_box(css(part))
      ) else panic("there are three")
      if width == 390 {
        expect clue.y + clue.height < team.y and team.y + team.height < answer.y
      } else {
        expect clue.y + clue.height < answer.y and answer.x + answer.width < team.x
      }
    }
  })
}

// Returns the screens that are too wide for a phone.
fn too_wide(client: TestClient, addresses: [Str]) -> List<Text> {
  tab = client.open_tab("/")
  tab.resize(390, 800)
  var found = List<Text>()
  for address in addresses {
    tab.visit(address)
    if tab.overflows_horizontally(css("html")) { found.push(address) }
  }

  found
}

test "every screen fits a phone, with each text as one word of the greatest length" {
  set_time_limit(5m)
  play(() => {
    (name, line, passage) = ("W".repeat(60), "W".repeat(100), "W".repeat(500))
    kin = gather([name, name, name, name])
    party = Party {
      honoree: name,
      birthday: time.Date { year: 2027, month: 4, day: 10 },
      zone: "America/Argentina/ComodRivadavia",
    }

    _ = kin.organizer.send(Server.party.set(Edit.of(none, some(party))))
    north = kin.organizer.send(Server.family.branches())[0]
    _ = kin.organizer.send(Server.branches.rename(north.id, Edit.of(north.name, name)))
    _ = joined(name.lower_ascii())

    for _ in 0..4 {
      rewrite_as(kin.organizer, kin.write([passage, "M".repeat(500)]), it => {
        (it.title, it.answer, it.other_answers) = (line, line, ["goat", line])
        (it.question, it.story) = (passage, "W".repeat(10_000))
      })
    }

    // The first two are solved, the third is being played, and the fourth is a draft.
    for i, team in [[kin.ann, kin.bo], [kin.al, kin.cy], [kin.ann, kin.cy]] {
      kin.deal_to(i + 1, team)
      if i < 2 { team[0].solve(i + 1) }
    }

    kin.bo.client.send(Server.margins.write(1, passage))
    kin.ann.open(3)
    _ = kin.ann.answer(3, "M".repeat(100))
    kin.organizer.send(Server.helping.hint(3, passage))
    kin.mark(4, [kin.ann])

    // A week on, the third needs an organizer, and so does the fourth, which is held.
    kin.leave_without_team(4)
    for (number, day) in [(4, 2), (kin.write(), 31)] { kin.give_day(number, march(day)) }
    wait(169h)

    for_all = ["/", "/riddles/3", "/book", "/book/1", "/book/all", "/family", "/account"]
    for_organizers = ["/", "/desk", "/desk/1", "/desk/3", "/desk/4", "/desk/4/edit", "/people"]
    expect too_wide(kin.ann.client, for_all) + too_wide(kin.organizer, for_organizers) == []

    rewrite_as(kin.organizer, kin.write(), it => { it.title = line })
    tab = kin.organizer.open_tab("/desk")
    tab.resize(390, 800)
    tab.click("Spread over the countdown")
    expect tab.is_visible("Save these days") and not tab.overflows_horizontally(css("dialog"))
  })
}

test "the refusal of a hint, which repeats the clue, fits a phone" {
  set_time_limit(3m)
  play(() => {
    (kin, clue) = (gather(), "It was {"W".repeat(493)}")
    number = kin.write([clue, "It ate the veil."])
    kin.deal_to(number, [kin.ann, kin.bo])
    tab = kin.organizer.open_tab("/desk/{number}")
    tab.resize(390, 800)
    tab.type("A hint for the whole team", clue)
    tab.click("Send hint")
    expect tab.has_text(css(".field-error"), clue) and not tab.overflows_horizontally(css("html"))
  })
}

test "the thanks for giving up an envelope, which names its new holder, fits a phone" {
  set_time_limit(3m)
  play(() => {
    name = "W".repeat(60)
    kin = gather(["ann", "al", "bo", name])
    tab = kin.bo.client.open_tab("/riddles/{kin.deal_first()}")
    tab.resize(390, 800)
    tab.click("I already know this story")
    tab.click("Give it up")
    expect tab.has_text(css(".toast-list"), name)
      and not tab.overflows_horizontally(css(".toast-list [data-kind]"))
  })
}
