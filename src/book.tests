import calls { Edit }
import test_tabs { css }
import time
import server/scenarios { wait }
import ./game { gather, gather_in_new_york }
import ./main { play }
import ./party { Party }
import ./people
import ./riddles { rewrite_as }

with scenarios

test "a story is closed until it's solved, even to its team, and then open to the whole family" {
  play(() => {
    kin = gather()
    number = kin.deal_first()
    kin.ann.open(number)
    for reader in [kin.ann, kin.cy] {
      expect reader.client.send(Server.book.story(number)) fails e
        and e.message == "That story hasn't been opened yet."
      expect reader.client.send(Server.book.whole()).is_empty()
    }

    _ = kin.ann.answer(number, "goat")
    expect kin.cy.client.send(Server.book.story(number)).text == "Nobody had shut the gate."
  })
}

test "a solved riddle's clues can be reworded, but each member keeps one" {
  play(() => {
    kin = gather()
    number = kin.deal_first()
    kin.ann.solve(number)
    rewrite_as(kin.organizer, number, it => { it.clues[0].text = "It had a white beard." })
    expect rewrite_as(kin.organizer, number, it => {
      it.clues = riddles.goat_riddle(["a", "b", "c"]).clues
    }) fails e and e.message == "It has been solved, so it keeps one clue for each of its team."
  })
}

test "the book has the solved stories in the order of her life, and who held each clue"
    with test_tabs {
  play(() => {
    kin = gather()
    rosas = Party { honoree: "Rosa", birthday: time.Date { year: 2027, month: 4, day: 10 } }
    _ = kin.organizer.send(Server.party.set(Edit.of(none, some(rosas))))
    tab = kin.cy.client.open_tab("/book")
    expect tab.has_text(css(".empty"), "The pages are still blank.")

    teams = [[kin.ann, kin.bo], [kin.al, kin.cy], [kin.ann, kin.cy], [kin.al, kin.bo]]
    years: List<Int?> = [none, 1969, 1934, 1950]
    for i, title in ["Undated", "Moon", "School", "Unsolved"] {
      number = kin.write()
      rewrite_as(kin.organizer, number, it => { (it.title, it.year) = (title, years[i]) })
      kin.deal_to(number, teams[i])
      if title != "Unsolved" { teams[i][0].solve(number) }
    }

    tab.reload()
    expect tab.texts(css("h1")) == ["The Book of Rosa"]
      and tab.has_text(css("main"), "3 stories so far")
    expect tab.texts(css(".timeline h3")) == ["School", "Moon", "Undated"]
    expect tab.texts(css(".when > *")) == ["1934", "age 7", "1969", "age 42", "Once"]

    tab.click("Moon")
    expect tab.is_visible("Nobody had shut the gate.")
      and tab.is_visible("Solved by al and cy on March 1, 2027.")
    expect tab.texts(css(".clues small")) == ["al's clue", "cy's clue"]
    expect tab.has_text(css(".clues li:first-child"), "It had a beard.")
    expect tab.has_text(css(".clues li:last-child"), "It ate the veil.")
    expect tab.is_visible("Who came uninvited?") and tab.is_visible("The answer: A goat")
    expect tab.texts(css(".page-turns a")) == ["← School", "Undated →"]

    tab.visit("/book/all")
    expect tab.texts(css(".page h2")) == ["School", "Moon", "Undated"]
  })
}

test "stories of one year go by number, and one from before her birth has no age" with test_tabs {
  play(() => {
    kin = gather_in_new_york(4)
    for i, year in [1948, 1948, 1927, 1920] {
      rewrite_as(kin.organizer, i + 1, it => { (it.title, it.year) = ("Story {i + 1}", year) })
      kin.deal_by_hand(i + 1)
    }

    for (number, member) in [(2, kin.al), (1, kin.ann), (3, kin.ann), (4, kin.al)] {
      member.solve(number)
      wait(1m)
    }

    tab = kin.cy.client.open_tab("/book")
    expect tab.texts(css(".timeline h3")) == ["Story 4", "Story 3", "Story 1", "Story 2"]
    expect tab.texts(css(".when > *"))
      == ["1920", "1927", "newborn", "1948", "age 21", "1948", "age 21"]
  })
}

test "a member who was removed keeps their name in the book, but not in the family" with test_tabs {
  play(() => {
    kin = gather(["Ann", "Al", "Bo", "Cy"])
    number = kin.deal_first()
    kin.organizer.send(Server.people.set_removed(kin.bo.id, true))
    kin.ann.solve(number)

    tab = kin.cy.client.open_tab("/book/{number}")
    expect tab.is_visible("Solved by Ann and Bo on March 1, 2027.")
    expect tab.texts(css(".clues small")) == ["Ann's clue", "Bo's clue"]
    expect tab.has_text(css(".clues li:last-child"), "It ate the veil.")
    tab.click("Family")
    expect tab.texts(css(".branch strong")) == ["Al", "Ann", "Cy (you)", "Organizer"]
  })
}
