import calls { Edit }
import test_tabs { css }
import time
import server/scenarios
import ./game { gather }
import ./main { play }
import ./party { Party }
import ./riddles { rewrite_as }

with scenarios

test "a story is closed until it's solved, even to its team, and then open to the whole family" {
  play(() => {
    kin = gather()
    number = kin.deal_first()
    kin.ann.open(number)
    for reader in [kin.ann, kin.cy] {
      expect reader.client.send(Server.book.story(number)) fails e
        and e.message == "That story hasn't been opened yet."
      expect reader.client.send(Server.book.whole()).is_empty()
    }

    _ = kin.ann.answer(number, "goat")
    expect kin.cy.client.send(Server.book.story(number)).text == "Nobody had shut the gate."
  })
}

test "a solved riddle's clues can be reworded, but each member keeps one" {
  play(() => {
    kin = gather()
    number = kin.deal_first()
    kin.ann.solve(number)
    rewrite_as(kin.organizer, number, it => { it.clues[0].text = "It had a white beard." })
    expect rewrite_as(kin.organizer, number, it => {
      it.clues = riddles.goat_riddle(["a", "b", "c"]).clues
    }) fails e and e.message == "It has been solved, so it keeps one clue for each of its team."
  })
}

test "the book has the solved stories in the order of her life, and who held each clue"
    with test_tabs {
  play(() => {
    kin = gather()
    rosas = Party { honoree: "Rosa", birthday: time.Date { year: 2027, month: 4, day: 10 } }
    _ = kin.organizer.send(Server.party.set(Edit.of(none, some(rosas))))
    tab = kin.cy.client.open_tab("/book")
    expect tab.has_text(css(".empty"), "The pages are still blank.")

    teams = [[kin.ann, kin.bo], [kin.al, kin.cy], [kin.ann, kin.cy], [kin.al, kin.bo]]
    years: List<Int?> = [none, 1969, 1934, 1950]
    for i, title in ["Undated", "Moon", "School", "Unsolved"] {
      number = kin.write()
      rewrite_as(kin.organizer, number, it => { (it.title, it.year) = (title, years[i]) })
      kin.deal_to(number, teams[i])
      if title != "Unsolved" { teams[i][0].solve(number) }
    }

    tab.reload()
    expect tab.texts(css("h1")) == ["The Book of Rosa"]
      and tab.has_text(css("main"), "3 stories so far")
    expect tab.texts(css(".timeline h3")) == ["School", "Moon", "Undated"]
    expect tab.texts(css(".when > *")) == ["1934", "age 7", "1969", "age 42", "Once"]

    tab.click("Moon")
    expect tab.is_visible("Nobody had shut the gate.")
      and tab.is_visible("Solved by al and cy on March 1, 2027.")
    expect tab.texts(css(".clues small")) == ["al's clue", "cy's clue"]
    expect tab.has_text(css(".clues li:first-child"), "It had a beard.")
    expect tab.has_text(css(".clues li:last-child"), "It ate the veil.")
    expect tab.is_visible("Who came uninvited?") and tab.is_visible("The answer: A goat")
    expect tab.texts(css(".page-turns a")) == ["← School", "Undated →"]

    tab.visit("/book/all")
    expect tab.texts(css(".page h2")) == ["School", "Moon", "Undated"]
  })
}
