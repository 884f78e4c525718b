import test_tabs { css }
import server/scenarios
import ./game { gather }
import ./main { play }
import ./book

with scenarios

test "a note needs an open story and room on the page, and isn't erased by another relative" {
  play(() => {
    kin = gather()
    number = kin.deal_first()
    writing = Server.margins.write(number, "I remember that goat.")
    expect kin.ann.client.send(writing) fails e
      and e.message == "That story hasn't been opened yet."

    kin.ann.solve(number)
    for _ in 0..5 { kin.ann.client.send(writing) }
    expect kin.ann.client.send(writing) fails e and e.message.starts_with("You have 5 notes")
    kin.cy.client.send(writing)

    erasing =
      Server.margins.erase(number, kin.cy.client.send(Server.book.story(number)).notes[0].id)
    expect kin.cy.client.send(erasing) fails e and e.message == "That isn't your note."
    kin.organizer.send(erasing)
    expect kin.cy.client.send(Server.book.story(number)).notes.size == 5
  })
}

test "relatives write in the margins, and erase their own notes" with test_tabs {
  play(() => {
    kin = gather()
    number = kin.deal_first()
    kin.ann.solve(number)
    kin.ann.client.send(Server.margins.write(number, "I have that curtain."))
    tab = kin.cy.client.open_tab("/book/{number}")
    tab.type("What does this bring back for you?", "She still hates goats.")
    tab.click("Add to the book")
    expect tab.texts(css("blockquote")) == ["I have that curtain.", "She still hates goats."]
    expect tab.texts(css("figcaption span")) == ["— ann", "— cy"]
      and not tab.is_visible("Erase ann's note")

    tab.click("Erase cy's note")
    tab.click("Erase it")
    tab.visit("/book/all")
    expect tab.texts(css("blockquote")) == ["I have that curtain."]
  })
}

test "a sixth note is refused until an organizer erases one, and then goes last" with test_tabs {
  play(() => {
    kin = gather()
    number = kin.deal_first()
    kin.ann.solve(number)
    tab = kin.cy.client.open_tab("/book/{number}")
    for i in 1..=6 {
      tab.type("What does this bring back for you?", "Note {i}")
      tab.click("Add to the book")
    }

    expect tab.is_visible("You have 5 notes on this page. Erase one to make room.")
    first = kin.organizer.send(Server.book.story(number)).notes[0]
    kin.organizer.send(Server.margins.erase(number, first.id))
    tab.click("Add to the book")
    expect tab.texts(css("blockquote")) == ["Note 2", "Note 3", "Note 4", "Note 5", "Note 6"]
  })
}
