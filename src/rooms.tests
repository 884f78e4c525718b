import test_tabs { css }
import server/scenarios { becomes_true, wait }
import ./game { gather }
import ./main { play }

with scenarios

test "two relatives open their envelopes, try an answer, and solve the riddle" with test_tabs {
  play(() => {
    kin = gather()
    address = "/riddles/{kin.deal_first()}"
    (ann, bo) = (kin.ann.client.open_tab(address), kin.bo.client.open_tab(address))
    expect ann.texts(css("h1")) == ["Who came uninvited?"]
    expect ann.texts(css(".team strong")) == ["ann (you)", "bo"]
    expect ann.texts(css(".team .badge")) == ["North", "South"]
    expect ann.texts(css(".contact")) == ["ann@example.com", "bo@example.com"]
    expect not ann.is_visible("Send answer")

    ann.click("Open your envelope")
    expect ann.texts(css(".team .status")) == ["Opened", "Sealed"]
    bo.click("Open your envelope")
    expect ann.is_visible("It had a beard.") and not ann.received_text().contains("veil")
    expect bo.is_visible("It ate the veil.") and not bo.received_text().contains("beard")

    for (text, reply) in [("Uncle Lou", "That's not it."), ("uncle lou", "already tried that")] {
      ann.type("Your team's answer", text)
      ann.click("Send answer")
      expect ann.has_text(css("form"), reply)
        and ann.has_text(css("form"), "You have 2 tries left.")
    }

    expect becomes_true(15s, () => bo.has_text(css("form"), "Uncle Lou"))
    expect bo.has_text(css("form"), "You have 3 tries left.")
    bo.type("Your team's answer", "the goat!")
    bo.click("Send answer")
    expect bo.is_visible("Your team solved it!")
    expect becomes_true(15s, () => ann.is_visible("Your team solved it!"))
  })
}

test "a wrong answer costs one try, whatever the network does" with test_tabs {
  play(() => {
    kin = gather()
    number = kin.deal_first()
    kin.ann.open(number)
    tab = kin.ann.client.open_tab("/riddles/{number}")
    tab.type("Your team's answer", "cat")
    tab.set_network(each(:lost_request(1), :lost_reply(1), :repeat(5s)))
    tab.click("Send answer")
    wait(45s)
    expect tab.has_text(css("form"), "That's not it.") and kin.ann.room(number).tries_left == 2
  })
}

test "a relative who follows a link to another team's riddle is told so" with test_tabs {
  play(() => {
    kin = gather()
    tab = kin.cy.client.open_tab("/riddles/{kin.deal_first()}")
    expect tab.is_visible("You aren't on this riddle's team.")
  })
}
