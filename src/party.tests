import test_tabs { css, open_blank_tab, role }
import time
import server/scenarios { wait }
import ./account { sign_in_by_form, signed_in }
import ./main { play }

// A scene starts on 2027-03-01, just after 09:00 UTC.
test "the countdown runs up to the birthday, and carries on past it" with scenarios, test_tabs {
  play(() => {
    tab = signed_in("admin").open_tab("/")
    expect tab.texts(css("h1")) == ["A hundredth birthday is coming"]
    tab.click("Set the birthday")
    tab.type("What the family calls her", "Rosa")
    tab.type("The day she turns 100", "2027-04-10")
    tab.click("Save")
    expect tab.texts(css("h1")) == ["40 days until Rosa turns 100"]
    expect tab.is_visible("Saturday, April 10, 2027")

    for (day, expected) in [
      ("2027-03-02", "Rosa turns 100 tomorrow"),
      ("2027-03-01", "Rosa is 100 today!"),
      ("2027-02-28", "Rosa turned 100 yesterday"),
      ("2027-02-20", "Rosa turned 100, 9 days ago"),
    ] {
      tab.click("Change the birthday")
      tab.type("The day she turns 100", day)
      tab.click("Save")
      expect tab.texts(css("h1")) == [expected]
    }
  })
}

test "the countdown goes by the reader's own midnight" with scenarios, test_tabs {
  play(() => {
    organizer = signed_in("admin")
    birthday = time.Date { year: 2027, month: 3, day: 1 }
    _ = organizer.send(Server.party.set(Edit.of(none, some(Party { honoree: "Rosa", birthday }))))
    tab = open_blank_tab()
    tab.set_time_zone("Pacific/Honolulu")
    tab.visit("/")
    sign_in_by_form(tab, "admin", "a-password")
    expect tab.texts(css("h1")) == ["Rosa turns 100 tomorrow"]
    wait(1h)
    expect tab.texts(css("h1")) == ["Rosa is 100 today!"]
  })
}

test "the birthday's form suggests the organizer's own zone, until the family has one"
    with scenarios, test_tabs {
  play(() => {
    organizer = signed_in("admin")
    tab = open_blank_tab()
    tab.set_time_zone("America/Los_Angeles")
    tab.visit("/")
    sign_in_by_form(tab, "admin", "a-password")
    tab.click("Set the birthday")
    expect tab.value("The family's time zone") == "America/Los Angeles"
    tab.type("What the family calls her", "Rosa")
    tab.type("The day she turns 100", "2027-04-10")
    tab.click("Save")
    expect organizer.send(Server.party.details())?.zone == "America/Los_Angeles"

    tab.click("Change the birthday")
    tab.type("The family's time zone", "new york")
    tab.click(role(:option, "America/New York"))
    tab.click("Save")
    expect organizer.send(Server.party.details())?.zone == "America/New_York"
    tab.click("Change the birthday")
    expect tab.value("The family's time zone") == "America/New York"
  })
}

test "a zone has to be a real one, and can't be removed" with scenarios {
  play(() => {
    organizer = signed_in("admin")
    birthday = time.Date { year: 2027, month: 4, day: 10 }
    saved = Party { honoree: "Rosa", birthday, zone: "Europe/Rome" }
    _ = organizer.send(Server.party.set(Edit.of(none, some(saved))))
    zone: Text? = each(none, some(""), some("Europe/Atlantis"))
    expect organizer.send(
      Server.party.set(Edit.of(some(saved), some(Party { ..saved, zone })))
    ) fails e and e.message == "Choose the family's time zone."
  })
}
