// What people type has to be readable on every screen that shows it. These run in Chromium.
import test_tabs { BrowserTab, css }
import server/scenarios { TestClient }
import ./game { gather }
import ./helping
import ./main { play }
import ./margins
import ./riddles { rewrite_as }

with scenarios, test_tabs

// Its six short lines would fit on one, if they were run together.
fn verse(title: Str) -> Text { "{title}\n2\n3\n4\n5\n6" }

fn expect_each_line(tab: BrowserTab, address: Str, titles: [Str]) {
  tab.visit(address)
  for title in titles {
    boxes = tab.bounding_boxes(css("h1, p, li, blockquote", showing: title))
    expect boxes.all(box => box.height > 6.0 * 16.0)
  }
}

test "a question, a clue, a hint or a note that's written in verse is read in verse" {
  set_time_limit(3m)
  play(() => {
    kin = gather()
    number = kin.write([verse("Beard"), "It ate the veil."])
    rewrite_as(kin.organizer, number, it => { it.question = verse("Uninvited") })
    kin.deal_to(number, [kin.ann, kin.bo])
    kin.ann.open(number)
    kin.organizer.send(Server.helping.hint(number, verse("Farms")))

    (anns, organizers) = (kin.ann.client.open_tab("/"), kin.organizer.open_tab("/"))
    expect_each_line(anns, "/", ["Uninvited"])
    expect_each_line(anns, "/riddles/{number}", ["Uninvited", "Beard", "Farms"])
    expect_each_line(organizers, "/desk/{number}", ["Uninvited", "Beard", "Farms"])

    kin.ann.solve(number)
    kin.ann.client.send(Server.margins.write(number, verse("Remember")))
    expect_each_line(anns, "/book/{number}", ["Uninvited", "Beard", "Remember"])
  })
}

// Returns the screens that are too wide for a phone.
fn too_wide(client: TestClient, addresses: [Str]) -> List<Text> {
  tab = client.open_tab("/")
  tab.resize(390, 800)
  var found = List<Text>()
  for address in addresses {
    tab.visit(address)
    if tab.overflows_horizontally(css("html")) { found.push(address) }
  }

  found
}

test "one relative's long name doesn't push the book off everyone's phone" {
  set_time_limit(3m)
  play(() => {
    kin = gather()
    kin.bo.rename("W".repeat(60))
    kin.ann.solve(kin.deal_first())
    expect too_wide(kin.cy.client, ["/book/1"]) == []
  })
}
