// What people type has to be readable on every screen that shows it. These run in Chromium.
import test_tabs { BrowserTab, css }
import server/scenarios
import ./game { gather }
import ./main { play }

with scenarios, test_tabs

// Its six short lines would fit on one, if they were run together.
fn verse(title: Str) -> Text { "{title}\n2\n3\n4\n5\n6" }

fn shows_each_line(tab: BrowserTab, title: Str) -> Bool {
  tab.bounding_box(css("h1, p, li", text: "{title} 2 3 4 5 6")).height > 6.0 * 16.0
}

test "a clue that's written in verse is read in verse" {
  set_time_limit(3m)
  play(() => {
    kin = gather()
    number = kin.write([verse("Beard"), "It ate the veil."])
    kin.deal_to(number, [kin.ann, kin.bo])
    kin.ann.open(number)
    expect shows_each_line(kin.ann.client.open_tab("/riddles/{number}"), "Beard")
  })
}
