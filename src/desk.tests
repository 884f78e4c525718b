import test_tabs { css }
import server/scenarios
import ./game { gather }
import ./main { play }

with scenarios

test "the list shows each riddle's stage and team, and how many are at each stage" with test_tabs {
  play(() => {
    kin = gather()
    (solved, in_play) = (kin.deal_first(), kin.write())
    kin.deal_to(in_play, [kin.al, kin.cy])
    for _ in 0..2 { _ = kin.write() }
    kin.ann.open(solved)
    _ = kin.ann.answer(solved, "goat")
    kin.cy.open(in_play)

    tab = kin.organizer.open_tab("/desk")
    expect tab.texts(css(".stats dt")) == ["Not dealt yet", "Being played", "Solved"]
    expect tab.texts(css(".stats dd")) == ["2", "1", "1"]
    expect tab.texts(css("tbody tr:nth-child(3) td"))[1..]
      == ["2", "Being played", "al and cy", "1 envelope"]
    expect tab.texts(css("tbody tr:nth-child(4) td"))[1..] == ["1", "Solved", "ann and bo", ""]
  })
}
