// Editing a riddle that's dealt while its form is open.
import test_tabs { BrowserTab, css }
import server/scenarios { wait }
import ./game { Family, gather }
import ./main { play }
import ./riddle_rows { Manuscript }
import ./riddles { goat_riddle }

with scenarios, test_tabs

const new_story = "A long new story."

fn begin_rewriting(kin: Family, number: Int) -> BrowserTab {
  tab = kin.organizer.open_tab("/desk/{number}/edit")
  tab.type("Story", new_story)
  tab
}

fn clues_in_form(tab: BrowserTab) -> List<Text> {
  var clues = List<Text>()
  for i in 1..=tab.count(css(".clue-field")) { clues.push(tab.value("Clue {i}")) }
  clues
}

fn says_dropped(tab: BrowserTab) -> Bool {
  tab.has_text(css("form"), "Your changes to the clues were dropped")
}

fn saved(kin: Family) -> Manuscript { kin.organizer.send(Server.riddles.manuscript(1)) }

test "a change to a clue is dropped when its riddle is dealt, and the story can still be saved" {
  play(() => {
    kin = gather()
    tab = begin_rewriting(kin, kin.write())
    tab.type("Clue 1", "It had a long beard.")
    kin.deal_to(1, [kin.ann, kin.bo])
    wait(5s)
    expect clues_in_form(tab) == ["It had a beard.", "It ate the veil."] and says_dropped(tab)

    tab.click("Save riddle")
    expect saved(kin) == Manuscript { ..goat_riddle(), story: new_story }
    kin.ann.open(1)
    expect kin.ann.room(1).clue == "It had a beard."
  })
}

test "so is a clue that was added, even if the riddle has been solved too" {
  is_solved = each(false, true)
  play(() => {
    kin = gather()
    tab = begin_rewriting(kin, kin.write())
    tab.click("Add a clue")
    if is_solved { tab.type("Clue 3", "It wore a bell.") }
    kin.deal_to(1, [kin.ann, kin.bo])
    if is_solved { kin.ann.solve(1) }
    wait(5s)
    expect clues_in_form(tab) == ["It had a beard.", "It ate the veil."] and says_dropped(tab)

    tab.click("Save riddle")
    expect saved(kin) == Manuscript { ..goat_riddle(), story: new_story }
  })
}
