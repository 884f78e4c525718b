// Editing a riddle that's dealt while its form is open.
import test_tabs { BrowserTab, css }
import server/scenarios { wait }
import ./game { Family, gather }
import ./main { play }
import ./riddle_rows { Clue, Manuscript }
import ./riddles { goat_riddle, rewrite_as }

with scenarios, test_tabs

const new_story = "A long new story."

fn begin_rewriting(kin: Family, number: Int) -> BrowserTab {
  tab = kin.organizer.open_tab("/desk/{number}/edit")
  tab.type("Story", new_story)
  tab
}

fn clues_in_form(tab: BrowserTab) -> List<Text> {
  var clues = List<Text>()
  for i in 1..=tab.count(css(".clue-field")) { clues.push(tab.value("Clue {i}")) }
  clues
}

fn says_dropped(tab: BrowserTab) -> Bool {
  tab.has_text(css("form"), "Your changes to the clues were dropped")
}

fn saved(kin: Family) -> Manuscript { kin.organizer.send(Server.riddles.manuscript(1)) }

test "a change to a clue is dropped when its riddle is dealt, and the story can still be saved" {
  play(() => {
    kin = gather()
    tab = begin_rewriting(kin, kin.write())
    tab.type("Clue 1", "It had a long beard.")
    kin.deal_to(1, [kin.ann, kin.bo])
    wait(5s)
    expect clues_in_form(tab) == ["It had a beard.", "It ate the veil."] and says_dropped(tab)

    tab.click("Save riddle")
    expect saved(kin) == Manuscript { ..goat_riddle(), story: new_story }
    kin.ann.open(1)
    expect kin.ann.room(1).clue == "It had a beard."
  })
}

test "a clue that was added is dropped when its riddle is dealt, even if it has been solved too" {
  is_solved = each(false, true)
  play(() => {
    kin = gather()
    tab = begin_rewriting(kin, kin.write())
    tab.click("Add a clue")
    if is_solved { tab.type("Clue 3", "It wore a bell.") }
    kin.deal_to(1, [kin.ann, kin.bo])
    if is_solved { kin.ann.solve(1) }
    wait(5s)
    expect clues_in_form(tab) == ["It had a beard.", "It ate the veil."] and says_dropped(tab)

    tab.click("Save riddle")
    expect saved(kin) == Manuscript { ..goat_riddle(), story: new_story }
  })
}

test "after a deal, the form's question is checked against the dealt clues, and not the dropped ones" {
  play(() => {
    kin = gather()
    tab = begin_rewriting(kin, kin.write())
    tab.type("Clue 1", "It wore a bell.")
    tab.type("Question", "It had a beard. Who?")
    kin.deal_to(1, [kin.ann, kin.bo])
    wait(5s)
    tab.click("Save riddle")
    expect tab.has_text(css(".field-error"), "That quotes clue 1, “It had a beard.”")

    tab.type("Question", "It wore a bell. Who?")
    tab.click("Save riddle")
    expect saved(kin)
      == Manuscript { ..goat_riddle(), story: new_story, question: "It wore a bell. Who?" }
  })
}

test "once the riddle is solved, the same form can reword a clue" {
  play(() => {
    kin = gather()
    tab = begin_rewriting(kin, kin.write())
    tab.click("Add a clue")
    kin.deal_to(1, [kin.ann, kin.bo])
    kin.ann.solve(1)
    wait(5s)
    tab.type("Clue 1", "It had a long beard.")
    tab.click("Save riddle")
    expect saved(kin) == Manuscript {
      ..goat_riddle(["It had a long beard.", "It ate the veil."]),
      story: new_story,
    }
  })
}

type ClueEdit = reword | add_blank | add | remove_first
type ClueEdits = List<ClueEdit> where it.size <= 3

// What another organizer does to the clues just before the deal.
type OtherEdit = nothing | reword | add

// When the form hears of the deal: as it's made, once all is over, or with the answer to a save.
type Hearing = at_once | late | at_save

// Returns the rows that are left, by their place in the saved riddle.
fn edit_clues(tab: BrowserTab, edits: [ClueEdit]) -> List<Int?> {
  var rows: List<Int?> = [0, 1]
  for step, change in edits {
    match change {
      :reword => tab.type("Clue 1", "R{step}")
      :add_blank | :add => {
        tab.click("Add a clue")
        rows.push(none)
        if change == :add { tab.type("Clue {rows.size}", "A{step}") }
      }
      :remove_first => if rows.size > 2 {
        tab.click("Remove clue 1")
        _ = rows.remove(0)
      }
    }

    wait(1s)
  }

  rows
}

test "whatever was done to the clues, the rest is saved once the riddle has been dealt" (
  edits: ClueEdits,
  other_edit: OtherEdit,
  is_solved: Bool,
  hearing: Hearing,
) {
  set_time_limit(5m)
  play(() => {
    kin = gather()
    tab = begin_rewriting(kin, kin.write())
    tab.type("Other answers that count", "Billy")
    keeps_rows = edit_clues(tab, edits) == [0, 1]
    typed = clues_in_form(tab)
    has_changed = not keeps_rows or typed != ["It had a beard.", "It ate the veil."]

    if hearing != :at_once { tab.set_network(:offline, optional: true) }
    rewrite_as(kin.organizer, 1, it => match other_edit {
      :nothing => {}
      :reword => it.clues[1].text = "It ate the cake."
      :add => it.clues.push(Clue { id: 7, text: "It had horns." })
    })

    kin.deal_by_hand(1)
    dealt = saved(kin).clues.map(clue => Text(clue.text))
    wait(2s)
    if is_solved { kin.ann.solve(1) }
    if hearing == :at_save { tab.click("Save riddle") }
    tab.set_network(:ok)
    wait(20s)

    // A new wording can still be saved, if the form never saw the clues in a team's hands.
    can_stand = is_solved and hearing != :at_once and keeps_rows
    expected = if has_changed and can_stand { [typed[0]] + dealt[1..] } else { dealt }
    if tab.address() == "/desk/1/edit" {
      expect clues_in_form(tab) == expected
      expect says_dropped(tab) == (has_changed and not can_stand)
      tab.click("Save riddle")
    }

    // A form's first press is stopped, to point out someone else's change.
    if other_edit != :nothing and tab.address() == "/desk/1/edit" {
      wait(1s)
      tab.click("Save riddle")
    }

    after = saved(kin)
    expect after.clues.map(clue => Text(clue.text)) == expected
    expect after.story == new_story and after.other_answers == ["Billy"]
  })
}
