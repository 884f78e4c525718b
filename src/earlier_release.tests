// These start the server on what an earlier release saved.
import calls { Edit }
import test_tabs
import time { Date }
import server/members
import server/private_rows { Private }
import server/rules
import server/saved_state
import server/scenarios { checkpoint, wait }
import server/store
import ./account { sign_in_by_form, signed_in }
import ./family_rows { Name, Relative }
import ./game { april, gather, mailed, march, set_zone }
import ./main { scene_settings }
import ./riddle_rows { Answer, Manuscript }
import ./riddles { goat_riddle, rewrite_as }
import ./schedule
import ./state
import ./desk
import ./party

// These are the tables and fields that the scenes need, as that release had them.
data OldParty { honoree: Name, birthday: Date }
data OldSolving { solver_id: Text, answer: Answer, at: Moment }
data OldSecret { manuscript: Manuscript }
data OldSeat { holder_id: Text, is_opened: Bool = false }
data OldRiddle { team: List<OldSeat> = [], dealt_at: Moment? = none, solving: OldSolving? = none }

type OldState {
  party: OldParty? = none,
  relatives: store.Table<Text, Relative> = store.Table(),
  last_riddle_number: Int = 0,
  riddles: store.Table<Int, OldRiddle> = store.Table(),
  secrets: store.Table<Int, Private<OldSecret>> = store.Table(),
}

OldState is store.Tables

OldState is saved_state.Stored {
  keeps_members = true

  fn rules(_before: OldState, _after: OldState, edit _tx: saved_state.Tx) {}
}

const old_database = saved_state.Database<OldState>.new()

// Una and Vic solved riddle 1. Riddle 2 is a draft, whose question quotes a clue.
fn save_old_rows(edit db: OldState, now: Moment) {
  for name in ["Una", "Vic"] { db.relatives.put(name, Relative(name, "", :joined)) }
  db.party = OldParty { honoree: "Rosa", birthday: april(10) }
  db.last_riddle_number = 2
  db.secrets.put(1, Private("1", OldSecret { manuscript: goat_riddle() }))
  db.riddles.put(1, OldRiddle {
    team: [OldSeat { holder_id: "Una", is_opened: true }, OldSeat { holder_id: "Vic" }],
    dealt_at: now,
    solving: OldSolving { solver_id: "Una", answer: "goat", at: now - 24h },
  })

  quoting = Manuscript { ..goat_riddle(), question: "It had a beard. Who came?" }
  db.secrets.put(2, Private("2", OldSecret { manuscript: quoting }))
  db.riddles.put(2, OldRiddle {})
}

// Riddle 3 went to Wyn and Xia two days ago, and riddle 4 went to Yan and Zed ten days ago. Xia and
// Zed have opened their envelopes.
fn save_old_deals(edit db: OldState, edit tx: saved_state.Tx) {
  for (names, age) in [(["wyn", "xia"], 48h), (["yan", "zed"], 240h)] {
    var team = List<OldSeat>()
    for name in names {
      account =
        members.add_account(edit tx, "{name}@example.com", members.no_password(), old_database)
      db.relatives.put(account.id, Relative(name, "", :joined))
      team.push(OldSeat { holder_id: account.id, is_opened: team.size == 1 })
    }

    db.last_riddle_number += 1
    number = db.last_riddle_number
    db.secrets.put(number, Private("{number}", OldSecret { manuscript: goat_riddle() }))
    db.riddles.put(number, OldRiddle { team, dealt_at: tx.now - age })
  }
}

fn run_old_release() {
  with saved_state.Store = old_database.open(state.store_options) {
    old_database.change(rules.no_caller(), (db, tx) => {
      save_old_rows(edit db, tx.now)
      save_old_deals(edit db, edit tx)
    })
  }
}

fn upgrade() -> u8 {
  run_old_release() catch _ { panic("the disk is new") }
  main.main()
}

fn play_after_upgrade(scene: fn()) {
  scenarios.run(upgrade, settings: scene_settings().map(it => it[..]), scene)
}

test "a story that was solved before organizers could open one is still the team's"
    with scenarios, test_tabs {
  play_after_upgrade(() => {
    expect signed_in("admin")
      .open_tab("/book/1")
      .is_visible("Solved by Una and Vic on February 28, 2027.")
  })
}

test "a riddle that was saved with a clue in its question can be dealt, and its story edited"
    with scenarios {
  play_after_upgrade(() => {
    kin = gather()
    expect rewrite_as(kin.organizer, 2, it => { it.clues[1].text = "It wore a bell." }) fails e
      and e.message.starts_with("That quotes clue 1")
    kin.deal_to(2, [kin.ann, kin.bo])
    rewrite_as(kin.organizer, 2, it => { it.story = "The gate was open." })
    expect kin.bo.room(2).question == "It had a beard. Who came?"
  })
}

test "a saved game has no days, and none can be given until a zone is saved" with scenarios {
  play_after_upgrade(() => {
    (organizer, change) = (signed_in("admin"), Edit.of(none, some(march(5))))
    expect organizer.send(Server.desk.list()).all(entry => entry.day is none)
    expect organizer.send(Server.schedule.set_day(2, change)) fails e
      and e.message.starts_with("Save the family's time zone first.")
    set_zone(organizer, "America/New_York")
    expect organizer.send(Server.schedule.set_day(2, change)) == march(5)
  })
}

test "envelopes that were already out count from their deal" with scenarios {
  play_after_upgrade(() => {
    (names, since) = (["wyn", "xia", "yan", "zed"], scenarios.Checkpoint {})
    wait(24h - 2m)
    expect mailed(since, among: names) == ["yan"]
    wait(3m)
    expect mailed(since, among: names) == ["wyn", "yan"]
  })
}

test "a saved game's birthday only has to be saved again, with the zone that its form suggests"
    with scenarios, test_tabs {
  play_after_upgrade(() => {
    organizer = signed_in("admin")
    tab = test_tabs.open_blank_tab()
    tab.set_time_zone("Europe/Rome")
    tab.visit("/")
    sign_in_by_form(tab, "admin", "a-password")
    tab.click("Change the birthday")
    tab.click("Save")
    expect organizer.send(Server.party.details())
      == party.Party { honoree: "Rosa", birthday: april(10), zone: "Europe/Rome" }
  })
}
