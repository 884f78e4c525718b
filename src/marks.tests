// Marking who knows a story, through the page. Its side of that is site/src/knower_marks.stet, and
// the server's is `riddles.set_knows` and `dealing.check_are_marked`.
import test_server
import test_tabs { BrowserTab, css, role }
import server/scenarios { anonymous, checkpoint, kill, start, wait }
import ./account { mailed_code }
import ./branches
import ./desk
import ./family
import ./game { Family, gather, mailed }
import ./main { play }
import ./people { Placement, id_of, invited }
import ./reset
import ./riddles

with scenarios, test_tabs

const field = "Who already knows this story?"

table Cousin | label: Str {
  al         | "al (North, al@example.com)"
  bo         | "bo (South, bo@example.com)"
  cy         | "cy (West, cy@example.com)"
}

fn mark(tab: BrowserTab, cousin: Cousin) {
  tab.type(field, cousin.name)
  tab.click(role(:option, cousin.label))
}

fn is_shown_marked(tab: BrowserTab, cousin: Cousin) -> Bool {
  tab.count(css(".chip"), showing: cousin.label) == 1
}

fn marked_names(kin: Family, number: Int) -> List<Text> {
  kin.organizer.send(Server.desk.overview(number)).knowers.map(knower => knower.name)
}

fn team_names(kin: Family, number: Int) -> List<Text> {
  :dealt(progress) = kin.organizer.send(Server.desk.overview(number)).outlook else return []
  progress.team.map(member => member.tag.name)
}

fn turns_so_far(kin: Family) -> Int {
  kin.organizer.send(Server.family.everyone()).sum(member => member.team_count)
}

fn says(tab: BrowserTab, words: Str) -> Bool { tab.has_text(css("body"), words) }

fn says_is_lost(tab: BrowserTab, cousin: Cousin) -> Bool {
  says(tab, "The mark for {cousin.label} wasn't saved.")
}

// ## Making a mark

test "an organizer marks who knows a story, sees the team change, and deals it" {
  play(() => {
    kin = gather()
    _ = kin.deal_first()
    tab = kin.organizer.open_tab("/desk/{kin.write()}")
    expect tab.texts(css(".team strong")) == ["al", "cy"]
      and not tab.has_text(css("main"), "ahead of")

    tab.type(field, "c")
    tab.click(role(:option, Cousin.cy.label))
    expect tab.texts(css(".team strong")) == ["al", "bo"]
    expect tab.texts(css(".team small")) == ["No teams so far", "1 team so far"]

    tab.click("Deal this riddle")
    expect tab.is_visible("Being played") and kin.bo.room(2).team.size == 2
    expect tab.texts(css(".clues small")) == ["al's clue", "bo's clue"]
    expect tab.has_text(css(".clues li:last-child"), "It ate the veil.")
    expect tab.is_visible("Answer: A goat (or Pepito)") and tab.is_visible("The story, 1948")

    tab.visit("/family")
    expect tab.texts(css(".branch small")) == ["1 team", "1 team", "2 teams"]
  })
}

test "an organizer can mark a knower in the middle of a game, but not one on the team" {
  play(() => {
    kin = gather()
    tab = kin.organizer.open_tab("/desk/{kin.deal_first()}")
    for cousin in [Cousin.al, Cousin.bo] { mark(tab, cousin) }
    expect tab.has_text(css("body"), "They're already on this riddle's team.")
      and tab.count(css(".chip")) == 1
    tab.click("Pass on ann's envelope")
    tab.click("Pass it on")
    expect tab.texts(css(".team strong")) == ["cy", "bo"]
  })
}

test "a mark that's made before an invitation is accepted lasts, and is only for its riddle" {
  play(() => {
    kin = gather()
    (_, second, third) = (kin.deal_first(), kin.write(), kin.write())
    (east, since) = (kin.organizer.send(Server.branches.add("East")), checkpoint())
    kin.organizer.send(Server.people.invite("ivy", "ivy@example.com", east))
    kin.organizer.send(Server.riddles.set_knows(second, id_of(kin.organizer, "ivy"), true))
    anonymous().send(Server.reset.set_password(mailed_code("ivy", since), "a-password"))
    expect marked_names(kin, second) == ["ivy"]

    kin.deal_to(second, [kin.al, kin.cy])
    expect kin.organizer.open_tab("/desk/{third}").texts(css(".team strong")).has("ivy")
  })
}

test "an organizer can tell a father from his son when marking who knows a story" {
  play(() => {
    kin = gather(["John", "John", "bo", "cy"])
    number = kin.write()
    tab = kin.organizer.open_tab("/desk/{number}")
    tab.type(field, "john")
    offered = tab.texts(css("[role=option]"))
    expect offered.size == 2 and offered[0] != offered[1]

    tab.click(role(:option, "John (North, al@example.com)"))
    expect kin.organizer.send(Server.desk.overview(number)).knowers.map(it => it.id) == [kin.al.id]
  })
}

// People choose their own names, so a name may read like anyone else's name or label.
table Alias | text: Str {
  john      | "John"
  padded    | " John "
  cyrillic  | "J\u{43e}hn"
  labeled   | "John (North)"
}

type Position = Int where 0 <= it < 4

test "whatever relatives call themselves, the one who is picked by address is marked" (
  aliases: [Alias; 4],
  at: Position,
) {
  set_time_limit(3m)
  play(() => {
    kin = gather(aliases.map(alias => alias.text))
    players = [kin.ann, kin.al, kin.bo, kin.cy]
    kin.place(kin.cy, Placement { branch_id: none })
    address = "{["ann", "al", "bo", "cy"][at]}@example.com"

    number = kin.write()
    tab = kin.organizer.open_tab("/desk/{number}")
    tab.type(field, "hn")
    offered = tab.texts(css("[role=option]")).filter(label => label.contains(address))
    expect offered.size == 1
    tab.click(role(:option, offered[0]))
    expect kin.organizer.send(Server.desk.overview(number)).knowers.map(it => it.id)
      == [players[at].id]
    expect tab.has_text(css(".chip"), address)
  })
}

// ## A mark that's slow

test "a deal doesn't overtake a mark that was made before it" {
  play(() => {
    kin = gather()
    number = kin.write()
    tab = kin.organizer.open_tab("/desk/{number}")
    tab.set_network(:late_request(5s))
    for cousin in [Cousin.cy, Cousin.bo] { mark(tab, cousin) }
    tab.click("Deal this riddle")
    wait(45s)
    expect kin.bo.room(number) fails e and e.message == "You aren't on this riddle's team."
    expect tab.is_visible("Not dealt yet") and tab.has_text(css("main"), "from one branch")
  })
}

type NextInLine = Cousin where it != :bo
type SlowToggles = List<NextInLine> where it.size <= 4
type Trouble = slow_there | slow_back | offline

// Ann and Bo hold riddle 1. So Al and Cy are next in line, for its envelopes and for riddle 2.
test "marks count from when they're made, whatever is pressed next and however slow the network is" (
  toggles: SlowToggles,
  trouble: Trouble,
  passes_on: Bool,
) {
  set_time_limit(3m)
  number = if passes_on { 1 } else { 2 }
  play(() => {
    kin = gather()
    _ = (kin.deal_first(), kin.write())
    tab = kin.organizer.open_tab("/desk/{number}")
    match trouble {
      :slow_there => tab.set_network(:late_request(5s), optional: true)
      :slow_back => tab.set_network(:late_reply(5s), optional: true)
      :offline => tab.set_network(:offline, optional: true)
    }

    var marked = Set<Text>()
    for cousin in toggles {
      if marked.swap_remove(cousin.name) {
        tab.click("Remove: {cousin.label}")
      } else {
        marked.add(cousin.name)
        mark(tab, cousin)
      }
    }

    if passes_on {
      tab.click("Pass on ann's envelope")
      tab.click("Pass it on")
    } else {
      tab.click("Deal this riddle")
    }

    tab.set_network(:ok)
    wait(45s)
    expect Set.of(marked_names(kin, number)) == marked
    expect not team_names(kin, number).any(name => marked.has(name))
  })
}

// ## A mark that's lost

test "a deal that's pressed in an outage doesn't outlive the mark before it" {
  outage_after_press = each(10s, 20s, 40s)
  play(() => {
    kin = gather()
    tab = kin.organizer.open_tab("/desk/{kin.write()}")
    since = checkpoint()
    tab.set_network(:offline)
    mark(tab, :bo)
    wait(15s)
    tab.click("Deal this riddle")
    wait(outage_after_press)
    tab.set_network(:ok)
    wait(1m)
    expect team_names(kin, 1) == [] and turns_so_far(kin) == 0
    expect mailed(since) == []

    if outage_after_press != 10s {
      expect says_is_lost(tab, :bo) and says(tab, "Nothing was dealt.")
      expect marked_names(kin, 1) == [] and not is_shown_marked(tab, :bo)
      mark(tab, :bo)
    }

    expect marked_names(kin, 1) == ["bo"] and not says_is_lost(tab, :bo)
    tab.click("Deal this riddle")
    expect team_names(kin, 1) == ["ann", "cy"] and not says(tab, "Nothing was dealt.")
  })
}

test "a Pass on that's pressed in an outage doesn't outlive the marks before it" {
  play(() => {
    kin = gather()
    tab = kin.organizer.open_tab("/desk/{kin.deal_first()}")
    tab.set_network(:offline)
    for cousin in [Cousin.al, Cousin.cy] { mark(tab, cousin) }
    wait(15s)
    tab.click("Pass on ann's envelope")
    tab.click("Pass it on")
    wait(20s)
    tab.set_network(:ok)
    wait(1m)
    expect team_names(kin, 1) == ["ann", "bo"] and turns_so_far(kin) == 2
    expect says_is_lost(tab, :al) and says_is_lost(tab, :cy) and says(tab, "Nothing was passed on.")
    expect tab.count(css(".chip")) == 0

    mark(tab, :al)
    tab.click("Pass on ann's envelope")
    tab.click("Pass it on")
    expect team_names(kin, 1) == ["cy", "bo"]
  })
}

test "a mark that's lost while Pass on waits to be confirmed still stops it" {
  play(() => {
    kin = gather()
    tab = kin.organizer.open_tab("/desk/{kin.deal_first()}")
    tab.set_network(:offline)
    mark(tab, :al)
    tab.click("Pass on ann's envelope")
    wait(45s)
    tab.set_network(:ok)
    tab.click("Pass it on")
    expect team_names(kin, 1) == ["ann", "bo"]
    expect says_is_lost(tab, :al) and says(tab, "Nothing was passed on.")
  })
}

test "a mark that another organizer takes off, unseen, stops Pass on" {
  play(() => {
    kin = gather()
    kin.mark(kin.deal_first(), [kin.al])
    tab = kin.organizer.open_tab("/desk/1")
    tab.set_network(:offline)
    invited("di", :organizer).0.send(Server.riddles.set_knows(1, kin.al.id, false))
    tab.click("Pass on ann's envelope")
    tab.click("Pass it on")
    tab.set_network(:ok)
    wait(15s)
    expect team_names(kin, 1) == ["ann", "bo"] and not is_shown_marked(tab, :al)
    expect says(tab, "Nothing was passed on. Your screen showed al as knowing this story")
  })
}

type Outage = offline | server_down | writes_lost | replies_lost | marks_lost

fn begin(outage: Outage, tab: BrowserTab) {
  always = test_server.every_time
  match outage {
    :offline => tab.set_network(:offline, optional: true)
    :server_down => kill()
    :writes_lost => tab.set_network(:lost_request(always), optional: true)
    :replies_lost => tab.set_network(:lost_reply(always), optional: true)
    :marks_lost => tab.set_network(:lost_request(always), only: "set_knows", optional: true)
  }
}

fn end(outage: Outage, tab: BrowserTab) {
  if outage == :server_down { start([]) } else { tab.set_network(:ok) }
}

// A call gives up after 30 seconds, so these add up to either side of that.
table Pause | time: Duration {
  brief     | 1s
  short     | 12s
  medium    | 22s
  long      | 45s
}

data Toggle { cousin: Cousin, then: Pause }

type Toggles = List<Toggle> where 1 <= it.size <= 3
type Press = deal | pass_on(before_confirming: Pause)

test "a press only goes through with every mark that the screen showed, whatever the outage" (
  outage: Outage,
  toggles: Toggles,
  press: Press,
  after_press: Pause,
) {
  set_time_limit(5m)
  play(() => {
    kin = gather()
    number = if press is :deal { kin.write() } else { kin.deal_first() }
    team = team_names(kin, number)
    tab = kin.organizer.open_tab("/desk/{number}")
    begin(outage, tab)
    for Toggle { cousin, then } in toggles {
      if is_shown_marked(tab, cousin) {
        tab.click("Remove: {cousin.label}")
      } else {
        mark(tab, cousin)
      }

      wait(then.time)
    }

    // The marks that did arrive may have left it without a team.
    if press is :deal and not tab.is_visible("Deal this riddle") { return }
    shown = Cousin.all.filter(cousin => is_shown_marked(tab, cousin))
    match press {
      :deal => tab.click("Deal this riddle")
      :pass_on(pause) => {
        tab.click("Pass on ann's envelope")
        wait(pause.time)
        tab.click("Pass it on")
      }
    }

    wait(after_press.time)
    end(outage, tab)
    wait(1m)
    (later_team, marked) = (team_names(kin, number), marked_names(kin, number))
    for cousin in shown {
      expect team.has(cousin.name) or not later_team.has(cousin.name)
      if not marked.has(cousin.name) {
        expect later_team == team
        expect says(tab, "The mark for {cousin.label} ")
        expect says(
          tab,
          if press is :deal { "Nothing was dealt." } else { "Nothing was passed on." },
        )
      }
    }

    expect Cousin.all.all(cousin => is_shown_marked(tab, cousin) == marked.has(cousin.name))
  })
}

// ## Taking a mark off

// Bo and Al are marked, in that order.
fn open_with_two_marks(kin: Family) -> BrowserTab {
  number = kin.write()
  kin.mark(number, [kin.bo, kin.al])
  kin.organizer.open_tab("/desk/{number}")
}

test "Backspace only erases what was typed, and a name's × takes off its mark alone" {
  play(() => {
    kin = gather()
    tab = open_with_two_marks(kin)
    tab.type(field, "cx")
    for _ in 0..5 { tab.press("backspace") }
    expect tab.value(field) == ""
    tab.reload()
    expect is_shown_marked(tab, :bo) and is_shown_marked(tab, :al)

    cross = "Remove: {Cousin.al.label}"
    match each("mouse", "touch", "enter", "space") {
      "mouse" => tab.click(cross)
      "touch" => tab.tap(cross)
      key => tab.press_in(cross, key)
    }

    expect marked_names(kin, 1) == ["bo"]
  })
}

// Left moves from the empty field to the names.
const keys_before = ["x", "backspace", "left", "right", "up", "down", "home", "escape"]

test "no kind of Backspace changes a mark, whichever two keys came before it" {
  set_time_limit(3m)
  backspace = each("backspace", "shift+backspace", "ctrl+backspace")
  play(() => {
    kin = gather()
    tab = open_with_two_marks(kin)
    for first in keys_before {
      for second in keys_before {
        tab.type(field, "")
        for key in [first, second, backspace] { tab.press(key) }
        expect tab.count(css(".chip")) == 2
      }
    }

    expect marked_names(kin, 1) == ["bo", "al"]
  })
}
