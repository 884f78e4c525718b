// Where an organizer marks who knows a riddle, and deals it.
import browser
import calls
import icons { Icon }
import text_search
import widgets/combobox { Option }
import widgets/toasts
import ../../src/dealing
import ../../src/desk { Overview, Proposal }
import ../../src/family { NameTag }
import ../../src/people
import ./knower_marks { knower_marks }
import ./tags { Relative }

pub view DealPanel(overview: Overview, marks: knower_marks) {
  <div class="card stack"><KnowerPicker marks={marks}/></div>
  <div class="card stack">
    <h2>"If you deal it now"</h2>
    match overview.outlook {
      :ready(proposal) => <ProposedTeam proposal={proposal} marks={marks}/>
      :blocked(reason) => {
        <p class="alert warning">{reason}</p>
        <a href="/people">"Invite more relatives, or check their branches"</a>
      }
      :dealt(_) => {}
    }
  </div>
}

pub view KnowerPicker(marks: knower_marks) {
  var typed = ""
  live everyone = Server.family.everyone()
  live accounts = Server.people.list()
  live emails = Map.of(@accounts else [], person => (person.id, person.email))
  live choices = @everyone.map(members => members.map(member => member.tag))
  live options = @choices.map(tags => {
    tags.filter(tag => text_search.contains(tag.name, @typed)).map(tag => as_option(tag, @emails))
  })

  live chosen = {
    known = marks.saved + (@choices else [])
    marks.shown_ids
      .filter_map(id => known.first_where(tag => tag.id == id))
      .map(tag => as_option(tag, @emails))
  }

  // This sends only what the person changed, so that it can't undo another organizer's marks.
  fn save(shown: List<Option>, wanted: List<Option>) {
    for option in shown + wanted {
      if shown.has(option) != wanted.has(option) { marks.set(option, wanted.has(option)) }
    }
  }

  <hgroup>
    <h2><label for="knowers">"Who already knows this story?"</label></h2>
    <p>"They're never dealt this riddle."</p>
  </hgroup>
  <div on.mount={keep_backspace_for_text(element)}>
    <combobox.MultiSelect
      id="knowers"
      placeholder="Type a name"
      chosen={@chosen}
      options={@options}
      no_options="Nobody else has that name."
      on.search={@typed = value}
      on.change={save(@chosen, value)}
    />
  </div>
}

// MultiSelect removes a name at Backspace, and here that would be saved at once. So it isn't told
// of that key, which the browser still uses to erase what was typed.
fn keep_backspace_for_text(picker: HTMLElement) {
  picker.on_keydown(
    event => if event.key == "Backspace" { event.stop_propagation() },
    capture: true,
  )
}

// Names repeat, even within a branch, and marking the wrong person would spoil a riddle. No two
// people share an address.
fn as_option(tag: NameTag, emails: Map<Text, Text>) -> Option {
  details = [tag.branch?.name, emails.get(tag.id)].filter_map(it => it)
  label = if details.is_empty() { "{tag.name}" } else { "{tag.name} ({details.join(", ")})" }
  Option { value: tag.id, label }
}

view ProposedTeam(proposal: Proposal, marks: knower_marks) {
  live decision = calls.deciding_on(proposal.plan)

  <ul class="list team">
    for pick in proposal.picks key pick.tag.id {
      <li><Relative tag={pick.tag}><small>{teams_so_far(pick.team_count)}</small></Relative></li>
    }
  </ul>
  if proposal.skips_the_line {
    <p class="muted">
      "Everyone at the front of the line is from one branch, so the last place goes to someone from another, ahead of their turn."
    </p>
  } else {
    <p class="muted">"Those who have been on the fewest teams come first."</p>
  }
  <button
    class="primary"
    on.click={
      marked_ids = marks.shown_ids
      await Server.dealing.deal(@decision.seen, marked_ids: marked_ids) catch error {
        fail marks.explain(error, marked_ids, "Nothing was dealt.")
      }

      toasts.show("The envelopes are on their way.", kind: :success)
    }
  >
    <Icon name={icons.send}/>
    "Deal this riddle"
  </button>
}

fn teams_so_far(count: Int) -> Text {
  if count == 0 { "No teams so far" } else { "{count.with_noun("team", "teams")} so far" }
}
