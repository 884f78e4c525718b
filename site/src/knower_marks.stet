// The marks of who knows a riddle's story: picking them, saving them, and sending them with a press
// that hands out an envelope. Each shows at once, while it's still being saved.
import browser
import calls { CallError }
import text_search
import widgets/combobox { Option }
import ../../src/family { NameTag }
import ../../src/people
import ../../src/riddles

pub helper knower_marks(number: Int, knowers: List<NameTag>) {
  pub live saved = knowers

  // The saved marks, as they'll be once those that are on their way have arrived.
  pub live shown_ids = {
    var ids = knowers.map(tag => tag.id)
    for call in Server.riddles.set_knows.pending {
      if call.args.number != number { continue }
      ids.retain(id => id != call.args.relative_id)
      if call.args.knows { ids.push(call.args.relative_id) }
    }

    ids
  }

  // This doesn't queue: a tab's calls are saved in order, and a mark that waited here could be
  // overtaken by a deal.
  pub action set(person: Option, knows: Bool) {
    overlap if running

    await Server.riddles.set_knows(number, person.value, knows) catch error {
      fate = fate_of_mark(knows, error.kind == :uncertain)
      fail CallError { ..error, message: "The mark for {person.label} {fate}. {reason_in(error)}" }
    }
  }

  // Makes a call that hands out an envelope. A mark that's shown may yet be lost, so the call is
  // given those, and any that were `shown_earlier`, for the server to check.
  pub fn send_with<T: Owned>(
    call: fn(List<Text>) -> T fails CallError,
    nothing_done: Str,
    shown_earlier: List<Text> = [],
  ) -> T {
    sent_ids = shown_earlier + @shown_ids
    await call(sent_ids) catch error {
      // If one of its marks isn't saved, it can't have gone through, even if its reply was lost.
      are_all_saved = sent_ids.all(id => @saved.any(tag => tag.id == id))
      if are_all_saved and error.code != "not_marked" { fail error }
      fail CallError { ..error, message: "{nothing_done} {reason_in(error)}" }
    }
  }
}

table fate_of_mark(knows: Bool, is_uncertain: Bool) -> Str {
  true  | false => "wasn't saved"
  true  | true  => "may not have been saved"
  false | false => "wasn't taken off"
  false | true  => "may not have been taken off"
}

fn reason_in(error: CallError) -> Text {
  if error.kind is :unreachable | :uncertain {
    "The server couldn't be reached."
  } else {
    error.message
  }
}

pub view KnowerPicker(marks: knower_marks) {
  var typed = ""
  live everyone = Server.family.everyone()
  live accounts = Server.people.list()
  live emails = Map.of(@accounts else [], person => (person.id, person.email))
  live choices = @everyone.map(members => members.map(member => member.tag))
  live options = @choices.map(tags => {
    tags.filter(tag => text_search.contains(tag.name, @typed)).map(tag => as_option(tag, @emails))
  })

  live chosen = {
    known = marks.saved + (@choices else [])
    marks.shown_ids
      .filter_map(id => known.first_where(tag => tag.id == id))
      .map(tag => as_option(tag, @emails))
  }

  // This sends only what the person changed, so that it can't undo another organizer's marks.
  fn save(shown: List<Option>, wanted: List<Option>) {
    for option in shown + wanted {
      if shown.has(option) != wanted.has(option) { marks.set(option, wanted.has(option)) }
    }
  }

  <div class="card stack">
    <hgroup>
      <h2><label for="knowers">"Who already knows this story?"</label></h2>
      <p>"They're never dealt this riddle."</p>
    </hgroup>
    <div on.mount={keep_backspace_for_text(element)}>
      <combobox.MultiSelect
        id="knowers"
        placeholder="Type a name"
        chosen={@chosen}
        options={@options}
        no_options="Nobody else has that name."
        on.search={@typed = value}
        on.change={save(@chosen, value)}
      />
    </div>
  </div>
}

// MultiSelect removes a name at Backspace, and here that would be saved at once. So it isn't told
// of that key, which the browser still uses to erase what was typed.
fn keep_backspace_for_text(picker: HTMLElement) {
  picker.on_keydown(
    event => if event.key == "Backspace" { event.stop_propagation() },
    capture: true,
  )
}

// Names repeat, even within a branch, and marking the wrong person would spoil a riddle. No two
// people share an address.
fn as_option(tag: NameTag, emails: Map<Text, Text>) -> Option {
  details = [tag.branch?.name, emails.get(tag.id)].filter_map(it => it)
  label = if details.is_empty() { "{tag.name}" } else { "{tag.name} ({details.join(", ")})" }
  Option { value: tag.id, label }
}
