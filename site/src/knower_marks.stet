// The marks of who knows a riddle. Each shows at once, while it's still being saved.
import calls { CallError }
import widgets/combobox { Option }
import ../../src/family { NameTag }
import ../../src/riddles

pub helper knower_marks(number: Int, knowers: List<NameTag>) {
  pub live saved = knowers

  // The saved marks, as they'll be once those that are on their way have arrived. Any of those may
  // be lost, so a press that hands out an envelope sends these for the server to check.
  pub live shown_ids = {
    var ids = knowers.map(tag => tag.id)
    for call in Server.riddles.set_knows.pending {
      if call.args.number != number { continue }
      ids.retain(id => id != call.args.relative_id)
      if call.args.knows { ids.push(call.args.relative_id) }
    }

    ids
  }

  // This doesn't queue: a tab's calls are saved in order, and a mark that waited here could be
  // overtaken by a deal.
  pub action set(person: Option, knows: Bool) {
    overlap if running

    await Server.riddles.set_knows(number, person.value, knows) catch error {
      fate = fate_of_mark(knows, error.kind == :uncertain)
      fail CallError { ..error, message: "The mark for {person.label} {fate}. {reason_in(error)}" }
    }
  }

  // What to say of a press that failed. If one of its marks isn't saved, it can't have gone
  // through, even if its reply was lost.
  pub fn explain(error: CallError, sent_ids: [Text], nothing_done: Str) -> CallError {
    are_all_saved = sent_ids.all(id => @saved.any(tag => tag.id == id))
    if are_all_saved and error.code != "not_marked" { return error }
    CallError { ..error, message: "{nothing_done} {reason_in(error)}" }
  }
}

table fate_of_mark(knows: Bool, is_uncertain: Bool) -> Str {
  true  | false => "wasn't saved"
  true  | true  => "may not have been saved"
  false | false => "wasn't taken off"
  false | true  => "may not have been taken off"
}

fn reason_in(error: CallError) -> Text {
  if error.kind is :unreachable | :uncertain {
    "The server couldn't be reached."
  } else {
    error.message
  }
}
