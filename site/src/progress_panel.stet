// How a riddle's team is getting on, and what an organizer can do to help.
import widgets/dialog
import widgets/relative_time { RelativeTime }
import widgets/toasts
import ../../src/desk { Progress }
import ../../src/family { NameTag }
import ../../src/helping
import ../../src/rooms { WrongAnswer }
import ./knower_marks { knower_marks }
import ./layout { LongField }
import ./team_list { Hints, TeammateRow, WrongAnswerRow }

pub view ProgressPanel(number: Int, progress: Progress, marks: knower_marks, is_solved: Bool) {
  <div class="card stack">
    <hgroup>
      <h2>"The team"</h2>
      <p>"Dealt " <RelativeTime at={progress.dealt_at} is_past={true}/></p>
    </hgroup>
    <ul class="list team">
      for teammate in progress.team key teammate.tag.id {
        <TeammateRow teammate={teammate}>
          if not is_solved and not teammate.has_opened {
            <button
              class="small"
              aria-label="Pass on {teammate.tag.name}'s envelope"
              on.click={pass_on(number, teammate.tag, marks)}
            >
              "Pass on"
            </button>
          }
        </TeammateRow>
      }
    </ul>
    if not is_solved {
      if progress.team.any(teammate => teammate.has_opened) {
        <button on.click={open_story(number)}>"Open the story"</button>
      } else {
        <button on.click={take_back(number)}>"Take this deal back"</button>
      }
    }
  </div>
  if not is_solved {
    if not progress.wrong_answers.is_empty() {
      <NearMisses number={number} tried={progress.wrong_answers}/>
    }
    <HintForm number={number} hints={progress.hints}/>
  }
}

view NearMisses(number: Int, tried: List<WrongAnswer>) {
  <div class="card stack">
    <h2>"Their answers so far"</h2>
    <ul class="list">
      for answer in tried {
        <WrongAnswerRow answer={answer}>
          <button class="small" aria-label="Accept {answer.text}" on.click={accept(number, answer)}>
            "Close enough"
          </button>
        </WrongAnswerRow>
      }
    </ul>
  </div>
}

view HintForm(number: Int, hints: List<Text>) {
  <form
    class="card"
    on.submit={
      await Server.helping.hint(number, form)
      form.reset()
    }
  >
    <h2>"Are they stuck?"</h2>
    <Hints hints={hints}/>
    <LongField label="A hint for the whole team" name="text" required/>
    <button>"Send hint"</button>
  </form>
}

action pass_on(number: Int, holder: NameTag, marks: knower_marks) {
  skip if running

  // A mark can be lost while they read the question, so those from before it count too.
  shown_earlier = copy marks.shown_ids
  detail = "{holder.name} leaves this team without seeing the clue, and the next in line takes their place."
  if await dialog.confirm("Pass this envelope on?", detail, accept: "Pass it on") {
    name = await marks.send_with(
      ids => await Server.helping.pass_on(number, holder.id, marked_ids: ids),
      nothing_done: "Nothing was passed on.",
      shown_earlier: shown_earlier,
    )

    toasts.show("{name} has the envelope now.", kind: :success)
  }
}

action take_back(number: Int) {
  skip if running

  detail = "Nobody has seen a clue yet. You can then edit the riddle, and deal it again."
  if await dialog.confirm("Take the envelopes back?", detail, accept: "Take them back") {
    await Server.helping.take_back(number)
  }
}

action accept(number: Int, answer: WrongAnswer) {
  skip if running

  detail = "That solves the riddle, and opens its story to the whole family for good."
  if await dialog.confirm("Accept “{answer.text}”?", detail, accept: "Accept it") {
    await Server.helping.accept(number, answer.id)
  }
}

action open_story(number: Int) {
  skip if running

  detail = "The whole family can then read it, with its clues and its answer, and that's for good. The book will say that the organizers opened it."
  if await dialog.confirm("Open this story without an answer?", detail, accept: "Open it") {
    await Server.helping.open_story(number)
  }
}
