// Where an organizer writes a riddle, or changes one.
import editing { Draft }
import icons { Icon }
import router
import ../../src/desk { Stage }
import ../../src/riddles { Manuscript }
import ./layout { Field, LongField, Shell }

const fewest_clues = 2
const most_clues = 5

view WriteScreen() at "/write" in Shell {
  var draft = Draft<Manuscript>.blank().preset((edit new) => {
    for id in 0..3 { new.clues.add().id.set(id) }
  })

  <title>"Write a riddle"</title>
  <h1>"Write a riddle"</h1>
  <form
    class="manuscript"
    edits={edit @draft}
    key={1}
    on.submit={
      number = await Server.riddles.write(form)
      form.reset()
      router.push("/desk/{number}")
    }
  >
    <ManuscriptFields draft={edit @draft} stage={:draft}/>
    <footer>
      <button type="button" on.click={router.push("/desk")}>"Cancel"</button>
      <button class="primary">"Save riddle"</button>
    </footer>
  </form>
}

view RewriteScreen(number: Int) at "/desk/{number}/edit" in Shell {
  live saved = await Server.riddles.manuscript(number)
  live stage = await Server.desk.stage(number)
  var draft = Draft.of(@saved)
  var has_dropped_changes = false

  // Locking the clues doesn't take back what was typed in them, which would stop every save.
  task drop_changes_to_dealt_clues {
    restart on @stage, @draft.clues

    await next_draw()  // Another organizer's change to the clues is in the draft by then.
    if can_save_clues(@draft, @saved, @stage) { return }
    @draft.clues.set(@saved.clues)
    @has_dropped_changes = true
  }

  <title>"Edit riddle {number}"</title>
  <h1>"Edit riddle {number}"</h1>
  <form
    class="manuscript"
    edits={edit @draft}
    key={number}
    on.submit={
      await Server.riddles.rewrite(number, form)
      router.push("/desk/{number}")
    }
  >
    <ManuscriptFields draft={edit @draft} stage={@stage}/>
    if @has_dropped_changes {
      <p class="alert warning" role="alert">
        "Your changes to the clues were dropped, because this riddle was dealt while you were editing it. Everything else that you typed is still here."
      </p>
    }
    <footer>
      <button type="button" on.click={router.push("/desk/{number}")}>"Cancel"</button>
      <button class="primary">"Save riddle"</button>
    </footer>
  </form>
}

fn can_save_clues(draft: Draft<Manuscript>, saved: Manuscript, stage: Stage) -> Bool {
  match stage {
    :draft => true
    :in_play => draft.clues.value() == saved.clues
    :solved => draft.clues.map(clue => clue.id.value()) == saved.clues.map(clue => some(clue.id))
  }
}

view ManuscriptFields(edit draft: Draft<Manuscript>, stage: Stage) {
  <div class="columns top">
    <div class="card stack">
      <hgroup><h2>"The story"</h2><p>"This goes in the book once the riddle is solved."</p></hgroup>
      <Field label="Title" value={edit @draft.title} required/>
      <Field
        label="Year"
        hint="A good guess will do. It puts the story in its place in her life."
        inputmode="numeric"
        value={edit @draft.year}
      />
      <LongField label="Story" class="story-field" value={edit @draft.story} required/>
    </div>
    <div class="card stack">
      <hgroup>
        <h2>"The riddle"</h2><p>"The whole team sees the question, and each gets one clue."</p>
      </hgroup>
      <LongField label="Question" value={edit @draft.question} required/>
      <ClueFields draft={edit @draft} stage={stage}/>
      <Field
        label="Answer"
        hint="Capitals, accents and punctuation don't matter."
        value={edit @draft.answer}
        required
      />
      <OtherAnswersField draft={edit @draft}/>
    </div>
  </div>
}

view ClueFields(edit draft: Draft<Manuscript>, stage: Stage) {
  for i, clue in @draft.clues {
    <div class="clue-field">
      <LongField
        label="Clue {i + 1}"
        value={edit @draft.clues[i].text}
        readonly={stage == :in_play}
        required
      />
      if stage == :draft and @draft.clues.size > fewest_clues {
        <button
          type="button"
          class="ghost icon"
          aria-label="Remove clue {i + 1}"
          on.click={_ = @draft.clues.remove(i)}
        >
          <Icon name={icons.x}/>
        </button>
      }
    </div>
  }
  if stage == :in_play {
    <p class="muted">"The clues can't change while a team holds them."</p>
  } else if stage == :draft and @draft.clues.size < most_clues {
    <div>
      <button
        type="button"
        class="small"
        on.click={@draft.clues.add().id.set(Random.below(1 << 50))}
      >
        <Icon name={icons.plus}/>
        "Add a clue"
      </button>
    </div>
  }
}

// They go by lines, since an answer may have a comma or any other mark in it.
view OtherAnswersField(edit draft: Draft<Manuscript>) {
  // While it's being typed in, the field keeps the blank lines that the draft leaves out.
  var typing: Text? = none

  fn set_answers(typed: Str) {
    @typing = typed
    @draft.other_answers.clear()
    for line in typed.lines() {
      if not line.is_blank() { editing.enter(edit @draft.other_answers.add(), line) }
    }
  }

  <div form-part={edit @draft.other_answers}>
    <LongField
      label="Other answers that count"
      hint="Put each on a line of its own."
      value={@typing else @draft.other_answers.map(answer => answer.text()).join("\n")}
      on.input={set_answers(value)}
      on.blur={@typing = none}
    />
  </div>
}
