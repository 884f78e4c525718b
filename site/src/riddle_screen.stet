// One riddle, as organizers see it.
import calls
import icons { Icon }
import router
import widgets/dialog
import ../../src/desk { Overview }
import ../../src/party
import ../../src/riddles { Manuscript }
import ./day_form { DayCard }
import ./deal_panel { DealPanel }
import ./desk_screen { StageBadge }
import ./knower_marks { KnowerPicker, knower_marks }
import ./layout { Shell }
import ./photo { PhotoPicker }
import ./progress_panel { ProgressPanel }

view RiddleScreen(number: Int) at "/desk/{number}" in Shell {
  live overview = await Server.desk.overview(number)
  live details = await Server.party.details()
  live marks = knower_marks(number, @overview.knowers)

  <title>{@overview.manuscript.title}</title>
  <header>
    <hgroup>
      <h1>{@overview.manuscript.title}</h1>
      <p class="row">"Riddle {number}" <StageBadge stage={@overview.stage}/></p>
    </hgroup>
    if @overview.stage == :draft {
      <DeleteButton number={number} manuscript={@overview.manuscript}/>
    }
    if @overview.stage == :solved {
      <a class="button" href="/book/{number}">"See it in the book"</a>
    }
    <a class="button" href="/desk/{number}/edit"><Icon name={icons.pencil}/>"Edit"</a>
  </header>
  <div class="columns top">
    <div class="stack">
      if @overview.outlook is :dealt(progress) {
        <ProgressPanel
          number={number}
          progress={progress}
          marks={@marks}
          is_solved={@overview.stage == :solved}
        />

        // A mark still matters, since an envelope may be passed on.
        if @overview.stage == :in_play { <KnowerPicker marks={@marks}/> }
      } else {
        <KnowerPicker marks={@marks}/>
        <DealPanel overview={@overview} marks={@marks}/>
        <DayCard
          number={number}
          day={@overview.day}
          is_held={@overview.is_held}
          zone={@details?.zone}
        />
      }
    </div>
    <div class="stack"><Words number={number} overview={@overview}/></div>
  </div>
}

view Words(number: Int, overview: Overview) {
  live written = overview.manuscript

  <div class="card stack">
    <p class="eyebrow">"The riddle"</p>
    <p class="question">{@written.question}</p>
    <ol class="clues">
      for i, clue in @written.clues {
        <li><small>{clue_label(overview, i)}</small>{clue.text}</li>
      }
    </ol>
    <p>
      "Answer: " <strong>{@written.answer}</strong>
      if not @written.other_answers.is_empty() {
        <span class="muted">" (or {@written.other_answers.map(it => Text(it)).join(" or ")})"</span>
      }
    </p>
  </div>
  <div class="card stack">
    <p class="eyebrow">
      "The story" if @written.year is some(year) { ", {year}" }
    </p>
    <p class="prose">{@written.story}</p>
    <PhotoPicker number={number} photo_id={overview.photo_id}/>
  </div>
}

fn clue_label(overview: Overview, position: Int) -> Text {
  if overview.outlook is :dealt(progress) and progress.team.get(position) is some(holder) {
    return "{holder.tag.name}'s clue"
  }

  "Clue {position + 1}"
}

view DeleteButton(number: Int, manuscript: Manuscript) {
  live decision = calls.deciding_on(manuscript)

  <button
    class="ghost"
    on.click={
      detail = "Its story and its clues will be gone for good."
      if await dialog.confirm(
        "Delete this riddle?",
        detail,
        accept: "Delete riddle",
        is_destructive: true,
      ) {
        await Server.riddles.delete(number, @decision.seen)
        router.replace("/desk")
      }
    }
  >
    "Delete"
  </button>
}
