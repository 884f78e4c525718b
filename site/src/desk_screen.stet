// The organizers' list of riddles.
import fields
import icons { Icon }
import locale
import extra/data_table
import widgets/dialog
import ../../src/desk { Entry, Stage }
import ../../src/schedule
import ../../src/spreading
import ./layout { Shell }
import ./spread_form { SpreadDialog }

view DeskScreen() at "/desk" in Shell {
  live entries = await Server.desk.list()

  <title>"Riddles"</title>
  <header>
    <hgroup>
      <h1>"Riddles"</h1>
      <p>"Write them from her stories, and deal them yourself or give them days."</p>
    </hgroup>
    <a class="button primary" href="/write"><Icon name={icons.feather}/>"Write a riddle"</a>
  </header>
  <dl class="stats">
    for stage in Stage.all {
      <div>
        <dt>{stage_label(stage)}</dt><dd>"{@entries.count(entry => entry.stage == stage)}"</dd>
      </div>
    }
  </dl>
  <ScheduleButtons entries={@entries}/>
  <RiddleTable entries={@entries}/>
}

view ScheduleButtons(entries: List<Entry>) {
  // The dialog is open while there is one.
  var suggested: spreading.Span? = none

  <div class="row">
    <button on.click={@suggested = await Server.spreading.suggestion()}>
      <Icon name={icons.calendar_range}/>"Spread over the countdown"
    </button>
    if entries.any(entry => entry.day is not none) {
      <button class="ghost" on.click={clear_all_days()}>"Clear all days"</button>
    }
  </div>
  if @suggested is some(span) {
    <SpreadDialog suggested={span} entries={entries} on.close={@suggested = none}/>
  }
}

action clear_all_days() {
  skip if running

  detail = "The countdown then deals nothing until you give new days. Riddles that are being played carry on."
  if await dialog.confirm(
    "Clear every riddle's day?",
    detail,
    accept: "Clear them",
    is_destructive: true,
  ) {
    await Server.schedule.clear_all()
  }
}

table stage_label(stage: Stage) -> Str {
  :draft   => "Not dealt yet"
  :in_play => "Being played"
  :solved  => "Solved"
}

table stage_tone(stage: Stage) -> Literal {
  :draft   => ""
  :in_play => "warning"
  :solved  => "success"
}

pub view StageBadge(stage: Stage) {
  <span class="badge {stage_tone(stage)}">{stage_label(stage)}</span>
}

// The column "When" shows `when` and `is_held`, and sorts by `position`.
data RiddleRow {
  number: Int,
  title: Text,
  stage: Stage,
  when: Text,
  is_held: Bool,
  position: Int?,
  team: Text,
  waiting_on: Text,
}

RiddleRow is fields.Fields

fn RiddleRow.new(entry: Entry) -> RiddleRow {
  is_waiting = entry.stage == :in_play and entry.sealed_count > 0
  (when, position) = place_in_time(entry)
  RiddleRow {
    number: entry.number,
    title: entry.title,
    stage: entry.stage,
    when,
    is_held: entry.is_held,
    position,
    team: locale.list(entry.team),
    waiting_on: if is_waiting { entry.sealed_count.with_noun("envelope", "envelopes") } else { "" },
  }
}

// Those that have been played longest come first, and then the days in order.
fn place_in_time(entry: Entry) -> (Text, Int?) {
  if entry.days_played is some(days) {
    return ("Played for {days.with_noun("day", "days")}", -days)
  }

  day = entry.day else return ("", none)
  (locale.date(day), day.day_number())
}

view RiddleTable(entries: List<Entry>) {
  // Those on one day are in the order that they're dealt, and those with no place are newest first.
  live rows = entries
    .map(entry => RiddleRow(entry))
    .sorted_by(row => if row.position is none { -row.number } else { row.number })
  live stages =
    Stage.all.map(stage => data_table.FilterOption { value: stage.name, label: stage_label(stage) })
  live columns = [
    data_table.column("title", "Story", cell_class: "wrap"),
    data_table.column("number", "Riddle"),
    data_table.column("stage", "Stage", options: @stages),
    data_table.column("position", "When", searchable: false, also_shows: ["when", "is_held"]),
    data_table.column("team", "Team", cell_class: "wrap"),
    data_table.column("waiting_on", "Unopened"),
  ]
  live table = data_table.table(@rows, row => "{row.number}", @columns, default_sort: "position")

  <data_table.DataTable
    table={@table}
    label="Riddles"
    empty="No riddles yet. Start with a story that only a few have heard."
  >
    view cell(row, field) {
      match field {
        "title" => <a class="row-link" href="/desk/{row.number}">{row.title}</a>
        "stage" => <StageBadge stage={row.stage}/>
        "position" if row.is_held => {
          <span>{row.when}</span> " " <span class="badge danger">"Held"</span>
        }
        "position" => "{row.when}"
        else => "{@table.cell_text(row, field)}"
      }
    }
  </data_table.DataTable>
}
