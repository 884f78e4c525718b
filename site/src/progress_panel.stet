// How a riddle's team is getting on, as organizers see it.
import widgets/relative_time { RelativeTime }
import ../../src/desk { Progress }
import ./team_list { TeammateRow }

pub view ProgressPanel(progress: Progress) {
  <div class="card stack">
    <hgroup>
      <h2>"The team"</h2>
      <p>"Dealt " <RelativeTime at={progress.dealt_at} is_past={true}/></p>
    </hgroup>
    <ul class="list team">
      for teammate in progress.team key teammate.tag.id { <TeammateRow teammate={teammate}/> }
    </ul>
  </div>
}
