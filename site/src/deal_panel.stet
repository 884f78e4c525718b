// Where an organizer sees the team that a riddle would get, and deals it.
import calls
import icons { Icon }
import widgets/toasts
import ../../src/dealing
import ../../src/desk { Overview, Proposal }
import ./knower_marks { knower_marks }
import ./tags { Relative }

pub view DealPanel(overview: Overview, marks: knower_marks) {
  <div class="card stack">
    <h2>"If you deal it now"</h2>
    match overview.outlook {
      :ready(proposal) => <ProposedTeam proposal={proposal} marks={marks}/>
      :blocked(reason) => {
        <p class="alert warning">{reason}</p>
        <a href="/people">"Invite more relatives, or check their branches"</a>
      }
      :dealt(_) => {}
    }
  </div>
}

view ProposedTeam(proposal: Proposal, marks: knower_marks) {
  live decision = calls.deciding_on(proposal.plan)

  <ul class="list team">
    for pick in proposal.picks key pick.tag.id {
      <li><Relative tag={pick.tag}><small>{teams_so_far(pick.team_count)}</small></Relative></li>
    }
  </ul>
  if proposal.skips_the_line {
    <p class="muted">
      "Everyone at the front of the line is from one branch, so the last place goes to someone from another, ahead of their turn."
    </p>
  } else {
    <p class="muted">"Those who have been on the fewest teams come first."</p>
  }
  <button
    class="primary"
    on.click={
      await marks.send_with(
        ids => await Server.dealing.deal(@decision.seen, marked_ids: ids),
        nothing_done: "Nothing was dealt.",
      )

      toasts.show("The envelopes are on their way.", kind: :success)
    }
  >
    <Icon name={icons.send}/>
    "Deal this riddle"
  </button>
}

fn teams_so_far(count: Int) -> Text {
  if count == 0 { "No teams so far" } else { "{count.with_noun("team", "teams")} so far" }
}
