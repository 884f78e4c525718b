// The riddles that are waiting for an organizer.
import locale
import ../../src/needs { Held, Stalled }

pub view NeedsYou() {
  live loaded_held = Server.needs.held()
  live loaded_stalled = Server.needs.stalled()

  (some(held), some(stalled)) = (@loaded_held, @loaded_stalled) else return

  if held.is_empty() and stalled.is_empty() { return }

  <div class="card stack needs-you">
    <h2>"Needs you"</h2>
    <ul class="list">
      for riddle in held {
        <Need number={riddle.number} title={riddle.title} detail={about_held(riddle)}>
          <span class="badge danger">"Held"</span>
        </Need>
      }
      for riddle in stalled {
        <Need number={riddle.number} title={riddle.title} detail={about_stalled(riddle)}>
          <span class="badge warning">"Unsolved"</span>
        </Need>
      }
    </ul>
  </div>
}

// `children` goes at the end of the row.
view Need(number: Int, title: Str, detail: Str, children: view()) {
  <li>
    <div>
      <a href="/desk/{number}">"Riddle {number}: {title}"</a>
      <small>{detail}</small>
    </div>
    children()
  </li>
}

fn about_held(riddle: Held) -> Text {
  next_try = "at 9:00 on {locale.date(riddle.retry_day)}"
  reason = riddle.reason
    else return "It couldn't have a team, but now it can. It will be dealt {next_try}."
  "{reason} It will be tried again {next_try}."
}

fn about_stalled(riddle: Stalled) -> Text {
  dealt = "Dealt on {locale.moment_date(riddle.dealt_at)}."
  if riddle.sealed.is_empty() { return "{dealt} Every envelope is open." }
  "{dealt} Still sealed: {locale.list(riddle.sealed)}."
}
