// What a team and the organizers both see: its members, its wrong answers and its hints.
import icons { Icon }
import widgets/relative_time { RelativeTime }
import ../../src/rooms { Teammate, WrongAnswer }
import ./tags { Relative }

// `children` goes at the end of the row.
pub view TeammateRow(teammate: Teammate, children: view()) {
  <li>
    <Relative tag={teammate.tag}>
      if not teammate.about.is_blank() { <p class="muted">{teammate.about}</p> }
      if not teammate.contact.is_blank() {
        <p class="contact"><Icon name={icons.message_circle}/>{teammate.contact}</p>
      }
    </Relative>
    <span class="seat">
      if teammate.has_opened {
        <span class="status success">"Opened"</span>
      } else {
        <span class="status warning">"Sealed"</span>
      }
      children()
    </span>
  </li>
}

pub view WrongAnswerRow(answer: WrongAnswer, children: view()) {
  <li>
    <div>
      {answer.text} <small>"{answer.author}, " <RelativeTime at={answer.at} is_past={true}/></small>
    </div>
    children()
  </li>
}

pub view Hints(hints: List<Text>) {
  if not hints.is_empty() {
    <ol class="clues hints">
      for i, hint in hints key i { <li><small>"A hint from an organizer"</small>{hint}</li> }
    </ol>
  }
}
