// A team's members, and how to reach each of them.
import icons { Icon }
import ../../src/rooms { Teammate }
import ./tags { Relative }

// `children` goes at the end of the row.
pub view TeammateRow(teammate: Teammate, children: view()) {
  <li>
    <Relative tag={teammate.tag}>
      if not teammate.about.is_blank() { <p class="muted">{teammate.about}</p> }
      if not teammate.contact.is_blank() {
        <p class="contact"><Icon name={icons.message_circle}/>{teammate.contact}</p>
      }
    </Relative>
    if teammate.has_opened {
      <span class="status success">"Opened"</span>
    } else {
      <span class="status warning">"Sealed"</span>
    }
    children()
  </li>
}
