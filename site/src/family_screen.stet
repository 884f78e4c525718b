// Everyone in the family.
import ../../src/family
import ./layout { Shell }

view FamilyScreen() at "/" in Shell {
  live everyone = await Server.family.everyone()

  <title>"The family"</title>
  <h1>"The family"</h1>
  <ul class="list">
    for member in @everyone key member.tag.id { <li>{member.tag.name}</li> }
  </ul>
}
