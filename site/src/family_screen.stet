// Everyone in the family, branch by branch.
import avatar { Avatar }
import locale
import ../../src/family { Member }
import ./layout { Shell }
import ./tags { display_name }

view FamilyScreen() at "/family" in Shell {
  live everyone = await Server.family.everyone()
  live branches = await Server.family.branches()

  <title>"The family"</title>
  <header>
    <hgroup>
      <h1>"The family"</h1>
      <p>"Who's who, branch by branch. " <a href="/account">"Add a line about yourself."</a></p>
    </hgroup>
  </header>
  <div class="branches">
    for branch in @branches {
      <BranchCard
        name={branch.name}
        hue={branch.hue}
        members={@everyone.filter(member => member.tag.branch?.id == branch.id)}
      />
    }
    unplaced = @everyone.filter(member => member.tag.branch is none)
    if not unplaced.is_empty() {
      <BranchCard name="Also here" hue={0} members={unplaced}/>
    }
  </div>
}

view BranchCard(name: Str, hue: Int, members: List<Member>) {
  <div class="card stack branch" role="group" aria-label={name}>
    <div class="row">
      <h2>{name}</h2>
      <span class="badge hue-{hue} end">{members.size.with_noun("relative", "relatives")}</span>
    </div>
    if members.is_empty() { <p class="muted">"Nobody from this branch is here yet."</p> }
    for member in by_name(members) key member.tag.id {
      <div class="relative">
        <Avatar name={member.tag.name}/>
        <div>
          <p class="row">
            <strong>{display_name(member.tag)}</strong>
            if member.team_count > 0 {
              <small class="muted">{member.team_count.with_noun("team", "teams")}</small>
            }
            if member.is_invited { <small class="muted">"Invited"</small> }
          </p>
          if not member.about.is_blank() { <p class="muted">{member.about}</p> }
        </div>
      </div>
    }
  </div>
}

fn by_name(take members: List<Member>) -> List<Member> {
  locale.sort_by(edit members, member => member.tag.name)
  members
}
