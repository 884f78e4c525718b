// The family, as every relative sees it.
import server/backend { User }
import ./access { Viewer }
import ./state { State }

// `hue` is from 1 to 6, and gives a branch the same color on every screen.
pub data BranchTag { key id: Text, name: Text, hue: Int }

// A relative as they're named on any screen.
pub data NameTag { key id: Text, name: Text, branch: BranchTag?, is_me: Bool }

pub data Member { tag: NameTag, about: Text, team_count: Int, is_invited: Bool }

export query branches(user: User, db: State) -> List<BranchTag> {
  branch_tags(db, access.viewer_for(db, user))
}

export query everyone(user: User, db: State) -> List<Member> {
  viewer = access.viewer_for(db, user)
  access.family(db, viewer).map((id, relative) => Member {
    tag: name_tag(db, viewer, id),
    about: relative.profile.about,
    team_count: db.team_count(id),
    is_invited: relative.standing == :invited,
  })
}

fn branch_tags(db: State, viewer: Viewer) -> List<BranchTag> {
  var tags = List<BranchTag>()
  for id, branch in access.branches(db, viewer) {
    tags.push(BranchTag { id, name: branch.name, hue: tags.size % 6 + 1 })
  }

  tags
}

pub fn name_tag(db: State, viewer: Viewer, id: Str) -> NameTag {
  branch_id = access.branch_of(db, viewer, id)
  NameTag {
    id,
    name: access.name_of(db, viewer, id),
    branch: branch_tags(db, viewer).first_where(branch => branch.id == branch_id),
    is_me: id == viewer.id,
  }
}
