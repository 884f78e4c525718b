// The family, as every relative sees it.
import server/backend { User }
import ./access
import ./state { State }

pub data Member { key id: Text, name: Text, is_me: Bool }

export query everyone(user: User, db: State) -> List<Member> {
  viewer = access.viewer_for(db, user)
  access.family(db, viewer)
    .map((id, relative) => Member { id, name: relative.name, is_me: id == viewer.id })
}
