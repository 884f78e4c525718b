// How a relative and their branch are named, on every screen.
import avatar { Avatar }
import ../../src/family { BranchTag, NameTag }

pub view BranchBadge(branch: BranchTag?) {
  if branch is some(known) { <span class="badge hue-{known.hue}">{known.name}</span> }
}

// `children` goes under the name.
pub view Relative(tag: NameTag, children: view()) {
  <div class="relative">
    <Avatar name={tag.name}/>
    <div>
      <p class="row">
        <strong>{display_name(tag)}</strong>
        <BranchBadge branch={tag.branch}/>
      </p>
      children()
    </div>
  </div>
}

pub view Faces(tags: List<NameTag>) {
  <span class="faces" aria-hidden="true">
    for tag in tags { <Avatar name={tag.name}/> }
  </span>
}

pub fn display_name(tag: NameTag) -> Text {
  if tag.is_me { "{tag.name} (you)" } else { tag.name }
}
