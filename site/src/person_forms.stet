// The forms with which organizers invite people, let them in, and change their part in the game.
import editing { Draft }
import locale
import widgets/dialog
import widgets/toasts
import ../../src/family { BranchTag }
import ../../src/people { Person }
import ./layout { Field }

view BranchOptions(branches: List<BranchTag>) {
  for branch in branches { <option value={branch.id}>{branch.name}</option> }
  <option value="">"No branch (only reads along)"</option>
}

pub view InviteDialog(branches: List<BranchTag>, on.close) {
  <dialog.Dialog aria-label="Invite a relative" on.close={on.close()}>
    <form
      on.submit={
        await Server.people.invite(form)
        form.reset()
        toasts.show("The invitation is on its way.", kind: :success)
        await on.close()
      }
    >
      <h2>"Invite a relative"</h2>
      <p class="muted">
        "They get a link by email, and can be dealt in once they've used it. Teammates see this address until they give another way to reach them."
      </p>
      <Field label="Their name" name="name" required autocomplete="off"/>
      <Field label="Their email" name="email" type="email" required autocomplete="off"/>
      <label>
        "Their branch" <select name="branch_id"><BranchOptions branches={branches}/></select>
      </label>
      <footer>
        <button type="button" on.click={on.close()}>"Cancel"</button>
        <button class="primary">"Send invitation"</button>
      </footer>
    </form>
  </dialog.Dialog>
}

pub view NewcomerRow(person: Person, branches: List<BranchTag>) {
  <li class="newcomer">
    <div>{person.name} <small>{person.email}</small></div>
    <form class="row inline-form" on.submit={await Server.people.let_in(person.id, form)}>
      <select name="branch_id" aria-label="{person.name}'s branch">
        <BranchOptions branches={branches}/>
      </select>
      <button aria-label="Let {person.name} in">"Let in"</button>
      <button
        type="button"
        class="ghost"
        aria-label="Turn {person.name} away"
        on.click={turn_away(person)}
      >
        "Turn away"
      </button>
    </form>
  </li>
}

pub view PersonDialog(person: Person, branches: List<BranchTag>, on.close) {
  var draft = Draft.of(person.placement)

  <dialog.Dialog aria-label={person.name} on.close={on.close()}>
    <form
      edits={edit @draft}
      key={person.id}
      on.submit={
        await Server.people.place(person.id, form)
        await on.close()
      }
    >
      <hgroup><h2>{person.name}</h2><p>{person.contact}</p></hgroup>
      <label>
        "Branch"
        <select value={edit @draft.branch_id}><BranchOptions branches={branches}/></select>
      </label>
      <label>
        <input type="checkbox" checked={edit @draft.is_sitting_out}/>
        "Sitting out new riddles for now"
      </label>
      if not person.is_me { <div class="row"><AccountButtons person={person}/></div> }
      <footer>
        <button type="button" on.click={on.close()}>"Cancel"</button>
        <button class="primary">"Save"</button>
      </footer>
    </form>
  </dialog.Dialog>
}

view AccountButtons(person: Person) {
  match person.standing {
    :invited => {
      <button type="button" class="small" on.click={invite_again(person)}>"Send a new link"</button>
      <button type="button" class="small" on.click={turn_away(person)}>
        "Withdraw invitation"
      </button>
    }
    :joined => {
      if person.is_organizer {
        <button
          type="button"
          class="small"
          on.click={await Server.people.set_role(person.id, :relative)}
        >
          "Stop being an organizer"
        </button>
      } else {
        <button type="button" class="small" on.click={promote(person)}>"Make an organizer"</button>
      }
      <button type="button" class="small" on.click={remove(person)}>
        "Remove from the family"
      </button>
    }
    :removed => {
      <button
        type="button"
        class="small"
        on.click={await Server.people.set_removed(person.id, false)}
      >
        "Let back in"
      </button>
    }
    :waiting => {}
  }
}

action invite_again(person: Person) {
  skip if running

  await Server.people.invite_again(person.id)
  toasts.show("A new link is on its way to {person.email}.", kind: :success)
}

action turn_away(person: Person) {
  skip if running

  detail = "The account for {person.email} is deleted. They can still ask to join later.{marks_warning(person)}"
  if await dialog.confirm(
    "Take {person.name} off the list?",
    detail,
    accept: "Take off",
    is_destructive: true,
  ) {
    await Server.people.turn_away(person.id)
  }
}

// Whoever is invited again gets a new account, which has no marks.
fn marks_warning(person: Person) -> Text {
  if person.known_riddles.is_empty() { return "" }
  noun = if person.known_riddles.size == 1 { "riddle" } else { "riddles" }
  numbers = locale.list(person.known_riddles.map(number => "{number}"))
  " {person.name} is marked as knowing {noun} {numbers}. That's forgotten too, so mark them again if they come back."
}

action promote(person: Person) {
  skip if running

  detail = "Organizers see every clue and answer, so {person.name} will never be dealt in again. They could also demote or remove you."
  if await dialog.confirm(
    "Make {person.name} an organizer?",
    detail,
    accept: "Yes, make them one",
  ) {
    await Server.people.set_role(person.id, :organizer)
  }
}

action remove(person: Person) {
  skip if running

  detail = "They're signed out until you let them back in. Their name stays in the book."
  if await dialog.confirm("Remove {person.name}?", detail, accept: "Remove", is_destructive: true) {
    await Server.people.set_removed(person.id, true)
  }
}
