// Where organizers add, rename and delete the family's branches.
import editing { Draft }
import icons { Icon }
import widgets/dialog
import ../../src/account { Name }
import ../../src/branches
import ../../src/family { BranchTag }
import ./layout { Field }

pub view BranchList(branches: List<BranchTag>) {
  var open_id = ""

  <section>
    <h2>"Branches"</h2>
    <p class="muted">
      "Teams are dealt across branches. Many families have one for each of her children."
    </p>
    <div class="row">
      for branch in branches {
        <button class="plain" aria-label="Change {branch.name}" on.click={@open_id = branch.id}>
          <span class="badge large hue-{branch.hue}">{branch.name}<Icon name={icons.pencil}/></span>
        </button>
      }
    </div>
    <form
      class="row inline-form"
      on.submit={
        _ = await Server.branches.add(form)
        form.reset()
      }
    >
      <div><input name="name" aria-label="New branch" placeholder="New branch" required/></div>
      <button>"Add branch"</button>
    </form>
    if branches.first_where(branch => branch.id == @open_id) is some(branch) {
      <BranchDialog branch={branch} on.close={@open_id = ""}/>
    }
  </section>
}

view BranchDialog(branch: BranchTag, on.close) {
  var draft = Draft<Name>.of(branch.name)

  <dialog.Dialog aria-label="Change a branch" on.close={on.close()}>
    <form
      edits={edit @draft}
      key={branch.id}
      on.submit={
        await Server.branches.rename(branch.id, form)
        await on.close()
      }
    >
      <h2>"Change a branch"</h2>
      <Field label="Branch name" value={edit @draft} required/>
      <footer>
        <button
          type="button"
          class="ghost danger"
          on.click={await Server.branches.delete(branch.id)}
        >
          "Delete branch"
        </button>
        <button type="button" on.click={on.close()}>"Cancel"</button>
        <button class="primary">"Save"</button>
      </footer>
    </form>
  </dialog.Dialog>
}
