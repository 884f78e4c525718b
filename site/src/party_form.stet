// Where an organizer says whose birthday it is.
import editing { Draft }
import widgets/dialog
import ../../src/party { Party }
import ./layout { Field }

pub view PartyDialog(saved: Party?, on.close) {
  var draft = Draft.of(saved)

  <dialog.Dialog aria-label="The birthday" on.close={on.close()}>
    <form
      edits={edit @draft}
      key={1}
      on.submit={
        await Server.party.set(form)
        await on.close()
      }
    >
      <h2>"The birthday"</h2>
      <Field
        label="What the family calls her"
        placeholder="Nana Rosa"
        value={edit @draft.honoree}
        required
      />
      <Field label="The day she turns 100" type="date" value={edit @draft.birthday} required/>
      <footer>
        <button type="button" on.click={on.close()}>"Cancel"</button>
        <button class="primary">"Save"</button>
      </footer>
    </form>
  </dialog.Dialog>
}
