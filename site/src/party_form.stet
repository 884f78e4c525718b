// Where an organizer says whose birthday it is, and the family's time zone.
import editing { Draft }
import locale
import text_search
import widgets/combobox { Option }
import widgets/dialog
import ../../src/party { Party }
import ./layout { Field }

pub view PartyDialog(saved: Party?, on.close) {
  var draft = Draft.of(saved).preset((edit new) => {
    if saved?.zone is none { new.zone.set(locale.zone_name()) }
  })

  <dialog.Dialog aria-label="The birthday" on.close={on.close()}>
    <form
      edits={edit @draft}
      key={1}
      on.submit={
        await Server.party.set(form)
        await on.close()
      }
    >
      <h2>"The birthday"</h2>
      <Field
        label="What the family calls her"
        placeholder="Nana Rosa"
        value={edit @draft.honoree}
        required
      />
      <Field label="The day she turns 100" type="date" value={edit @draft.birthday} required/>
      <ZoneField zone={edit @draft.zone}/>
      <footer>
        <button type="button" on.click={on.close()}>"Cancel"</button>
        <button class="primary">"Save"</button>
      </footer>
    </form>
  </dialog.Dialog>
}

view ZoneField(edit zone: Draft<Text?>) {
  var typed = ""
  live names = Server.party.zones()
  live options = @names.map(all => {
    all.map(as_option).filter(option => text_search.contains(option.label, @typed))
  })

  <div class="zone-field">
    <label for="zone">"The family's time zone"</label>
    <combobox.SelectField
      id="zone"
      placeholder="Type a city, such as New York"
      value={edit @zone}
      saved={@zone.value().map(as_option)}
      options={@options}
      no_options="No zone has that name. Try a large city nearby."
      on.search={@typed = value}
    />
    <small>"A riddle that has a day is dealt at 9:00 there."</small>
  </div>
}

fn as_option(zone: Text) -> Option { Option { value: zone, label: zone.replace("_", " ") } }
