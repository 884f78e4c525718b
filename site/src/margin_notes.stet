// The notes at the foot of a story.
import widgets/dialog
import ../../src/margins { Note }
import ./layout { LongField }

pub view MarginNotes(number: Int, notes: List<Note>, can_write: Bool) {
  if can_write or not notes.is_empty() {
    <div class="stack margin-notes">
      <p class="eyebrow">"In the margins"</p>
      for note in notes {
        <figure>
          <blockquote>{note.text}</blockquote>
          <figcaption class="row">
            <span>"— {note.author}"</span>
            if can_write and note.may_erase {
              <button
                class="link end"
                aria-label="Erase {note.author}'s note"
                on.click={erase(number, note.id)}
              >
                "Erase"
              </button>
            }
          </figcaption>
        </figure>
      }
      if can_write { <NoteForm number={number}/> }
    </div>
  }
}

view NoteForm(number: Int) {
  <form
    key={number}
    on.submit={
      await Server.margins.write(number, form)
      form.reset()
    }
  >
    <LongField label="What does this bring back for you?" name="text" required/>
    <button>"Add to the book"</button>
  </form>
}

action erase(number: Int, id: Text) {
  skip if running

  if await dialog.confirm("Erase this note?", accept: "Erase it", is_destructive: true) {
    await Server.margins.erase(number, id)
  }
}
