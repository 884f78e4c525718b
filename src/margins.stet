// What relatives write in the margins of the book: their own memories of a story.
import calls
import server/backend { Tx, User }
import ./access { Viewer }
import ./riddle_rows { MarginNote, Passage }
import ./state { State }

const most_notes_each = 5

pub data Note { key id: Text, author: Text, text: Text, may_erase: Bool }

// The oldest is first.
pub fn notes_on(db: State, viewer: Viewer, number: Int) -> List<Note> {
  access.margin_notes(db, viewer, number).map(((_, id), note) => Note {
    id,
    author: access.name_of(db, viewer, note.author_id),
    text: note.text,
    may_erase: access.may_erase(viewer, note),
  })
}

export mutation write(user: User, edit db: State, edit tx: Tx, number: Int, text: Passage) {
  viewer = access.viewer_for(db, user)
  own_count =
    access.margin_notes(db, viewer, number).count((_, note) => note.author_id == viewer.id)
  if own_count >= most_notes_each {
    fail calls.invalid("You have {most_notes_each} notes on this page. Erase one to make room.")
  }

  db.margin_notes.insert((number, tx.new_id()), MarginNote { author_id: viewer.id, text })
}

// A note is never edited, so its id says just what the person saw.
export mutation erase(user: User, edit db: State, number: Int, id: Text) {
  viewer = access.viewer_for(db, user)
  note = access.margin_notes(db, viewer, number).get((number, id)) else return
  if not access.may_erase(viewer, note) { fail calls.forbidden("That isn't your note.") }
  db.margin_notes.remove((number, id))
}
