// The photo that goes with a story. It's part of the riddle's secret, so it opens with the story.
import calls
import json { Json }
import server/backend { After, Request, Staff, Tx, User }
import server/backend_uploads { SavedFile }
import server/http
import ./access
import ./riddle_rows { Photo, Secret }
import ./state { database, State }

// Photos can arrive in any order, so each says which tab it was chosen in. One that's chosen later
// there has a greater `order`.
pub data Choice { tab_id: Int, order: Int }

pub Choice is Json

export mutation add(
  _: Staff,
  number: Int,
  photo: calls.Upload<10_000_000>,
  choice: Choice? = none,
) -> After<NewPhoto, ()> {
  run in background

  After(NewPhoto { number, photo, choice })
}

data NewPhoto { number: Int, photo: calls.Upload<10_000_000>, choice: Choice? }

NewPhoto is backend_uploads.Change {
  fn save(self, staff: Staff, edit db: State, edit tx: Tx, file: SavedFile) {
    var secret = access.secret(db, access.organizer_for(db, User.of_staff(staff)), @number)
    if not file.is_picture() {
      fail calls.invalid("Choose a JPEG, PNG, GIF or WebP picture.")
    }

    if @choice is some(Choice { tab_id, order }) {
      if secret.photo_orders.get(tab_id) is some(latest) and latest > order {
        fail calls.invalid("You chose another photo after this one, so this one wasn't kept.")
      }

      secret.photo_orders[tab_id] = order
    }

    secret.photo = Photo { id: tx.new_id(), file }
    db.put_secret(@number, secret)
  }
}

// `photo_id` is the one that the organizer was looking at.
export mutation remove(user: User, edit db: State, number: Int, photo_id: Text) {
  saved = access.secret(db, access.organizer_for(db, user), number)
  if saved.photo is some(photo) and photo.id != photo_id {
    fail calls.invalid("That photo has been replaced since you looked.")
  }

  db.put_secret(number, Secret { ..saved, photo: none })
}

pub fn send(caller: http.SignedIn<Text>, edit out: http.Stream, request: Request, number: Int) {
  folder = database.upload_folder()
  backend_uploads.send(request, caller, database.state(), folder, edit out, (db, user) => {
    access.secret(db, access.viewer_for(db, user), number).photo?.file else fail calls.not_found()
  })
}
