// The photo that goes with a story. It's part of the riddle's secret, so it opens with the story.
import calls
import server/backend { After, Request, Staff, Tx, User }
import server/backend_uploads { SavedFile }
import server/http
import ./access
import ./riddle_rows { Photo, Secret }
import ./state { database, State }

export mutation add(_: Staff, number: Int, photo: calls.Upload<10_000_000>) -> After<NewPhoto, ()> {
  run in background

  After(NewPhoto { number, photo })
}

data NewPhoto { number: Int, photo: calls.Upload<10_000_000> }

NewPhoto is backend_uploads.Change {
  fn save(self, staff: Staff, edit db: State, edit tx: Tx, file: SavedFile) {
    saved = access.secret(db, access.organizer_for(db, User.of_staff(staff)), @number)
    if not file.is_picture() {
      fail calls.invalid("Choose a JPEG, PNG, GIF or WebP picture.")
    }

    db.put_secret(@number, Secret { ..saved, photo: Photo { id: tx.new_id(), file } })
  }
}

// `photo_id` is the one that the organizer was looking at.
export mutation remove(user: User, edit db: State, number: Int, photo_id: Text) {
  saved = access.secret(db, access.organizer_for(db, user), number)
  if saved.photo is some(photo) and photo.id != photo_id {
    fail calls.invalid("That photo has been replaced since you looked.")
  }

  db.put_secret(number, Secret { ..saved, photo: none })
}

pub fn send(caller: http.SignedIn<Text>, edit out: http.Stream, request: Request, number: Int) {
  folder = database.upload_folder()
  backend_uploads.send(request, caller, database.state(), folder, edit out, (db, user) => {
    access.secret(db, access.viewer_for(db, user), number).photo?.file else fail calls.not_found()
  })
}
