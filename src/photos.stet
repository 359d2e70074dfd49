// Actors' headshots.
import calls
import server/backend { After, Request, Tx, User }
import server/backend_uploads { SavedFile }
import server/http
import ./access
import ./state { database, Headshot, State }

// The page makes the picture's address from this. The time changes it when the picture is replaced.
pub data Photo { actor_id: Text, saved_at: Moment }

pub fn photo_of(db: State, actor_id: Str) -> Photo? {
  Photo { actor_id, saved_at: try db.headshots.get(actor_id)?.saved_at }
}

export query mine(user: User, db: State) -> Photo? { photo_of(db, user.id) }

data NewPhoto { photo: calls.Upload<3_000_000> }

NewPhoto is backend_uploads.Change {
  fn save(self, user: User, edit db: State, edit tx: Tx, file: SavedFile) {
    access.check_is_actor(user)
    if not file.is_picture() { fail calls.invalid("Choose a JPEG, PNG or WebP picture.") }
    db.headshots.put(tx.user_id, Headshot { file, saved_at: tx.now })
  }
}

export mutation replace(user: User, photo: calls.Upload<3_000_000>) -> After<NewPhoto, ()> {
  access.check_is_actor(user)
  After(NewPhoto { photo })
}

export mutation remove(user: User, edit db: State) { db.headshots.remove(user.id) }

pub fn send(caller: http.SignedIn<Text>, edit out: http.Stream, request: Request, id: Str) {
  folder = database.upload_folder()
  backend_uploads.send(request, caller, database.state(), folder, edit out, (db, user) => {
    access.headshot(db, user, id).file
  })
}
