// A poster's photo. The page shrinks it before it's sent.
import calls
import server/backend { After, Request, Tx, User }
import server/backend_uploads { SavedFile }
import server/http
import ../share/photo_size { longest_side }
import ./access
import ./jpeg_size
import ./state { Photo, Poster, State, database }

export mutation set(_: User, id: Text, photo: calls.Upload<2_000_000>) -> After<NewPhoto, ()> {
  After(NewPhoto { poster_id: id, photo })
}

data NewPhoto { poster_id: Text, photo: calls.Upload<2_000_000> }

NewPhoto is backend_uploads.Change {
  fn save(self, user: User, edit db: State, edit tx: Tx, file: SavedFile) {
    saved = access.poster(db, user, @poster_id, :manage)
    if not file.is_picture() { fail calls.invalid("That file isn't a picture.") }
    if not is_small_jpeg(@photo.bytes) {
      fail calls.invalid("Send a JPEG of up to {longest_side} pixels a side.")
    }

    db.posters.put(@poster_id, Poster { ..saved, photo: Photo { version: tx.new_id(), file } })
  }
}

// A script needn't use the page, and a small file can hold enough pixels to stall a browser.
fn is_small_jpeg(bytes: [u8]) -> Bool {
  (width, height) = jpeg_size.of(bytes) else return false
  1 <= width <= longest_side and 1 <= height <= longest_side
}

export mutation remove(user: User, edit db: State, id: Text) {
  saved = access.poster(db, user, id, :manage)
  db.posters.put(id, Poster { ..saved, photo: none })
}

pub fn send(caller: http.SignedIn<Text>, edit out: http.Stream, request: Request, id: Str) {
  folder = database.upload_folder()
  backend_uploads.send(request, caller, database.state(), folder, edit out, (db, user) => {
    file_of(db, user, id)
  })
}

fn file_of(db: State, user: User, id: Str) -> SavedFile {
  claim if succeeds {
    db.posters.row(id) is some(saved)
      and access.is_visible(user, saved)
      and saved.photo?.file == result
  }

  access.poster(db, user, id, :read).photo?.file else fail calls.not_found()
}
