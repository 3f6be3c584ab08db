import codec
import test_tabs { css }
import server/scenarios { TestClient, anonymous, becomes_true }
import ./account { joined, signed_in }
import ./jpeg_size { sample_jpeg }
import ./main { play }
import ./moderation { hide_poster }
import ./posters { posted }

const green_dot =
  "iVBORw0KGgoAAAANSUhEUgAAAAEAAAABCAIAAACQd1PeAAAADElEQVR4nGNgaGAAAAEEAIFw9selAAAAAElFTkSuQmCC"

// A picture whose file gives away where it was taken.
fn png() -> List<u8> {
  concat([codec.from_base64(green_dot) else never, "12 Elm Street"])
}

pub fn set_photo(member: TestClient, id: Str, bytes: [u8]? = none) {
  photo = calls.Upload<2_000_000> {
    client_file_name: "photo.jpg",
    client_content_type: "image/jpeg",
    bytes: bytes?.list() else sample_jpeg(),
  }

  member.send(Server.photos.set(id, photo))
}

test "only its seeker changes a poster's photo, and only to a picture" with scenarios {
  play(() => {
    (ann, bo) = (joined("ann"), joined("bo"))
    id = posted(ann)
    expect set_photo(bo, id) fails e and e.kind is :forbidden
    expect bo.send(Server.photos.remove(id)) fails e and e.kind is :forbidden
    expect set_photo(ann, id, "<script>".bytes) fails e
      and e.message == "That file isn't a picture."
  })
}

test "a photo is sent only to those who may read its poster" with scenarios {
  play(() => {
    (ann, bo) = (joined("ann"), joined("bo"))
    id = posted(ann)
    set_photo(ann, id)
    expect bo.get("/photos/{id}").status() == 200
      and anonymous().get("/photos/{id}").status() == 401
    hide_poster(signed_in("admin"), id)
    expect bo.get("/photos/{id}").status() == 403
  })
}

test "the page sends a photo's pixels, and nothing else from its file" with scenarios, test_tabs {
  play(() => {
    ann = joined("ann")
    id = posted(ann)
    tab = ann.open_tab("/posters/{id}")
    tab.add_file("notes.txt", "text/plain", "Not a picture")
    tab.drop_files(css(".photo-picker"), ["notes.txt"])
    expect becomes_true(10s, () => tab.has_text(css("body"), "can't be read as a picture"))

    tab.add_file("lamp.png", "image/png", png())
    tab.drop_files(css(".photo-picker"), ["lamp.png"])
    expect becomes_true(10s, () => tab.is_visible("Enlarge the photo"))
    sent = ann.get("/photos/{id}")
    expect sent.contains("JFIF") and not sent.contains("Elm Street")

    tab.click("Remove photo")
    expect not tab.is_visible("Enlarge the photo") and ann.get("/photos/{id}").status() == 404
  })
}

// ## Size

// The start of a PNG, which is all that says how large it is.
fn png_header(width: u16, height: u16) -> List<u8> {
  var bytes = png()[..16].list()
  bytes.put_be32(width)
  bytes.put_be32(height)
  bytes
}

test "a small file can't hold a picture that would stall its readers' browsers" with scenarios {
  play(() => {
    ann = joined("ann")
    expect set_photo(ann, posted(ann), png_header(20_000, 20_000)) fails e and e.kind is :invalid
  })
}

fn jpeg_segment(marker: u8, body: [u8]) -> List<u8> {
  var bytes: List<u8> = [0xff, marker]
  bytes.put_be16(u16(body.size + 2))
  concat([bytes, body])
}

// The start of a gray JPEG, up to where it says how large it is.
fn jpeg_header(width: u16, height: u16, metadata: [u8] = []) -> List<u8> {
  var frame: List<u8> = [8]
  frame.put_be16(height)
  frame.put_be16(width)
  frame.extend([1, 1, 0x11, 0])
  concat([[0xff, 0xd8], jpeg_segment(0xe1, metadata), jpeg_segment(0xc0, frame)])
}

test "a photo is accepted only at a size that the page could have sent" (drawn: u16)
    with scenarios {
  sides: [u16] = [drawn, 1_200, 1_201]
  play(() => {
    ann = joined("ann")
    id = posted(ann)
    for width in sides {
      for height in sides {
        // A camera puts a thumbnail first, whose size mustn't be taken for the photo's.
        photo = jpeg_header(width, height, metadata: jpeg_header(160, 120))
        if 1 <= width <= 1_200 and 1 <= height <= 1_200 {
          set_photo(ann, id, photo)
          continue
        }

        for bytes in [photo, png_header(width, height)] {
          expect set_photo(ann, id, bytes) fails e and e.kind is :invalid
        }
      }
    }
  })
}
