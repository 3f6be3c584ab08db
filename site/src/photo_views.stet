// Showing a poster's photo, and choosing one.
import browser
import calls
import icons { Icon }
import uploads
import extra/zoomable { Zoomable }
import widgets/dialog
import ../../share/photo_size { longest_side }
import ../../src/photos

pub view PosterPhoto(poster_id: Str, version: Str, ...img) {
  <img src="/photos/{poster_id}?version={version}" .../>
}

// A maker's mark may only be legible up close.
pub view EnlargeablePhoto(poster_id: Str, version: Str, title: Str) {
  var is_enlarged = false

  <button class="plain enlarge" aria-label="Enlarge the photo" on.click={@is_enlarged = true}>
    <PosterPhoto poster_id={poster_id} version={version} class="photo" alt={title}/>
  </button>
  if @is_enlarged {
    <dialog.Dialog class="photo-dialog" aria-label="Photo" on.close={@is_enlarged = false}>
      <div class="frame">
        <Zoomable label="Photo" fills>
          <PosterPhoto poster_id={poster_id} version={version} alt={title}/>
        </Zoomable>
      </div>
      <button on.click={@is_enlarged = false}>"Close"</button>
    </dialog.Dialog>
  }
}

pub view PhotoPicker(poster_id: Text, has_photo: Bool) {
  action choose(files: List<File>) {
    queue if running

    file = files.first() else return
    _ = await uploads.send(
      file,
      () => await Server.photos.set(poster_id, await shrunk(file)),
      group: poster_id,
    )
  }

  <uploads.DropZone class="photo-picker" on.files={choose(value)}>
    <div class="row centered">
      <uploads.FileButton accept="image/*" multiple={false} on.files={choose(value)}>
        <Icon name={icons.camera}/>
        if has_photo { "Change photo" } else { "Add a photo" }
      </uploads.FileButton>
      if has_photo {
        <button class="ghost" on.click={await Server.photos.remove(poster_id)}>
          "Remove photo"
        </button>
      }
    </div>
    <uploads.UploadList group={poster_id}/>
  </uploads.DropZone>
}

// Redrawing a photo makes it small, and leaves behind any record of where it was taken.
fn shrunk(file: File) -> File {
  {
    picture = await window.create_image_bitmap(file)
    side = max(longest_side, max(picture.width, picture.height))
    width = max(1, picture.width * longest_side / side)
    height = max(1, picture.height * longest_side / side)

    canvas = OffscreenCanvas(width, height)
    pen = canvas.get_context("2d") else panic("a new canvas can be drawn on")
    pen.fill_style = "white"  // A JPEG can't be transparent.
    pen.fill_rect(0, 0, width, height)
    pen.image_smoothing_quality = :high
    pen.draw_image(picture, 0, 0, width, height)
    jpeg = await canvas.convert_to_blob(quality: 0.85, type: "image/jpeg")
    File([jpeg], "photo.jpg", type: "image/jpeg")
  } catch _ {
    fail calls.invalid("That can't be read as a picture. Try a JPEG or a PNG.")
  }
}
