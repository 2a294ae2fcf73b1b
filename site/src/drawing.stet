// The picture of the open inspection's drawing. It may be megabytes, so it's stored apart from the
// inspection, which is saved at every key.
import storage
import widgets/toasts
import ./desk

pub const picture_types = ["image/png", "image/jpeg", "image/webp"]

// Reading is behind a port, since a page test has no other way to make it fail.
pub port Pictures {
  find(key: Str) within forever -> found(File) | missing | failed
}

pub data StoredPictures {}

pub StoredPictures is Pictures {
  fn find(self, key: Str) -> Pictures.find {
    claim if result is :missing { Storage.get_file(key) returned :missing }

    match await Storage.get_file(key) {
      :found(file) => :found(file)
      :missing => :missing
      :failed(_) => :failed
    }
  }
}

pub var picture: File? = none
var was_missing = false
var times_attached = 0

live other_tabs = storage.watch("drawing/", on.outside_change: @times_attached += 1)

pub live has_picture = @picture is not none or desk.inspection.has_example_drawing

task load {
  restart on desk.open_id, @times_attached

  (@picture, @was_missing) = (none, false)
  match await Pictures.find(key_for(desk.open_id)) {
    :found(file) => @picture = file
    :missing => @was_missing = true
    else => {}
  }
}

// `picture` is also none while it's loading, and if that failed, so then this asks the browser.
pub fn find_picture() -> Pictures.find {
  if @picture is some(file) { return :found(file) }
  has_none = is_known_to_have_none()
  stored = await Pictures.find(key_for(desk.open_id))
  if stored is :failed and has_none { :missing } else { stored }
}

// The picture was missing when it was last looked for, or this browser has had no storage to keep
// one in.
fn is_known_to_have_none() -> Bool {
  @was_missing or (not desk.has_read_storage and @times_attached == 0)
}

fn key_for(inspection_id: Str) -> Text { "drawing/{inspection_id}" }

// Gives an inspection a picture, or takes its picture away if `file` is none.
pub action attach(inspection_id: Text, file: File?) {
  queue if running

  if file is some(chosen) and not picture_types.has(Files.content_type(chosen)) {
    return toasts.show("The drawing has to be a PNG, JPEG or WebP picture.", kind: :error)
  }

  stored_as = key_for(inspection_id)
  if file is not none and await Storage.get_file(stored_as) is not :missing {
    detail = "The picture that's there now will be lost. The balloons stay where they are."
    if not await desk.confirm_loss("Replace the drawing?", detail, "Replace", decline: "Keep") {
      return
    }
  }

  if not await store(stored_as, file) {
    toasts.show("This browser couldn't save the picture.", kind: :error)
  }

  @times_attached += 1
}

// This is public only for the claim in app.stet. Call `attach` instead.
pub fn store(key: Str, file: File?) -> Bool { await Storage.set_file(key, file) }
