// The picture of the open inspection's drawing. It may be megabytes, so it's stored apart from the
// inspection, which is saved at every key.
import storage
import widgets/toasts
import ./desk
import ./shelf

pub const picture_types = ["image/png", "image/jpeg", "image/webp"]

// Reading is behind a port, since a page test has no other way to make it fail.
pub port Pictures {
  find(key: Str) within forever -> found(File) | missing | failed
}

pub data StoredPictures {}

pub StoredPictures is Pictures {
  fn find(self, key: Str) -> Pictures.find {
    claim if result is :missing { Storage.get_file(key) returned :missing }

    match await Storage.get_file(key) {
      :found(file) => :found(file)
      :missing => :missing
      :failed(_) => :failed
    }
  }
}

pub var picture: File? = none
var was_missing = false

// Whether storage has been read, or any tab has tried to change a picture. Until then, none can
// have been stored.
var has_used_storage = false

live other_tabs = storage.watch("drawing/", on.outside_change: note_change())

pub live has_picture = @picture is not none or desk.inspection.has_example_drawing

task notice_storage {
  await until not shelf.is_loading and not shelf.is_unavailable
  @has_used_storage = true
}

fn note_change() {
  @has_used_storage = true
  load.restart()
}

task load {
  restart on desk.open_id

  (@picture, @was_missing) = (none, false)
  match await Pictures.find(key_for(desk.open_id)) {
    :found(file) => @picture = file
    :missing => @was_missing = true
    else => {}
  }
}

// `picture` is also none while it's loading, and if that failed, so then this asks the browser.
pub fn find_picture() -> Pictures.find {
  if @picture is some(file) { return :found(file) }
  has_none = is_known_to_have_none()
  stored = await Pictures.find(key_for(desk.open_id))
  if stored is :failed and has_none { :missing } else { stored }
}

// The picture was missing when it was last looked for, or this browser has had no storage to keep
// one in.
fn is_known_to_have_none() -> Bool { @was_missing or not @has_used_storage }

fn key_for(inspection_id: Str) -> Text { "drawing/{inspection_id}" }

pub fn attach(inspection_id: Str, file: File) { change(key_for(inspection_id), file) }

pub fn remove(inspection_id: Str) { change(key_for(inspection_id), none) }

// Attaching and removing share a queue, so that neither overtakes the other.
action change(key: Text, file: File?) {
  queue if running

  if file is some(chosen) and not await may_store(key, chosen) { return }
  if not await store(key, file) {
    toasts.show("This browser couldn't save the picture.", kind: :error)
  }

  note_change()
}

fn may_store(key: Str, file: File) -> Bool {
  if not picture_types.has(Files.content_type(file)) {
    toasts.show("The drawing has to be a PNG, JPEG or WebP picture.", kind: :error)
    return false
  }

  if await Storage.get_file(key) is :missing { return true }
  detail = "The picture that's there now will be lost. The balloons stay where they are."
  await desk.confirm_loss("Replace the drawing?", detail, "Replace", decline: "Keep")
}

// This is public only for the claim in app.stet. Call `attach` or `remove` instead.
pub fn store(key: Str, file: File?) -> Bool { await Storage.set_file(key, file) }
