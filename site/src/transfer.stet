// Takes an inspection out of the browser as a file, and brings one in.
import json { Json }
import widgets/toasts
import ./desk
import ./drawing
import ./navigation
import ./rules/inspection { Inspection }
import ./rules/spreadsheet

data Picture { content_type: Text, bytes: List<u8> }
data InspectionFile { inspection: Inspection, picture: Picture? = none }
InspectionFile is Json { is_saved = true }

fn file_name(extension: Str) -> Text {
  part = desk.inspection.part
  name = "{part.title()} {part.serial}"
  "{name.trim()}.{extension}"
}

pub fn download_results() {
  Files.download(
    Files.from_bytes(file_name("csv"), "text/csv", spreadsheet.results_csv(desk.inspection))
  )
}

pub action download_inspection() {
  skip if running

  // A file goes without a picture only if there's none, or with a warning.
  claim before json.encode<InspectionFile>(saved) {
    saved.picture is not none
      or drawing.Pictures.find returned :missing
      or drawing.is_known_to_have_none returned true
      or toasts.show(kind: toasts.Kind.warning) called
  }

  name = file_name("json")
  var contents = InspectionFile { inspection: desk.inspection }
  stored = await drawing.find_picture()
  if stored is :found(file) and await Files.read_bytes(file) is some(bytes) {
    contents.picture = Picture { content_type: Files.content_type(file), bytes }
  } else if stored is not :missing {
    toasts.show("The picture couldn't be read, so the file has none.", kind: :warning)
  }

  Files.download(Files.from_bytes(name, "application/json", json.encode(contents)))
}

// The file becomes a new inspection, so it can't overwrite newer work.
pub action open_file(file: File) {
  queue if running

  text = await Files.read_text(file) else ""
  contents = json.try_decode<InspectionFile>(text)
    else return toasts.show("That file isn't an inspection, or has been damaged.", kind: :error)
  desk.add(contents.inspection)
  navigation.show(:requirements)
  if contents.picture is some(picture) {
    drawing.attach(desk.open_id, Files.from_bytes("drawing", picture.content_type, picture.bytes))
  }
}
