// The inspections on the shelf, and the one that's open. Views read that here, and change it only
// through `change`, which saves at once.
import page
import widgets/dialog
import widgets/toasts
import ./rules/example
import ./rules/inspection { Inspection, Part }
import ./rules/report
import ./shelf

pub const example_id = "example"

// Each tab has its own open inspection, and a new tab starts with the one that was opened last.
var chosen_id: Text = Storage.get(:session, "open") else Storage.get(:local, "open") else example_id

pub live is_loading = shelf.is_loading
pub live is_unsaved = shelf.is_unavailable or shelf.has_failed
pub live unreadable_count = shelf.unreadable_count
pub live open_id: Text = if shelf.all.has(@chosen_id) { @chosen_id } else { example_id }
pub live is_example = @open_id == example_id

// The example isn't saved until it's changed.
pub live inspection: Inspection = shelf.all.get(@open_id) else example.bracket()
pub live outcomes = report.all_outcomes(@inspection)

pub data Listed { key id: Text, part: Part, copy_number: Int? }

pub live listed = shelf.all
  .map((id, it) => Listed { id, part: it.part, copy_number: it.copy_number })
  .filter(it => it.id != example_id)

pub fn change<E>(make_change: fn(edit Inspection) fails E) fails E {
  var changed = @inspection
  make_change(edit changed)
  shelf.put(@open_id, changed)
}

// Asks before a change that loses work. If another tab changes or deletes the inspection meanwhile,
// a yes doesn't count, since it would lose something that wasn't asked about.
pub fn confirm_loss(question: Text, detail: Text, accept: Text, decline: Text = "Cancel") -> Bool {
  claim if result { dialog.confirm returned true }

  (asked_id, asked_about) = (@open_id, @inspection)
  is_accepted = await dialog.confirm(
    question,
    detail: detail,
    accept: accept,
    decline: decline,
    is_destructive: true,
  )
  if not is_accepted { return false }
  if @open_id == asked_id and @inspection == asked_about { return true }
  notice = "Nothing was removed, since another tab has just changed this inspection."
  toasts.show(notice, kind: :warning)
  false
}

pub fn open(id: Str) {
  @chosen_id = id
  _ = Storage.set(:session, "open", id)
  _ = Storage.set(:local, "open", id)
}

pub fn add(take added: Inspection) {
  id = "{page.uuid()}"
  shelf.put(id, added)
  open(id)
}

// Deleting the example puts it back as it began.
pub fn delete(id: Str) { shelf.put(id, none) }
