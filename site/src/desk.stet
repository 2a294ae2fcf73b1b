// The inspections that this browser keeps, and the one that's open. Views read that here, and
// change it only through `change`, which saves at once.
import page
import storage
import widgets/dialog
import widgets/toasts
import ./rules/example
import ./rules/inspection { Inspection, Part }
import ./rules/report

pub const example_id = "example"

live store = storage.records<Inspection>("inspections", shows_notice: false)

// Each tab has its own open inspection, and a new tab starts with the one that was opened last.
var chosen_id: Text = Storage.get(:session, "open") else Storage.get(:local, "open") else example_id

pub live is_loading = @store.is_loading
pub live is_unsaved = @store.is_unavailable or @store.has_failed
pub live unreadable_count = @store.unreadable.size
pub live open_id: Text = if @store.all.has(@chosen_id) { @chosen_id } else { example_id }
pub live is_example = @open_id == example_id

// The example isn't saved until it's changed.
pub live inspection: Inspection = @store.all.get(@open_id) else example.bracket()
pub live outcomes = report.all_outcomes(@inspection)

pub live saved_parts: List<(Text, Part)> =
  @store.all.map((id, it) => (copy id, copy it.part)).filter(((id, _)) => id != example_id)

// Until this is true, nothing here has come from an earlier visit.
pub var has_read_storage = false

task notice_storage {
  await until not @store.is_loading and not @store.is_unavailable
  @has_read_storage = true
}

pub fn change<E>(make_change: fn(edit Inspection) fails E) fails E {
  var changed = @inspection
  make_change(edit changed)
  @store.set(@open_id, changed)
}

// Asks before a change that loses work. If another tab changes or deletes the inspection meanwhile,
// a yes doesn't count, since it would lose something that wasn't asked about.
pub fn confirm_loss(question: Text, detail: Text, accept: Text, decline: Text = "Cancel") -> Bool {
  claim if result { dialog.confirm returned true }

  (asked_id, asked_about) = (@open_id, @inspection)
  is_accepted = await dialog.confirm(
    question,
    detail: detail,
    accept: accept,
    decline: decline,
    is_destructive: true,
  )
  if not is_accepted { return false }
  if @open_id == asked_id and @inspection == asked_about { return true }
  notice = "Nothing was removed, since another tab has just changed this inspection."
  toasts.show(notice, kind: :warning)
  false
}

pub fn open(id: Str) {
  @chosen_id = id
  _ = Storage.set(:session, "open", id)
  _ = Storage.set(:local, "open", id)
}

pub fn add(take added: Inspection) {
  id = "{page.uuid()}"
  @store.set(id, added)
  open(id)
}

// Deleting the example puts it back as it began.
pub fn delete(id: Str) { @store.remove(id) }
