// Saves inspections in this browser. A change that fails to save is tried again with the next one,
// but never over what another tab has saved meanwhile.
import browser
import page
import storage
import widgets/toasts
import ./rules/inspection { Inspection }

// What this tab has made of the inspection that storage had. None is no inspection.
data Change { was: Inspection?, now: Inspection? }

var stored = Map<Text, Inspection>()
var unsaved = Map<Text, Change>()
var is_save_due = false

pub live all = with_changes(@stored, @unsaved)
pub var is_loading = true
pub var is_unavailable = false
pub var has_failed = false
pub var unreadable_count = 0

fn with_changes(
  take inspections: Map<Text, Inspection>,
  changes: Map<Text, Change>,
) -> Map<Text, Inspection> {
  for id, change in changes {
    if change.now is some(now) {
      inspections[id] = now
    } else {
      inspections.retain((other, _) => other != id)
    }
  }

  inspections
}

// Adds or replaces an inspection, or deletes it if `now` is none.
pub fn put(id: Str, take now: Inspection?) {
  @unsaved.get_or_insert(id, Change { was: @all.get(id), now: none }).now = now
  @is_save_due = true
}

// Nothing is read or saved unless this is drawn.
pub view Keeper() {
  var restarts = 0

  task ask_before_closing {
    run while @has_failed

    window.on_beforeunload(event => event.prevent_default())
  }

  <Session key={@restarts} on.stale={@restarts += 1}/>
}

// After a failed save, `records` hides what other tabs save to the same inspection, and would write
// over it. It can't be told to drop a change, so then each try has a new one, which reads first.
view Session(on.stale) {
  var has_news = false
  live store = storage.records<Inspection>(
    "inspections",
    shows_notice: false,
    on.outside_change: @has_news = true,
  )
  live cannot_compare = @has_failed and @store.is_unavailable

  task read {
    run while not @store.is_loading
    restart on @store.all, @store.unreadable, @store.is_unavailable

    (@is_loading, @is_unavailable) = (false, @store.is_unavailable)
    if not @cannot_compare {
      (@stored, @unreadable_count) = (@store.all, @store.unreadable.size)
    }
  }

  task write {
    await until not @store.is_loading
    if @has_failed and not @cannot_compare { give_way_to(@store.all) }
    loop {
      if replace(edit @is_save_due, false) and not @cannot_compare { await save() }
      await until @is_save_due or (@has_failed and @has_news)
      if @has_failed { return on.stale() }
    }
  }

  // Saves go one at a time, so it's known which version storage has when one fails.
  fn save() {
    sent = @unsaved
    for id, change in sent {
      if change.now is some(now) { @store.set(id, now) } else { @store.remove(id) }
    }

    await until @store.is_saved or @store.has_failed
    @has_failed = @store.has_failed
    if @has_failed { return }
    for id, change in sent {
      if edit @unsaved.get(id) is some(later) { later.was = change.now }
    }

    @unsaved.retain((_, change) => change.now != change.was)
  }
}

// Gives up this tab's change to each inspection that's no longer saved as it was.
fn give_way_to(saved: Map<Text, Inspection>) {
  @stored = saved
  for id, change in copy @unsaved {
    theirs: read Inspection? = saved.get(id)
    if theirs == change.was { continue }
    _ = @unsaved.swap_remove(id)
    if theirs == change.now { continue }
    notice = if change.now is some(mine) {
      number = keep_apart(mine)
      deed = if theirs is none { "deleted" } else { "saved" }
      "Another tab has {deed} “{mine.part.title()}”, so the changes that this one couldn't save are kept under Inspections, as “{copy_label(number)}”."
    } else {
      "Another tab has saved an inspection that this one failed to delete, so it stays."
    }

    toasts.show(notice, kind: :warning, duration: 0s)
  }

  @has_failed = not @unsaved.is_empty()
}

// Adds a version as an inspection of its own, and gives its number.
fn keep_apart(take version: Inspection) -> Int {
  var number = 1
  while @all.any((_, it) => it.copy_number == some(number)) { number += 1 }
  version.copy_number = number
  put(page.uuid(), version)
  number
}

pub fn copy_label(number: Int) -> Text { "Recovered copy {number}" }
