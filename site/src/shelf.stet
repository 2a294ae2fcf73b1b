// Saves inspections in this browser. A change that fails to save is tried again with the next one,
// but never over what another tab has saved meanwhile.
import browser
import page
import storage
import widgets/toasts
import ./rules/inspection { Inspection }
import ./rules/wording

// Where saving has got to. Only the task `write` moves it on.
type State =
  // Storage is being read as the page opens. Next is `saving`.
  | opening
  // Each change is saved as it comes. If a save fails, next is `holding`.
  | saving
  // Nothing is written. After a change here, or a save in another tab, next is `rereading`.
  | holding
  // A new session is reading storage, and `resume` then says what's next.
  | rereading
  // The held changes are being saved. Next is `saving` if that works, and otherwise `holding`.
  | retrying

// What this tab has made of the inspection that storage had. None is no inspection.
data Change { was: Inspection?, now: Inspection? }

var state = State.opening
var session_number = 1
var stored = Map<Text, Inspection>()
var unsaved = Map<Text, Change>()

// Whether there's been a change since the last try at saving. One can come in any state.
var is_save_due = false

pub live all = with_changes(@stored, @unsaved)
pub live is_loading = @state == :opening
pub live has_failed = @state is :holding | :rereading | :retrying
pub var is_unavailable = false
pub var unreadable_count = 0

tested claim if @has_failed { not @unsaved.is_empty() }

fn with_changes(
  take inspections: Map<Text, Inspection>,
  changes: Map<Text, Change>,
) -> Map<Text, Inspection> {
  for id, change in changes {
    if change.now is some(now) {
      inspections[id] = now
    } else {
      inspections.retain((other, _) => other != id)
    }
  }

  inspections
}

// Adds or replaces an inspection, or deletes it if `now` is none.
pub fn put(id: Str, take now: Inspection?) {
  @unsaved.get_or_insert(id, Change { was: @all.get(id), now: none }).now = now
  @is_save_due = true
}

// Nothing is read or saved unless this is drawn.
pub view Keeper() {
  task ask_before_closing {
    run while @has_failed

    window.on_beforeunload(event => event.prevent_default())
  }

  <Session key={@session_number}/>
}

// One use of `storage.records`, from reading storage until a save fails. From then on, `records`
// hides what other tabs save to the same inspection, and would write over it. It can't be told to
// drop a change or to start afresh, so the only way on is a new session, which a new key makes.
view Session() {
  // This is never reset, since a save that fails may have been under way when the news came.
  var has_news = false
  live store = storage.records<Inspection>(
    "inspections",
    shows_notice: false,
    on.outside_change: @has_news = true,
  )

  // A failed change can't go over another tab's work, because a session saves nothing once it's
  // `holding`, and the next one gives way to what it has read before it saves anything.
  task write {
    await until not @store.is_loading
    take_in()
    @state = if @state == :opening { :saving } else { resume() }
    while @state != :holding {
      await until @is_save_due
      @is_save_due = false
      is_saved = await save()
      @state = if is_saved { :saving } else { :holding }
    }

    await until @is_save_due or @has_news
    @state = :rereading
    @session_number += 1
  }

  task follow_storage {
    run while not @store.is_loading
    restart on @store.all, @store.unreadable, @store.is_unavailable

    take_in()
  }

  // Storage that can't be read looks empty, so held changes stay on top of what was last read.
  fn take_in() {
    @is_unavailable = @store.is_unavailable
    if @has_failed and @is_unavailable { return }
    (@stored, @unreadable_count) = (@store.all, @store.unreadable.size)
  }

  // Compares the held changes with storage, and gives the state to go on in.
  fn resume() -> State {
    if @is_unavailable {
      // There's nothing to compare them with, so this try is over.
      @is_save_due = false
      return :holding
    }

    give_way()
    if @unsaved.is_empty() { :saving } else if @is_save_due { :retrying } else { :holding }
  }

  // Saves go one at a time, so it's known which version storage has when one fails.
  fn save() -> Bool {
    sent = @unsaved
    for id, change in sent {
      if change.now is some(now) { @store.set(id, now) } else { @store.remove(id) }
    }

    await until @store.is_saved or @store.has_failed
    if @store.has_failed { return false }
    for id, change in sent {
      if edit @unsaved.get(id) is some(later) { later.was = change.now }
    }

    @unsaved.retain((_, change) => change.now != change.was)
    true
  }
}

// Gives up this tab's change to each inspection that's no longer saved as it was.
fn give_way() {
  for id, change in copy @unsaved {
    theirs: read Inspection? = @stored.get(id)
    if theirs == change.was { continue }
    _ = @unsaved.swap_remove(id)
    if theirs == change.now { continue }
    notice = if change.now is some(mine) {
      number = keep_apart(mine)
      deed = if theirs is none { "deleted" } else { "saved" }
      "Another tab has {deed} “{mine.part.title()}”, so the changes that this one couldn't save are kept under Inspections, as “{wording.copy_label(number)}”."
    } else {
      "Another tab has saved an inspection that this one failed to delete, so it stays."
    }

    toasts.show(notice, kind: :warning, duration: 0s)
  }
}

// Adds a version as an inspection of its own, and gives its number.
fn keep_apart(take version: Inspection) -> Int {
  var number = 1
  while @all.any((_, it) => it.copy_number == some(number)) { number += 1 }
  version.copy_number = number
  put(page.uuid(), version)
  number
}
