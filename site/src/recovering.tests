// What becomes of changes that failed to save, with and without another tab.
import clock { FakeRandom }
import json
import test_tabs { BrowserTab, css, wait }
import ./rules/inspection { Inspection, Part }
import ./steps { choose, go_to, kept, measure_again, open_example, pick, tally }

with test_tabs

fn is_warned(tab: BrowserTab) -> Bool { tab.has_text(css("main"), "isn't saving your work") }

fn has_notice(tab: BrowserTab) -> Bool { tab.has_text(css("body"), "Another tab has saved") }

fn menu(tab: BrowserTab) -> List<Text> {
  tab.click("Inspections")
  listed = tab.texts(css("[role=menuitemradio]"))
  tab.press("escape")
  listed
}

fn open_copy(tab: BrowserTab, number: Int) {
  tab.click("Inspections")
  tab.click(css("[role=menuitemradio] .badge", text: "Recovered copy {number}"))
}

fn fail_to_save_a_length(tab: BrowserTab) {
  tab.set_storage_full(true)
  pick(tab, "Overall length")
  tab.type("Place 1: Reading", "120.19")
  expect is_warned(tab) and tally(tab) == "14 3 2 2"
  tab.set_storage_full(false)
}

fn type_serial(tab: BrowserTab, serial: Str) {
  go_to(tab, "Requirements")
  tab.type("Serial number", serial)
}

test "the inspector is told when work can't be saved, and can go on" {
  tab = open_example()
  tab.set_storage_full(true)
  pick(tab, "Overall length")
  tab.type("Place 1: Reading", "121")
  wait(1s)
  expect tab.has_text(css(".alert"), "isn't saving your work") and tally(tab) == "14 2 3 2"
}

test "after a failed save, another tab's failure stays, and this tab's version is kept apart" {
  set_time_limit(120s)
  (one, other) = (open_example(), open_example())
  fail_to_save_a_length(one)
  pick(other, "Flange angle")
  other.type("Place 1: Reading", "95")
  measure_again(other, "Place 1", "Rechecked")
  expect tally(other) == "14 2 3 2"
  type_serial(one, "0002")
  wait(1m)
  expect tally(one) == "14 2 3 2" and tally(other) == "14 2 3 2"
  expect has_notice(one) and not has_notice(other) and not is_warned(one)
  for tab in [one, other] {
    tab.reload()
    expect tally(tab) == "14 2 3 2" and tab.value("Serial number") == "0002"
    pick(tab, "Flange angle")
    expect kept(tab)[0] == "Fail"
    expect menu(tab)
      == ["Recovered copy 1 Fan case sensor bracket FB-4471 · Rev C · S/N 0001", "Example bracket"]
  }

  open_copy(one, 1)
  pick(one, "Overall length")
  expect one.value("Place 1: Reading") == "120.19" and tally(one) == "14 3 2 2"
  expect one.texts(css(".summary .badge")) == ["Recovered copy 1"]
}

test "in one tab alone, the next change makes good a failed save" {
  tab = open_example()
  fail_to_save_a_length(tab)
  type_serial(tab, "0002")
  expect not is_warned(tab) and not has_notice(tab)
  tab.reload()
  expect menu(tab) == ["Example bracket"] and tab.value("Serial number") == "0002"
  pick(tab, "Overall length")
  expect tab.value("Place 1: Reading") == "120.19" and tally(tab) == "14 3 2 2"
}

// While storage is full, a deletion works, but the browser can't tell the other tabs of it.
test "a tab looks before it tries again, and holds its copy until there's room for it" {
  set_time_limit(120s)
  (one, other) = (open_example(), open_example())
  type_serial(one, "0002")
  fail_to_save_a_length(one)
  one.set_storage_full(true)
  choose(other, "Reset the example…")
  other.click("Reset")
  type_serial(one, "3")
  expect tally(one) == "15 2 2 2" and is_warned(one)
  one.set_storage_full(false)
  one.click("New inspection")
  expect not is_warned(one) and one.stored_file("inspections/example") is none
  open_copy(other, 1)
  expect tally(other) == "14 3 2 2" and menu(other).size == 3
}

test "what another tab has deleted stays deleted, and each copy has its own number" {
  set_time_limit(120s)
  (one, other) = (open_example(), open_example())
  for number in 1..=2 {
    choose(one, "Example bracket")
    type_serial(one, "{number}")
    fail_to_save_a_length(one)
    choose(other, "Reset the example…")
    other.click("Reset")
    expect tally(one) == "15 2 2 2" and one.has_text(css("body"), "Another tab has deleted")
    open_copy(one, number)
    expect tally(one) == "14 3 2 2" and heading_line(one).ends_with("S/N {number}")
  }

  expect other.stored_file("inspections/example") is none and menu(other).size == 3
}

test "a deletion that failed doesn't go through once another tab has saved the inspection" {
  set_time_limit(120s)
  (one, other) = (open_example(), open_example())
  type_serial(one, "0002")
  one.set_storage_full(true)
  one.click("New inspection")
  choose(one, "Example bracket")
  choose(one, "Reset the example…")
  one.click("Reset")
  expect is_warned(one) and one.value("Serial number") == "0001"
  one.set_storage_full(false)
  type_serial(other, "3")
  one.type("Revision", "D")
  expect one.has_text(css("body"), "failed to delete") and not is_warned(one)
  expect heading_line(other) == "FB-4471 · Rev D · S/N 3"
  expect menu(other) == ["Untitled part", "Example bracket"]
}

test "a tab isn't left without a question while it holds changes that failed to save" {
  tab = open_example()
  fail_to_save_a_length(tab)
  is_made_good = each(false, true)
  if is_made_good { type_serial(tab, "0002") }
  tab.reload()
  expect tab.browser_messages().has("Leave site?") == not is_made_good
}

test "a yes to Clear doesn't count once the tab has given way to another's save" {
  set_time_limit(120s)
  (one, other) = (open_example(), open_example())
  for tab in [one, other] { pick(tab, "Bolt holes") }
  one.set_storage_full(true)
  one.type("Hole 6: Diameter", "6.7")
  one.set_storage_full(false)
  one.click("Clear")
  other.type("Hole 6: Diameter", "6.9")
  one.click("Clear them")
  expect tally(one) == "15 2 3 1" and tally(other) == "15 2 3 1"
  open_copy(one, 1)
  expect tally(one) == "16 2 2 1"
}

test "two tabs that each failed to save each keep a copy when a third saves" {
  set_time_limit(120s)
  tabs = [open_example(), open_example(), open_example()]
  tabs[0].set_storage_full(true)
  for at, (title, reading) in [
    ("Overall length", "120.19"), ("Base thickness", "6"), ("Flange angle", "95"),
  ] {
    if at == 2 { tabs[at].set_storage_full(false) }
    pick(tabs[at], title)
    tabs[at].type("Place 1: Reading", reading)
  }

  for tab in tabs { expect tally(tab) == "14 2 3 2" }
  later = tabs[0]
  later.reload()
  expect menu(later).count(it => it.starts_with("Recovered copy")) == 2
  var copies = List<Text>()
  for number in 1..=2 {
    open_copy(later, number)
    copies.push(tally(later))
  }

  expect copies.sorted() == ["14 3 2 2", "16 1 2 2"]
}

type Side = left | right
type Subject = example | strut

// One tab types in one inspection, while storage is full or isn't.
data Edit { side: Side, subject: Subject, is_full: Bool }
type Edits = List<Edit> where 3 <= it.size <= 7

// Each tab types in a field of its own, and the heading and the menu show both.
data Version { revision: Text, serial: Text }

fn Version.line(self) -> Text { "FB-4471 · Rev {@revision} · S/N {@serial}" }

// What storage has, and what each tab has failed to save.
data Model {
  saved: List<Version> = List.filled(2, Version { revision: "C", serial: "0001" }),
  held: Map<(Side, Subject), Version> = Map(),
  copies: List<Version> = [],
}

fn Model.shown(self, side: Side, subject: Subject) -> Version {
  @held.get((side, subject)) else @saved[Int(subject)]
}

// A save that works includes all that the tab holds. If the other tab has to keep a version apart,
// that's a save too.
fn Model.save(edit self, side: Side) {
  other = if side == :left { Side.right } else { Side.left }
  copies_before = @copies.size
  for subject in Subject.all {
    @saved[Int(subject)] = @held.swap_remove((side, subject)) else continue
    if @held.swap_remove((other, subject)) is some(version) { @copies.push(version) }
  }

  if @copies.size > copies_before { @save(other) }
}

fn open_subject(tab: BrowserTab, subject: Subject) {
  if (tab.texts(css("h1")) == ["Strut"]) == (subject == :strut) { return }
  if subject == :example { return choose(tab, "Example bracket") }
  tab.click("Inspections")
  tab.click(css("[role=menuitemradio]:not(:has(.badge))", showing: "Strut"))
}

fn heading_line(tab: BrowserTab) -> Text { tab.texts(css(".summary hgroup p"))[0] }

// The inspections have no requirements, so that they're quick to draw.
fn open_two_tabs() -> [BrowserTab; 2] {
  first = open_example()
  for (id, name) in [("example", "Bracket"), ("strut", "Strut")] {
    var blank = Inspection()
    blank.part = Part { name, number: "FB-4471", revision: "C", serial: "0001" }
    first.store_file("inspections/{id}", json.encode(blank).bytes)
  }

  [first, open_example()]
}

// With the random numbers of a generated run, two tabs can get the same UUID, as in no browser.
test "whichever saves fail, nothing that either tab typed is erased" (edits: Edits)
    with Random = FakeRandom() {
  set_time_limit(120s)
  tabs = open_two_tabs()
  var model = Model {}
  last_edits = Side.all.map(side => Edit { side, subject: :strut, is_full: false })
  for at, step in edits + last_edits {
    Edit { side, subject, is_full } = step
    tab = tabs[Int(side)]
    tab.set_storage_full(is_full)
    open_subject(tab, subject)
    var version = model.shown(side, subject)
    expect heading_line(tab) == version.line()
    tab.type(if side == :left { "Revision" } else { "Serial number" }, "{at}")
    if side == :left { version.revision = "{at}" } else { version.serial = "{at}" }
    model.held[(side, subject)] = version
    if not is_full { model.save(side) }
    for each_side in Side.all {
      expect is_warned(tabs[Int(each_side)]) == model.held.any((key, _) => key.0 == each_side)
    }
  }

  later = tabs[0]
  later.reload()
  for subject in Subject.all {
    open_subject(later, subject)
    expect heading_line(later) == model.saved[Int(subject)].line()
  }

  later.click("Inspections")
  expect later.texts(css("[role=menuitemradio]:has(.badge) small")).sorted()
    == model.copies.map(it => it.line()).sorted()
}
