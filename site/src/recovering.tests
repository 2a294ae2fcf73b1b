// What becomes of changes that failed to save, with and without another tab.
import json
import test_tabs { BrowserTab, css, wait }
import ./rules/inspection { Inspection, Part }
import ./steps { choose, go_to, kept, measure_again, open_example, pick, tally }

with test_tabs

fn is_warned(tab: BrowserTab) -> Bool { tab.has_text(css("main"), "isn't saving your work") }

fn has_notice(tab: BrowserTab) -> Bool { tab.has_text(css("body"), "Another tab has saved") }

fn menu(tab: BrowserTab) -> List<Text> {
  tab.click("Inspections")
  listed = tab.texts(css("[role=menuitemradio]"))
  tab.press("escape")
  listed
}

fn open_copy(tab: BrowserTab, number: Int) {
  tab.click("Inspections")
  tab.click(css("[role=menuitemradio] .badge", text: "Recovered copy {number}"))
}

fn fail_to_save_a_length(tab: BrowserTab) {
  tab.set_storage_full(true)
  pick(tab, "Overall length")
  tab.type("Place 1: Reading", "120.19")
  expect is_warned(tab) and tally(tab) == "14 3 2 2"
  tab.set_storage_full(false)
}

fn type_serial(tab: BrowserTab, serial: Str) {
  go_to(tab, "Requirements")
  tab.type("Serial number", serial)
}

test "after a failed save, another tab's failure stays, and this tab's version is kept apart" {
  set_time_limit(120s)
  (one, other) = (open_example(), open_example())
  fail_to_save_a_length(one)
  pick(other, "Flange angle")
  other.type("Place 1: Reading", "95")
  measure_again(other, "Place 1", "Rechecked")
  expect tally(other) == "14 2 3 2"
  type_serial(one, "0002")
  wait(1m)
  expect tally(one) == "14 2 3 2" and tally(other) == "14 2 3 2"
  expect has_notice(one) and not has_notice(other) and not is_warned(one)
  for tab in [one, other] {
    tab.reload()
    expect tally(tab) == "14 2 3 2" and tab.value("Serial number") == "0002"
    pick(tab, "Flange angle")
    expect kept(tab)[0] == "Fail"
    expect menu(tab)
      == ["Fan case sensor bracket FB-4471 · Rev C · S/N 0001 Recovered copy 1", "Example bracket"]
  }

  open_copy(one, 1)
  pick(one, "Overall length")
  expect one.value("Place 1: Reading") == "120.19" and tally(one) == "14 3 2 2"
  expect one.texts(css(".summary .badge")) == ["Recovered copy 1"]
}

test "in one tab alone, the next change makes good a failed save" {
  tab = open_example()
  fail_to_save_a_length(tab)
  type_serial(tab, "0002")
  expect not is_warned(tab) and not has_notice(tab)
  tab.reload()
  expect menu(tab) == ["Example bracket"] and tab.value("Serial number") == "0002"
  pick(tab, "Overall length")
  expect tab.value("Place 1: Reading") == "120.19" and tally(tab) == "14 3 2 2"
}

type Side = left | right
type Subject = example | strut

// One tab types in one inspection, while storage is full or isn't.
data Edit { side: Side, subject: Subject, is_full: Bool }
type Edits = List<Edit> where 3 <= it.size <= 7

// Each tab types in a field of its own, and the heading and the menu show both.
data Version { revision: Text, serial: Text }

fn Version.line(self) -> Text { "FB-4471 · Rev {@revision} · S/N {@serial}" }

// What storage has, and what each tab has failed to save.
data Model {
  saved: List<Version> = List.filled(2, Version { revision: "C", serial: "0001" }),
  held: Map<(Side, Subject), Version> = Map(),
  copies: List<Version> = [],
}

fn Model.shown(self, side: Side, subject: Subject) -> Version {
  @held.get((side, subject)) else @saved[Int(subject)]
}

// A save that works includes all that the tab holds. If the other tab has to keep a version apart,
// that's a save too.
fn Model.save(edit self, side: Side) {
  other = if side == :left { Side.right } else { Side.left }
  copies_before = @copies.size
  for subject in Subject.all {
    @saved[Int(subject)] = @held.swap_remove((side, subject)) else continue
    if @held.swap_remove((other, subject)) is some(version) { @copies.push(version) }
  }

  if @copies.size > copies_before { @save(other) }
}

fn open_subject(tab: BrowserTab, subject: Subject) {
  if subject == :example { return choose(tab, "Example bracket") }
  tab.click("Inspections")
  tab.click(css("[role=menuitemradio]:not(:has(.badge))", showing: "Strut"))
}

fn heading_line(tab: BrowserTab) -> Text { tab.texts(css(".summary hgroup p"))[0] }

test "whichever saves fail, nothing that either tab typed is erased" (edits: Edits) {
  set_time_limit(120s)
  tabs = [open_example(), open_example()]
  var strut = Inspection(), model = Model {}
  strut.part = Part { name: "Strut", number: "FB-4471", revision: "C", serial: "0001" }
  tabs[0].store_file("inspections/strut", json.encode(strut).bytes)
  tabs[1].reload()
  last_edits = Side.all.map(side => Edit { side, subject: :strut, is_full: false })
  for at, step in edits + last_edits {
    Edit { side, subject, is_full } = step
    tab = tabs[Int(side)]
    tab.set_storage_full(is_full)
    open_subject(tab, subject)
    var version = model.shown(side, subject)
    expect heading_line(tab) == version.line()
    tab.type(if side == :left { "Revision" } else { "Serial number" }, "{at}")
    if side == :left { version.revision = "{at}" } else { version.serial = "{at}" }
    model.held[(side, subject)] = version
    if not is_full { model.save(side) }
    for each_side in Side.all {
      expect is_warned(tabs[Int(each_side)]) == model.held.any((key, _) => key.0 == each_side)
    }
  }

  later = open_example()
  for subject in Subject.all {
    open_subject(later, subject)
    expect heading_line(later) == model.saved[Int(subject)].line()
  }

  later.click("Inspections")
  expect later.texts(css("[role=menuitemradio]:has(.badge) small")).sorted()
    == model.copies.map(it => it.line()).sorted()
}
